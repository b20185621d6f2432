// All that's done between choosing a shape and starting again: the attempt, its undo history, and
// whether the player has had help.
import extra/undo { History }
import ./attempt { Attempt }
import ./geometry { Line }
import ./target { Target }

pub type Session {
  pub readonly attempt: Attempt,
  pub readonly was_helped: Bool,
  // Only folds are in the history.
  history: History<Attempt>,
}
  // A cut can't be taken back. The only way on is a new sheet.
  claim every method except [refold] {
    if old @attempt.is_cut() { identical(@attempt, old @attempt) }
  }
  // Nothing makes up for help, and nothing else counts as help.
  claim every method except [note_help] { @was_helped == old @was_helped }

pub fn Session.new(target: Target) -> Session {
  claim identical(result.attempt, Attempt(target)) and not result.was_helped
  claim not result.can_undo() and not result.can_redo()

  Session { attempt: Attempt(target), was_helped: false, history: History<Attempt>.new() }
}

pub fn Session.can_undo(self) -> Bool { @history.can_undo() and not @attempt.is_cut() }
pub fn Session.can_redo(self) -> Bool { @history.can_redo() and not @attempt.is_cut() }

pub fn Session.fold(edit self, crease: Line) -> Bool {
  claim result == (old @attempt).can_fold(crease)
  claim if result {
    identical(@attempt.paper, (old @attempt.paper).folded(crease)) and not @attempt.is_cut()
  } else {
    identical(self, old self)
  }

  claim identical(@attempt.target, old @attempt.target)

  before = copy @attempt
  if not @attempt.fold(crease) { return false }
  @history.record(before)
  true
}

pub fn Session.cut(edit self, blade: Line) -> Bool {
  claim result == (not old @attempt.is_cut() and (old @attempt.paper).is_under(blade))
  claim if result {
    identical(@attempt.paper, (old @attempt.paper).cut(blade)) and @attempt.is_cut()
  } else {
    identical(self, old self)
  }

  claim identical(@attempt.target, old @attempt.target)

  @attempt.cut(blade)
}

pub fn Session.undo(edit self) {
  if @can_undo() { @history.undo(edit @attempt) }
}

pub fn Session.redo(edit self) {
  if @can_redo() { @history.redo(edit @attempt) }
}

// The folds carry over to the new sheet, and so does any help that went into them.
pub fn Session.refold(edit self) {
  claim identical(@attempt, (old @attempt).refolded())

  @attempt = @attempt.refolded()
}

pub fn Session.note_help(edit self) {
  claim identical(self, Session { ..old self, was_helped: true })

  @was_helped = true
}
