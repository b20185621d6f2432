// Help for a player who's stuck.
import ./film
import ./game
import ./hand
import ./projector
import ./session { Session }
import ./solver

// Aims the next fold of a way to finish from here, or the cut if the paper is ready for it.
pub fn hint() {
  // It makes none of the calls that change the player's paper.
  claim never uses Session.new except [game.first_session]
  claim never uses Session.fold
  claim never uses Session.cut
  claim never uses Session.undo
  claim never uses Session.redo
  claim never uses Session.refold

  if game.attempt.is_cut() { return }
  projector.stop()
  drawing = game.attempt.target.puzzle().drawing
  creases = solver.solve(game.attempt.paper, drawing, game.attempt.folds_left()) else {
    hand.remark("No way to finish from here was found. Undo a fold, and ask again.")
    return
  }

  game.note_help()
  if creases.first() is some(crease) {
    game.pick_up(:fold)
    hand.choose(crease)
  } else {
    game.pick_up(:snip)
    hand.choose(game.tracks[0].line)
  }
}

// Plays the supplied solution on another sheet, which leaves the player's own as it is.
pub fn demonstrate() {
  claim before film.demonstration(_) { Session.note_help called }

  // It makes none of the calls that change the player's paper.
  claim never uses Session.new except [game.first_session]
  claim never uses Session.fold
  claim never uses Session.cut
  claim never uses Session.undo
  claim never uses Session.redo
  claim never uses Session.refold

  hand.let_go()
  game.note_help()
  projector.play(film.demonstration(game.attempt.target.puzzle()))
}
