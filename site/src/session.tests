import ./fixtures { below, right_of }

// With few lines, most steps reach the paper. The last one always misses it.
table Place | line: Line {
  middle    | right_of(0)
  side      | right_of(-70).reversed()
  waist     | below(10)
  foot      | below(60)
  mat       | right_of(500)
}

type Step = fold(Place) | cut(Place) | undo | redo | refold | help

// A plain model, which keeps only lines.
data Notes { made: List<Line> = [], undone: List<Line> = [], blade: Line? = none }

fn Notes.replayed(self) -> Attempt {
  var attempt = Attempt(:supplied(:kite))
  for crease in @made { expect attempt.fold(crease) }
  if @blade is some(blade) { expect attempt.cut(blade) }
  attempt
}

fn compare_with_notes(steps: [Step]) {
  var session = Session(:supplied(:kite)), notes = Notes {}
  for i, step in steps {
    (paper, is_whole) = (notes.replayed().paper, notes.blade is none)
    match step {
      :fold(place) => {
        is_allowed = is_whole and notes.made.size < 3 and paper.is_crossed_by(place.line)
        expect session.fold(place.line) == is_allowed
        if is_allowed { notes = Notes { made: notes.made + [place.line] } }
      }
      :cut(place) => {
        is_allowed = is_whole and paper.is_under(place.line)
        expect session.cut(place.line) == is_allowed
        if is_allowed { notes.blade = place.line }
      }
      :undo => {
        session.undo()
        if is_whole and notes.made.pop() is some(crease) { notes.undone.push(crease) }
      }
      :redo => {
        session.redo()
        if is_whole and notes.undone.pop() is some(crease) { notes.made.push(crease) }
      }
      :refold => {
        session.refold()
        notes.blade = none
      }
      :help => session.note_help()
    }

    expect session.attempt == notes.replayed()
    expect session.was_helped == steps[..i + 1].has(:help)
    expect session.can_undo() == (notes.blade is none and not notes.made.is_empty())
    expect session.can_redo() == (notes.blade is none and not notes.undone.is_empty())
  }
}

test "a session agrees with a plain list of creases" (steps: List<Step>) {
  compare_with_notes(steps)
}

test "so does every run of four steps, from a sheet with folds to undo and to redo" {
  opening: List<Step> = [:fold(:middle), :fold(:foot), :fold(:side), :undo]
  kinds: List<Step> = [:fold(:waist), :cut(:waist), :undo, :redo, :refold, :help]
  for run in 0..kinds.size.pow(4) {
    compare_with_notes(
      opening + List.filled_by(4, i => kinds[run / kinds.size.pow(i) % kinds.size])
    )
  }
}
