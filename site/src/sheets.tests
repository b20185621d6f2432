import ./drawings { design_of, diamond, lozenge, oblong }
import ./fixtures { AnyFolds, below, right_of }
import ./geometry { point }
import ./shapes { Shape }
import ./snapping { guides_of }

const kite: Target = :supplied(:kite)

// It goes through the text that's saved.
fn reopened(session: Session) -> Session? {
  text = json.encode(try sheet_of(session))
  (try json.try_decode<Sheet>(text)).resumed(session.attempt.target)
}

fn expect_to_come_back(take session: Session) {
  var back = reopened(session) else {
    expect session.attempt.paper.folds.is_empty()
    return
  }

  expect back.attempt == session.attempt and back.was_helped == session.was_helped
  expect sheet_of(session)?.fits(session.attempt.target) == true
  while session.can_undo() {
    session.undo()
    back.undo()
    expect back.attempt == session.attempt
  }

  expect not back.can_undo()
}

test "freehand folds come back exactly, with any help, and are undone one at a time" (
  shape: Shape,
  folds: AnyFolds,
  was_helped: Bool,
) {
  var session = Session(:supplied(shape))
  for fold in folds { _ = session.fold(fold.line()) }
  if was_helped { session.note_help() }
  expect_to_come_back(session)
}

test "so does each fold that snaps, all along each shape's solution" {
  shape = each(Shape.all)
  var session = Session(:supplied(shape))
  for crease in shape.puzzle().solution.creases {
    expect guides_of(session.attempt.paper).all(guide => is_sound(guide.crease))
    expect session.fold(crease)
    expect_to_come_back(session)
  }
}

test "nothing is kept of a flat sheet or a cut one, until it's refolded" {
  var session = Session(kite)
  session.note_help()
  expect sheet_of(session) is none
  expect session.fold(right_of(0)) and session.fold(below(60))
  session.undo()
  expect session.cut(below(0)) and sheet_of(session) is none
  session.refold()
  expect sheet_of(session) == Sheet { creases: [right_of(0)], was_helped: true }
}

test "a sheet with a fold that couldn't have been made doesn't come back, even in part" {
  middle = right_of(0)
  expect Sheet { creases: [middle, below(60), below(40)], was_helped: false }.resumed(kite)
    is not none
  creases: List<Line> = each(
    [],
    [middle, right_of(50)],
    [middle, middle],
    [middle, below(60), below(40), below(20)],
    [middle, Line { normal: point(0, 2), offset: 0 }],
    [middle, Line { normal: point(0, 0.999), offset: 0 }],
    [middle, Line { normal: point(0, 0), offset: 0 }],
    [middle, Line { normal: point(1e300, 1e300), offset: 0 }],
    [middle, below(1e300)],
  )
  sheet = Sheet { creases, was_helped: false }
  expect sheet.resumed(kite) is none and not sheet.fits(kite)
}

test "a drawn shape's sheet goes by its outline, and not by its name" {
  key = key_of(:drawn(design_of(diamond), "kite"))
  expect key == key_of(:drawn(design_of(lozenge), "Lozenge"))
  expect key != key_of(kite) and key != key_of(:drawn(design_of(oblong), "kite"))
}
