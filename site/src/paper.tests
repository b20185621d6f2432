import ./fixtures {
  AnyFolds, AnyLine, below, box, carried, fold_all, is_close, right_of, scattered,
}
import ./geometry { total_length }

fn printed() -> Paper { Paper([box(-40, -20, 60, 30)]) }

test "a fold turns what's in front of the crease onto the top" {
  layers = printed().folded(right_of(50)).layers
  expect layers.map(layer => layer.outline.area()) == [30000.0, 10000.0]
  expect layers.map(layer => layer.is_face_down()) == [false, true]
  expect layers[1].outline.corners.all(corner => corner.x == 0.0 or corner.x == 50.0)
  expect layers.map(layer => total_length(layer.ink)) == [230.0, 70.0]
  expect layers.map(layer => layer.tinted_area()) == [4500.0, 500.0]
}

test "a flap's layers land in the opposite order" {
  turns = printed().folded(right_of(0)).folded(below(0)).layers.map(layer => layer.turns)
  expect turns == [[false, false], [true, false], [true, true], [false, true]]
}

test "opening a fold puts the flap's layers back in their order" {
  turns = printed().folded(right_of(0)).folded(below(0)).opened().layers.map(layer => layer.turns)
  expect turns == [[false], [true], [false], [true]]
}

test "a line along the paper's edge doesn't cross it" {
  expect printed().is_crossed_by(right_of(99))
  expect not printed().is_crossed_by(right_of(100))
  expect not printed().folded(right_of(0)).is_crossed_by(right_of(0))
}

test "folding puts the ink where the plain model says" (folds: AnyFolds) {
  paper = fold_all(printed(), folds)
  for edge in printed().ink() {
    spot = carried(edge.at(0.377), paper.folds)
    expect paper.ink().any(part => part.distance_to(spot) < 1e-6)
  }
}

test "unfolding puts every patch back where it began" (folds: AnyFolds, blade: AnyLine) {
  paper = fold_all(printed(), folds).cut(blade.line())
  flat = paper.unfolded().layers
  expect flat.sum(layer => layer.outline.area()).is_near(40000.0, 1e-4)
  expect flat.sum(layer => layer.tinted_area()).is_near(5000.0, 1e-4)
  for spot in scattered() {
    expect flat.count(layer => layer.outline.is_near(spot, 0.0)) == 1
  }

  for part in flat.flat_map(layer => layer.ink) {
    expect printed().ink().any(edge => is_close(edge.nearest(part.middle()), part.middle()))
  }
}

test "each patch is marked with just the folds that moved it" (folds: AnyFolds) {
  paper = fold_all(printed(), folds)
  for start in scattered() {
    turns = List.filled_by(paper.folds.size, i => {
      carried(start, paper.folds[..i]) != carried(start, paper.folds[..i + 1])
    })

    marked = paper.layers.filter(layer => layer.turns == turns)
    expect marked.size == 1 and marked[0].outline.is_near(carried(start, paper.folds), 1e-6)
  }
}

test "the cut goes through every layer, and nowhere else" (folds: AnyFolds, any_blade: AnyLine) {
  blade = any_blade.line()
  paper = fold_all(printed(), folds).cut(blade)
  for layer in paper.layers {
    expect not (layer.reaches_past(blade) and layer.reaches_past(blade.reversed()))
  }

  for slit in paper.unfolded().layers.filter_map(layer => layer.slit) {
    expect blade.height(carried(slit.middle(), paper.folds)).abs() < 1e-6
  }
}

test "two folds and one cut leave four slits, each with two sides" {
  flat = printed().folded(right_of(0)).folded(below(0)).cut(right_of(-30)).unfolded()
  slits = flat.layers.filter_map(layer => layer.slit)
  expect slits.size == 8 and total_length(slits) == 800.0
  expect slits.all(slit => slit.middle().x.abs() == 30.0)
}
