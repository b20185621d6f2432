import ./fixtures { AnyFolds, AnyLine, below, carried, fold_all, right_of, scattered }
import ./geometry { Line, heading }

fn areas(paper: Paper) -> List<Int> {
  pieces_of(paper).map(piece => piece.area().round().to_int_clamped()).sorted()
}

fn quartered() -> Paper { Paper([]).folded(right_of(0)).folded(below(0)) }

expect areas(quartered()) == [40000]
expect areas(Paper([]).cut(right_of(50))) == [10000, 30000]

test "a cut beside a crease frees a strip that's twice as wide" {
  expect areas(quartered().cut(right_of(-30))) == [12000, 14000, 14000]
}

test "a cut along a crease parts the sheet there" {
  expect areas(quartered().cut(right_of(0))) == [20000, 20000]
}

test "a cut across the folded corner makes a diamond hole" {
  paper = quartered().cut(Line { normal: heading(225), offset: 30.0 })
  expect areas(paper) == [3600, 36400]
  expect pieces_of(paper).filter(piece => not piece.reaches_rim()).size == 1
}

test "pieces that touch only at a point are separate" {
  expect areas(quartered().cut(Line { normal: heading(135), offset: 0.0 })) == [10000; 4]
}

test "a cut along the sheet's edge makes no slit" {
  expect pieces_of(Paper([]).cut(right_of(100))).map(piece => piece.slits().size) == [0]
}

test "no piece has paper from both sides of the blade" (folds: AnyFolds, any_blade: AnyLine) {
  (paper, blade) = (fold_all(Paper([]), folds), any_blade.line())
  for piece in pieces_of(paper.cut(blade)) {
    spots = scattered().filter(spot => piece.outlines().any(patch => patch.is_near(spot, 0.0)))
    heights = spots.map(spot => blade.height(carried(spot, paper.folds)))
    expect heights.all(height => height > 0.0) or heights.all(height => height < 0.0)
  }
}

test "pieces only part where the blade went" (folds: AnyFolds, any_blade: AnyLine) {
  (paper, blade) = (fold_all(Paper([]), folds), any_blade.line())
  for piece in pieces_of(paper.cut(blade)) {
    edges = piece.outlines().flat_map(patch => patch.edges())
    for edge in edges.filter(edge => not is_rim(edge)) {
      is_inner = edges.count(other => other.distance_to(edge.middle()) < 1e-6) >= 2
      expect is_inner or blade.height(carried(edge.middle(), paper.folds)).abs() < 1e-5
    }
  }
}
