import ./camera { Camera }
import ./fixtures { box, right_of }
import ./geometry { point }
import ./ink { tracks_of }
import ./shapes { Shape }
import ./snapping { guides_of }

fn aim_of(tool: Tool, x1: F64, y1: F64, x2: F64, y2: F64) -> Aim? {
  paper = Paper([box(-40, -30, 40, 30)])
  var drag = Drag.begin(tool, paper, point(x1, y1), 5.0)
  drag.path.to = point(x2, y2)
  drag.aim(paper, tracks_of(paper), guides_of(paper))
}

test "a drag from the paper, or from just beside it, pulls it over" {
  expect aim_of(:fold, 90, 80, 30, 80) == Aim { line: right_of(60), is_snapped: false }
  expect aim_of(:fold, 104, 80, 16, 80) == Aim { line: right_of(60), is_snapped: false }
  expect aim_of(:fold, 90, 80, -86, 83) == Aim { line: right_of(0), is_snapped: true }
}

test "a drag from the mat draws a crease, and either way the smaller side turns" {
  expect aim_of(:fold, 60, -110, 60, 0) == Aim { line: right_of(60), is_snapped: false }
  expect aim_of(:fold, 60, 110, 60, 0) == Aim { line: right_of(60), is_snapped: false }
}

test "the scissors snap to the outline, and not to a guide" {
  expect aim_of(:snip, 43, -50, 38, 50)?.line.coincides(right_of(40)) == true
  expect aim_of(:snip, 1, -50, 1, 50) == Aim { line: right_of(1), is_snapped: false }
}

test "a drag that's short, or that misses the paper, aims at nothing" {
  expect aim_of(:fold, 90, 80, 85, 80) is none
  expect aim_of(:fold, 110, -110, 110, 110) is none
  expect aim_of(:snip, 110, -110, 110, 110) is none
}

// A hand that's 4 pixels off, on a mat that's as wide as a phone.
test "every fold of every solution can be dragged, in both manners" {
  for shape in Shape.all {
    var paper = Paper(shape.puzzle().drawing)
    for crease in shape.puzzle().solution.creases {
      pixel = Camera.framing(paper.corners()).pixel(point(370, 370))
      slip = point(2.4, -3.2) * pixel
      grip = paper.corners().max_by(corner => crease.height(corner)) else panic("there's no paper")
      along = crease.direction() * (150.0 * pixel)
      foot = crease.nearest(grip)
      for drag in [
        Drag {
          manner: :pull,
          path: Segment { from: grip, to: crease.mirror(grip) + slip },
          reach: 14.0 * pixel,
        },
        Drag {
          manner: :crease,
          path: Segment { from: foot - along - slip, to: foot + along + slip },
          reach: 14.0 * pixel,
        },
      ] {
        expect drag.aim(paper, tracks_of(paper), guides_of(paper))?.line.coincides(crease) == true
      }

      paper = paper.folded(crease)
    }
  }
}
