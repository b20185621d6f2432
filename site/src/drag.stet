// What a drag on the mat means.
import ./geometry { Line, Point, Segment }
import ./ink { Track }
import ./paper { Paper }
import ./snapping { Guide }

pub type Tool = fold | snip

// The paper can be pulled over, or a crease or a cut can be drawn across it.
pub type Manner = pull | crease | snip

pub data Drag {
  manner: Manner,
  path: Segment,
  // How far off, in millimeters, something is still under the pointer.
  reach: F64,
}

// Where a fold or a cut is about to go. A crease faces the side that will be turned over.
pub data Aim { line: Line, is_snapped: Bool }

pub fn Drag.begin(tool: Tool, paper: Paper, start: Point, reach: F64) -> Drag {
  manner: Manner = match tool {
    :snip => :snip
    :fold if paper.is_near(start, reach) => :pull
    :fold => :crease
  }

  Drag { manner, path: Segment { from: start, to: start }, reach }
}

// A shorter drag is a slip of the hand, or has been taken back.
pub fn Drag.is_long_enough(self) -> Bool { @path.length() >= 2.0 * @reach }

pub fn Drag.aim(self, paper: Paper, tracks: [Track], guides: [Guide]) -> Aim? {
  if not @is_long_enough() { return none }
  snapped = @snapped(tracks, guides)
  line = try (snapped else @freehand(paper))
  is_on_paper = if @manner == :snip { paper.is_under(line) } else { paper.is_crossed_by(line) }
  if is_on_paper { Aim { line, is_snapped: snapped is not none } } else { none }
}

fn Drag.snapped(self, tracks: [Track], guides: [Guide]) -> Line? {
  match @manner {
    :pull => {
      strokes = tracks.flat_map(track => track.strokes)
      snapping.snap_pull(guides, strokes, @path.from, @path.to, @reach)
    }
    :crease => snapping.snap_crease(guides, @path, @reach)
    :snip => snapping.snap_blade(tracks, @path, @reach)
  }
}

fn Drag.freehand(self, paper: Paper) -> Line? {
  match @manner {
    :pull => Line.between(@path.from, @path.to)
    :crease => snapping.toward_smaller_part(paper, try @path.line())
    :snip => @path.line()
  }
}
