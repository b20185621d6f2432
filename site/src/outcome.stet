// What came of the cut: the target, the freed piece and the rest of the sheet, side by side.
import ./geometry { Segment }
import ./medals { Medal, Shortfall }
import ./paths
import ./pieces { Piece }
import ./polygon { Polygon }
import ./shelf { Badge }
import ./verdict { Verdict }

pub view Outcome(verdict: Verdict, drawing: [Polygon], medal: Medal?, shortfalls: [Shortfall]) {
  <section class.won={verdict.is_success()} aria-label="The unfolded pieces">
    if medal is some(earned) { <Award medal={earned} shortfalls={shortfalls}/> }
    <div class="figures">
      <Figure id="target" caption="The target">
        <path class="drawing" d={paths.of_polygons(drawing)}/>
        <path class="glow" d={paths.of_segments(verdict.uncut)}/>
        <path class="uncut" d={paths.of_segments(verdict.uncut)}/>
      </Figure>
      <Figure
        id="freed"
        caption={if verdict.is_shape_free { "Your shape" } else { "The nearest piece" }}
      >
        <Scrap piece={verdict.freed} uncut={verdict.uncut}/>
        <path class="stray" d={paths.of_segments(verdict.freed.share_of(verdict.strays))}/>
      </Figure>
      <Figure id="rest" caption="The rest of the sheet">
        for i, piece in verdict.offcuts key i { <Scrap piece={piece} uncut={verdict.uncut}/> }
        <path class="hole" d={paths.of_polygons(verdict.holes.flat_map(hole => hole.outlines()))}/>
        <path class="stray" d={paths.of_segments(verdict.strays)}/>
      </Figure>
    </div>
    <Tally verdict={verdict}/>
  </section>
}

view Award(medal: Medal, shortfalls: [Shortfall]) {
  <div>
    <p class="award">
      <Badge medal={medal}/>{medal.title()}
    </p>
    for i, shortfall in shortfalls key i {
      <p class="reason">
        match shortfall {
          :help => "You had help."
          :folds(made, par) => "That took {made} folds, and gold takes {par}."
        }
      </p>
    }
  </div>
}

view Figure(id: Literal, caption: Str, children: view()) {
  <figure id={id}>
    <svg viewBox="-102 -102 204 204" aria-hidden="true">children()</svg>
    <figcaption>{caption}</figcaption>
  </figure>
}

view Scrap(piece: Piece, uncut: [Segment]) {
  <path class="scrap" d={paths.of_polygons(piece.outlines())}/>
  <path class="tint" d={paths.of_polygons(piece.patches.flat_map(patch => patch.tint))}/>
  <path class="creases" d={paths.of_polygons(piece.outlines())}/>
  <path class="uncut" d={paths.of_segments(piece.share_of(uncut))}/>
}

view Tally(verdict: Verdict) {
  <dl>
    <div class.missed={not verdict.uncut.is_empty()}>
      <dt>"Uncut edges"</dt>
      <dd>"{verdict.edge_count - verdict.edges_cut} of {verdict.edge_count}"</dd>
    </div>
    <div class.strayed={not verdict.holes.is_empty()}>
      <dt>"Stray holes"</dt>
      <dd>"{verdict.holes.size}"</dd>
    </div>
    <div class.strayed={not verdict.strays.is_empty()}>
      <dt>"Stray cuts"</dt>
      <dd>"{verdict.stray_millimeters().with_commas()} mm"</dd>
    </div>
    <div>
      <dt>"Pieces"</dt>
      <dd>"{verdict.offcuts.size + 1}"</dd>
    </div>
  </dl>
}
