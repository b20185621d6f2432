// The flat sheet on which a shape is drawn, and the card beside it.
import ./collection
import ./flaws { Flaw }
import ./geometry { Point }
import ./grid { mirrored }
import ./names { default_name, longest_name }
import ./paths
import ./pencil
import ./sharing { CopyLink }
import ./studio

pub view Easel() {
  <svg
    id="easel"
    class="easel"
    viewBox={pencil.framing.view_box()}
    role="application"
    aria-label="The sheet to draw on"
    tabindex="0"
    autofocus
    on.pointerdown={pencil.press(event)}
    on.pointermove={pencil.move(event)}
    on.pointerup={pencil.release(event)}
    on.pointercancel={pencil.interrupt(event)}
    on.keydown.enter={pencil.place_at_cursor()}
    on.keydown.space.prevent={pencil.place_at_cursor()}
  >
    <Sheet/>
    if not studio.half.is_empty() {
      <path class="drawing" d={paths.of_polygons([mirrored(studio.half)])}/>
    }
    if studio.flaw is some(flaw) { <Mark flaw={flaw}/> }
    <circle class="cursor" cx={pencil.cursor.x} cy={pencil.cursor.y} r="4.2"/>
    for i, corner in studio.half key i {
      <g
        class="corner"
        class.selected={pencil.selected == i}
        transform="translate({paths.place(corner.point())})"
      >
        <circle r="2.2"/>
        <text x="3.5" y="-3">"{i + 1}"</text>
      </g>
    }
  </svg>
  <p class="place" aria-live="polite">
    if pencil.selected is some(index) and studio.half.get(index) == pencil.cursor {
      "Corner {index + 1} at "
    }
    {paths.in_words(pencil.cursor.point())}
  </p>
}

view Sheet() {
  <defs>
    <pattern id="squares" width="10" height="10" patternUnits="userSpaceOnUse">
      <path class="fine" d="M5 0V10M0 5H10"/>
      <path class="bold" d="M0 0H10V10H0Z"/>
    </pattern>
  </defs>
  <rect class="paper" x="-100" y="-100" width="200" height="200"/>
  <rect class="reflection" x="-90" y="-90" width="90" height="180" fill="url(#squares)"/>
  <rect x="0" y="-90" width="90" height="180" fill="url(#squares)"/>
  <path class="axis" d="M0 -100V100"/>
}

view Mark(flaw: Flaw) {
  match flaw {
    :unfinished => {}
    :no_area => <path class="flaw" d={paths.of_polygons([mirrored(studio.half)])}/>
    :pinched(place) | :crossing(place) => <Blot place={place}/>
    :crowded(corner, edge) => {
      <path class="flaw" d={paths.of_segments([edge])}/>
      <Blot place={corner}/>
    }
  }
}

view Blot(place: Point) { <circle class="flaw" cx={place.x} cy={place.y} r="6"/> }

pub view DrawingCard() {
  <aside>
    <hgroup>
      <h2>"Draw your own"</h2>
      <p>"Place the right half's corners in order, and drag any of them to move it."</p>
    </hgroup>
    <p id="limit" class="muted">
      if studio.design is some(design) {
        "Par is {design.puzzle.par()} folds, with a limit of {design.puzzle.limit}."
      }
    </p>
    <form on.submit={studio.save()}>
      <label>
        "Name"
        <input
          placeholder={default_name}
          autocomplete="off"
          aria-invalid={studio.name is none}
          aria-describedby="about-name"
          value={studio.typed_name}
          on.input={studio.type_name(value)}
        />
      </label>
      <small id="about-name" role="status" class.danger={studio.name is none}>
        if studio.name is none {
          "A name can have up to {longest_name} characters."
        } else if studio.outline is some(outline) and collection.name_of(outline) is some(listed) {
          "You have this shape already, as “{listed}”. Saving renames it."
        }
      </small>
      <div class="choices">
        <button class="primary" disabled={studio.design is none or studio.name is none}>
          "Save"
        </button>
        <CopyLink outline={studio.design?.outline} name={studio.name}/>
      </div>
    </form>
    <button class="ghost" on.click={studio.close()}>"Back to folding"</button>
    <p class="keys muted wide-only">
      "The arrows move the blue ring, and Enter places a corner in it. "
      "Shift and an arrow move a corner. The ? button lists the other keys."
    </p>
  </aside>
}
