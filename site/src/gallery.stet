// The list of the shapes that a player has kept.
import icons { Icon }
import widgets/dialog
import ./collection
import ./design { Design }
import ./game
import ./listings { Listing }
import ./paths
import ./progress
import ./projector
import ./reading
import ./sharing { CopyLink }
import ./shelf { Badge }
import ./studio
import ./target { drawn_color }

var is_open = false

// The outline of a listed shape that turned out to have no way, as one from another version might.
var unplayable: Text? = none

// Any unfolding is skipped, since the list would give its verdict away.
pub fn open() {
  projector.stop()
  @is_open = true
  @unplayable = none
}

pub view Gallery() {
  if not @is_open { return }
  <dialog.Dialog class="gallery" aria-label="My shapes" on.close={@is_open = false}>
    <h2 tabindex="-1" autofocus>"My shapes"</h2>
    if reading.stage == :loading {
      <p class="muted">"Reading your shapes…"</p>
    } else if collection.all.is_empty() {
      <p class="muted">"There are none yet. Draw your own, or keep one that a friend sends you."</p>
    }
    <ul tabindex="-1">
      for listing in collection.all { <Entry listing={listing}/> }
    </ul>
    <footer><button on.click={@is_open = false}>"Close"</button></footer>
  </dialog.Dialog>
}

view Entry(listing: Listing) {
  live drawing = listing.outline.drawing()
  live medal = progress.earned.of(:drawn(listing.outline))

  <li>
    <svg viewBox="-95 -95 190 190" aria-hidden="true">
      <path fill={drawn_color} d={paths.of_polygons(@drawing)}/>
    </svg>
    <div class="about">
      <h3>{listing.name}</h3>
      <small>
        if @medal is some(medal) { <Badge medal={medal}/>"{medal.title()}, " }
        "{@drawing[0].corners.size} edges"
      </small>
    </div>
    <div class="choices">
      <button class="small" on.click={play(listing)}><Icon name={icons.play}/>"Play"</button>
      <button class="small ghost" on.click={edit_copy(listing)}>"Edit a copy"</button>
      <CopyLink class="small ghost" outline={copy listing.outline} name={listing.name}/>
      <button class="small ghost" on.click={collection.delete(listing.outline, listing.name)}>
        "Delete"
      </button>
    </div>
    if @unplayable == listing.code { <p role="alert">"I found no way to cut this one."</p> }
  </li>
}

// Only the outline is saved, so its solution is found again.
fn play(listing: Listing) {
  design = Design.of(listing.outline) else {
    @unplayable = listing.code
    return
  }

  game.choose(:drawn(design, listing.name))
  @is_open = false
}

fn edit_copy(listing: Listing) {
  @is_open = false
  studio.open(start: listing.outline.half, called: listing.name)
}
