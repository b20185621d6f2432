// Copies a link to a drawn shape, and opens the one that the page's address holds.
import browser
import icons { Icon }
import router
import ./design { Design }
import ./game
import ./hand
import ./links
import ./names { Name }
import ./outline { Outline }
import ./target { Target }
import ./vault

// The shape that the address holds. That's kept for a reload, until another shape is chosen.
var linked: Target? = none

// A link that's pasted into a tab that has the page open doesn't load it again.
task follow_links {
  loop {
    if Window.address().cut('#').1 is some(fragment) and not fragment.is_empty() { open(fragment) }
    await Window.wait_for(["popstate"])
  }
}

fn open(fragment: Str) {
  // It saves nothing, except which shape is on the mat.
  claim never uses Storage.set except [vault.save_last_sheet_key, vault.drop_last_sheet_key]

  if links.shape_in(fragment) is some((design, name)) {
    @linked = :drawn(design, name)
    game.choose(:drawn(design, name))
  } else {
    forget_link()
    game.open_as_usual()
    hand.remark("This link doesn't hold a shape that can be cut.")
  }
}

task leave_link {
  run while @linked is some(shape) and shape != game.attempt.target

  forget_link()
}

fn forget_link() {
  @linked = none
  router.replace("/")
}

type Copying = idle | copied | failed(address: Text) | unplayable

// It's disabled if there's no outline or no name.
pub view CopyLink(outline: Outline?, name: Name?, ...button) {
  var copying = Copying.idle

  task start_over {
    restart on outline, name

    @copying = :idle
  }

  action copy_link() {
    restart if running

    (some(shared), some(called)) = (outline, name) else return
    design = Design.of(shared) else {
      @copying = :unplayable
      return
    }

    address = "{window.origin}/#{links.fragment_for(design, called)}"
    @copying = if await Clipboard.write(address) { :copied } else { :failed(address) }
    if @copying == :copied {
      await sleep(4s)
      @copying = :idle
    }
  }

  <button type="button" disabled={outline is none or name is none} on.click={copy_link()} ...>
    <Icon name={icons.link}/>"Copy link"
  </button>
  <div class="copying" role="status">
    match @copying {
      :idle => {}
      :copied => "The link is copied."
      :unplayable => "I found no way to cut this one."
      :failed(address) => {
        "That couldn't be copied. Here's the link:"
        <code>{address}</code>
      }
    }
  </div>
}
