// One Straight Snip: fold a sheet until a shape's outline is on one line, and cut it out at once.
import icons { Icon }
import site
import widgets/dialog
import widgets/tooltips
import ./card { Card }
import ./coach
import ./collection
import ./design { Design }
import ./easel { DrawingCard, Easel }
import ./film
import ./gallery { Gallery }
import ./game
import ./hand
import ./help
import ./kept_sheets
import ./keys
import ./lessons { HowToPlay }
import ./mat { Mat }
import ./outcome { Outcome }
import ./progress
import ./projector
import ./reading
import ./session { Session }
import ./sheet_files
import ./shelf { Shelf }
import ./solver
import ./studio
import ./target { drawn_color }
import ./toolbar { Shield, Skip, Toolbar }
import ./vault

const config = site.Config { wasm: ["site/src/searches"] }

// These hold for every handler, action and task, including any that's added later.

// Only a cut leads to an award, and only an award saves a medal.
claim never uses progress.award except [game.snip]
claim never uses vault.save_medal except [progress.award]

// Only the action that asks first deletes a shape.
claim never uses vault.delete_shape except [collection.delete]

// A sheet is only saved as it's changed, and only dropped then, or with its shape's listing.
claim never uses sheet_files.save except [kept_sheets.write]
claim never uses sheet_files.save_unless_changed except [kept_sheets.write_unless_changed]
claim never uses sheet_files.drop except [kept_sheets.write, collection.save, collection.delete]

// No change is written without being put to `fate_of`.
claim never uses kept_sheets.write except [kept_sheets.deal_with]
claim never uses kept_sheets.write_unless_changed except [kept_sheets.deal_with]

// Only files are saved, as records are. A crash or another tab's save can undo a slot's text.
// To a claim, the lock that `in_turn` takes could be any use of storage.
claim never uses Storage.set except [Storage.set_file, vault.in_turn]

// The search and the demonstration only reach the player as help, which rules out gold. The search
// also finds a drawn shape's par, from a flat sheet.
claim never uses solver.solve except [help.hint, design.creases_for]
claim never uses Design.along except [Design.of, studio.design_in_wasm]
claim never uses film.demonstration except [help.demonstrate]

// Only a new sheet or a change of shape replaces a session, and with it the record of a cut.
claim never uses Session.new except [game.first_session, game.take_new_sheet, game.lay_out]

view Page() {
  var is_tired_of_waiting = false

  live color = if studio.is_open { drawn_color } else { game.attempt.target.color() }

  task limit_the_wait {
    await sleep(1s)
    @is_tired_of_waiting = true
  }

  // Without the medals, it would flash an empty shelf and the wrong shape.
  if reading.stage == :loading and not @is_tired_of_waiting { return }
  <div
    class="app"
    class.drafting={studio.is_open}
    style.--shape={@color}
    on.keydown={keys.press(event)}
  >
    <header id="top">
      <h1><Icon name={icons.scissors}/>"One Straight Snip"</h1>
      <Shelf/>
      <HowToPlay/>
    </header>
    <main>
      <p class="coach" role="status">{coach.words}</p>
      <div class="stage">
        if studio.is_open {
          <Easel/>
        } else if game.verdict is some(verdict) {
          <Outcome
            verdict={verdict}
            drawing={game.attempt.target.puzzle().drawing}
            medal={game.medal}
            shortfalls={game.shortfalls}
          />
        } else {
          <Mat/>
          if projector.caption is not none { <Skip/> }
          if hand.chosen is not none {
            <button id="confirm" class="confirm" autofocus on.click={hand.confirm()}>
              if game.tool == :fold { "Fold here" } else { "Snip here" }
            </button>
          }
        }
      </div>
      <Toolbar/>
    </main>
    if studio.is_open { <DrawingCard/> } else { <Card/> }
    <Shield/>
    <Gallery/>
    <dialog.ConfirmDialog/>
    <tooltips.Tooltips/>
  </div>
}
