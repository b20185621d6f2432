// One Straight Snip: fold a sheet until a shape's outline is on one line, and cut it out at once.
import icons { Icon }
import widgets/tooltips
import ./card { Card }
import ./coach
import ./game
import ./hand
import ./keys
import ./lessons { HowToPlay }
import ./mat { Mat }
import ./outcome { Outcome }
import ./shelf { Shelf }
import ./toolbar { Toolbar }

view Page() {
  <div class="app" style.--shape={game.attempt.shape.color} on.keydown={keys.press(event)}>
    <header>
      <h1><Icon name={icons.scissors}/>"One Straight Snip"</h1>
      <Shelf/>
      <HowToPlay/>
    </header>
    <main>
      <p class="coach" role="status">{coach.words}</p>
      <div class="stage">
        if game.verdict is some(verdict) {
          <Outcome
            verdict={verdict}
            drawing={game.attempt.shape.puzzle().drawing}
            medal={game.medal}
          />
        } else {
          <Mat/>
          if hand.chosen is not none {
            <button id="confirm" class="confirm" autofocus on.click={hand.confirm()}>
              if game.tool == :fold { "Fold here" } else { "Snip here" }
            </button>
          }
        }
      </div>
      <Toolbar/>
    </main>
    <Card/>
    <tooltips.Tooltips/>
  </div>
}
