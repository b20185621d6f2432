// The buttons under the mat.
import icons { Icon }
import ./game

pub view Toolbar() {
  <div class="toolbar dark">
    if game.verdict is some(verdict) {
      <Afterward is_won={verdict.is_success()}/>
    } else {
      <Tools/>
    }
  </div>
}

view Tools() {
  <div class="tools" role="group" aria-label="Tool">
    <button
      aria-pressed={game.tool == :fold}
      disabled={game.attempt.folds_left() == 0}
      on.click={game.pick_up(:fold)}
    >
      <Icon name={icons.origami}/>
      "Fold"
    </button>
    <button aria-pressed={game.tool == :snip} on.click={game.pick_up(:snip)}>
      <Icon name={icons.scissors}/>
      "Snip"
    </button>
  </div>
}

view Afterward(is_won: Bool) {
  <button on.click={game.start(game.attempt.shape)}><Icon name={icons.file}/>"New sheet"</button>
  if is_won and game.attempt.shape.next() is some(next) {
    <button class="bright" autofocus on.click={game.start(next)}>
      "Next: {next.title}"
      <Icon name={icons.arrow_right}/>
    </button>
  }
}
