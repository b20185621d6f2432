// Teaches the game, in a dialog and with a nudge on the very first sheet.
import icons { Icon }
import widgets/dialog
import widgets/shortcuts
import ./game
import ./hand
import ./keys
import ./studio

pub view HowToPlay() {
  var is_open = false

  <button
    class="ghost icon"
    aria-label="How to play"
    data-tip="How to play"
    on.click={@is_open = true}
  >
    <Icon name={icons.circle_question_mark}/>
  </button>
  if @is_open {
    <dialog.Dialog aria-label="How to play" on.close={@is_open = false}>
      <h2 tabindex="-1" autofocus>"How to play"</h2>
      <ol>
        <li>
          <strong>"Fold. "</strong>
          "Pull the paper over, or start on the mat and draw a crease across it. "
          "The crease turns blue when it lays one line on another. A fold takes every layer."
        </li>
        <li>
          <strong>"Line it up. "</strong>
          "Get the whole outline onto one line before the folds run out. "
          "An edge turns red if there's bare paper above or below it. "
          "Once there's one line, so does any bare paper that a cut along it would cross."
        </li>
        <li>
          <strong>"Snip. "</strong>
          "Drag the scissors along that line. You win if the shape falls out, and nothing else is cut."
        </li>
      </ol>
      <h3>"Keys"</h3>
      if studio.is_open {
        <shortcuts.Sheet commands={keys.drawing_commands}/>
        <p class="muted">"Enter places a corner where you're pointing."</p>
      } else {
        <shortcuts.Sheet commands={keys.commands}/>
        <p class="muted">"Once a line is aimed, Enter folds or snips along it."</p>
      }
      <footer><button class="primary" on.click={@is_open = false}>"Got it"</button></footer>
    </dialog.Dialog>
  }
}

// Shows someone who's new how to make the kite's first fold.
pub view Nudge() {
  live is_new = game.shown_medals.count() == 0 and game.attempt.target is :supplied(:kite)
  live is_untouched = game.attempt.paper.folds.is_empty() and game.tool == :fold

  if @is_new and @is_untouched and hand.drag is none and hand.aim is none {
    <g class="nudge">
      <path d="M78 30Q0 -10 -78 30M-70 20L-78 30L-65 30"/>
      <circle r="5"/>
      <text x="74" y="47">"Pull across"</text>
    </g>
  }
}
