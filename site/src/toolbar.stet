// The buttons under the mat, the one that skips a film, and what guards against a second tap.
import icons { Icon }
import ./game
import ./help
import ./pencil
import ./projector
import ./studio

pub view Toolbar() {
  <div class="toolbar dark">
    if studio.is_open {
      <DrawingTools/>
    } else if game.verdict is some(verdict) {
      <Afterward is_won={verdict.is_success()}/>
    } else if projector.caption is none {
      <Tools/>
    }
  </div>
}

// It goes on the mat, where no button takes its place, so a late tap can't dismiss the verdict.
pub view Skip() {
  <button class="skip bright dark" on.click={projector.stop()}>
    <Icon name={icons.fast_forward}/>"Skip"
  </button>
}

view Tools() {
  <div class="tools" role="group" aria-label="Tool">
    <Action
      label="Fold"
      icon={icons.origami}
      aria-pressed={game.tool == :fold}
      disabled={game.attempt.folds_left() == 0}
      on.click={game.pick_up(:fold)}
    />
    <Action
      label="Snip"
      icon={icons.scissors}
      aria-pressed={game.tool == :snip}
      on.click={game.pick_up(:snip)}
    />
  </div>
  <Action
    label="Undo"
    icon={icons.undo_2}
    disabled={not game.can_undo}
    on.click={game.undo_fold()}
  />
  <Action
    label="Redo"
    icon={icons.redo_2}
    disabled={not game.can_redo}
    on.click={game.redo_fold()}
  />
  <Action
    label="New sheet"
    icon={icons.file}
    disabled={game.attempt.paper.folds.is_empty() and not game.was_helped}
    on.click={game.take_new_sheet()}
  />
  <Action label="Hint" icon={icons.lightbulb} on.click={help.hint()}/>
  <Action label="Show me" icon={icons.play} on.click={help.demonstrate()}/>
}

view DrawingTools() {
  <Action
    label="Undo"
    icon={icons.undo_2}
    disabled={not studio.can_undo}
    on.click={studio.undo_edit()}
  />
  <Action
    label="Redo"
    icon={icons.redo_2}
    disabled={not studio.can_redo}
    on.click={studio.redo_edit()}
  />
  <Action
    label="Remove corner"
    icon={icons.eraser}
    disabled={pencil.selected is none}
    on.click={pencil.remove_selected()}
  />
  <Action
    label="Clear"
    icon={icons.file}
    disabled={studio.half.is_empty()}
    on.click={studio.clear()}
  />
  <Action
    label="Find a near one"
    icon={icons.wand_sparkles}
    aria-busy={studio.find_near.running}
    disabled={not studio.is_unplayable}
    on.click={studio.find_near()}
  />
}

view Action(label: Str, icon: icons.Drawing, ...button) {
  <button class="tool" ...><Icon name={icon}/>{label}</button>
}

view Afterward(is_won: Bool) {
  // A tap under a new verdict is a first one, however soon it comes.
  task uncover { @shielded = none }

  if not is_won and not game.attempt.paper.folds.is_empty() {
    <WayOn class="bright" autofocus on.choose={game.refold()}>
      <Icon name={icons.origami}/>
      "Refold and try again"
    </WayOn>
  }
  <WayOn on.choose={game.take_new_sheet()}><Icon name={icons.file}/>"New sheet"</WayOn>
  if is_won and game.shown_medals.next_after(game.attempt.target) is some(next) {
    <WayOn class="bright" autofocus on.choose={game.choose(:supplied(next))}>
      "Next: {next.title}"
      <Icon name={icons.arrow_right}/>
    </WayOn>
  } else if is_won {
    <WayOn class="bright" autofocus on.choose={studio.open()}>
      <Icon name={icons.pencil}/>"Draw your own"
    </WayOn>
  }
}

// A tool takes this button's place as soon as it's pressed, and mustn't get a second tap.
view WayOn(children: view(), on.choose, ...button) {
  <button
    on.click={
      // Enter and Space click a button too, but with a count of 0, and at no place to cover.
      if event.click_count > 0 { shield(event) }
      on.choose()
    }
    ...
  >
    children()
  </button>
}

// The tap on a button whose place is being covered.
var shielded: PointerEvent? = none

action shield(tap: PointerEvent) {
  restart if running

  @shielded = tap

  // A tap that begins within a second takes a moment more to end.
  await sleep(1250ms)
  @shielded = none
}

// It can't be seen, and leaves the keys and the rest of the page working.
pub view Shield() {
  if @shielded is some(tap) {
    <div
      class="shield"
      style.left="{tap.client_x - tap.x}px"
      style.top="{tap.client_y - tap.y}px"
      style.width="{tap.width}px"
      style.height="{tap.height}px"
    ></div>
  }
}
