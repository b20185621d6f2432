// The card beside the mat, which says what to cut and how far the folding has got.
import ./collection
import ./design { Design }
import ./game
import ./names { Name }
import ./paths
import ./shapes { Shape }
import ./sharing { CopyLink }
import ./shelf { Badge }

pub view Card() {
  live limit = game.attempt.target.puzzle().limit
  live made = game.attempt.paper.folds.size

  <aside>
    // It goes first, since a phone only shows the top of the card.
    if game.was_helped {
      <p id="goal" class="helped">"This sheet has had help. Take a new sheet to try for gold."</p>
    }
    <div>
      match game.attempt.target {
        :supplied(shape) => <hgroup><h2>{shape.title}</h2><p>{shape.advice}</p></hgroup>
        :drawn(design, name) => <Drawn design={design} name={name}/>
      }
    </div>
    <CreaseMap/>
    <dl>
      <div>
        <dt>"Folds"</dt>
        <dd id="folds">"{@made} of {@limit}"</dd>
        <dd class="pips" aria-hidden="true">
          for i in 0..@limit { <span class.used={i < @made}></span> }
        </dd>
      </div>
      <div>
        <dt>"Lines to cut"</dt>
        <dd id="lines">"{game.tracks.size}"</dd>
      </div>
    </dl>
    <Standing/>
  </aside>
}

// A listed outline goes by its name in the list, even if another tab has just changed that.
view Drawn(design: Design, name: Name) {
  live title = collection.name_of(design.outline) else name

  <hgroup>
    <h2>{@title}</h2>
    <p id="best">
      if game.shown_medals.of(:drawn(design.outline)) is some(medal) {
        <Badge medal={medal}/>" Cut out, with a {medal.name} medal."
      } else {
        "A player drew this one."
      }
    </p>
  </hgroup>
  <div class="choices">
    <CopyLink class="small" outline={copy design.outline} name={@title}/>

    // A win keeps the shape too, so the button goes at any snip, or it would tell which that was.
    if collection.name_of(design.outline) is none and not game.is_unfolding {
      <button class="small primary" on.click={game.keep_shape()}>"Keep"</button>
    }
  </div>
}

view Standing() {
  live par = game.attempt.target.puzzle().par()

  <footer>
    if not game.was_helped { <p id="goal">"For gold, use {@par} folds and no help."</p> }
    <p id="total">"{game.shown_medals.count()} of {Shape.all.size} shapes cut out"</p>
  </footer>
}

// The sheet as it would look if it were opened out now.
view CreaseMap() {
  live patches = game.attempt.refolded().paper.unfolded().layers.map(layer => layer.outline)

  <svg viewBox="-100 -100 200 200" role="img" aria-label="The flat sheet, with its creases">
    <path class="drawing" d={paths.of_polygons(game.attempt.target.puzzle().drawing)}/>
    <path class="creases" d={paths.of_polygons(@patches)}/>
  </svg>
}
