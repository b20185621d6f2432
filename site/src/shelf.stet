// The row of shapes to choose from.
import icons { Icon }
import ./gallery
import ./game
import ./medals { Medal }
import ./paths
import ./reading
import ./shapes { Shape }
import ./studio

pub view Shelf() {
  <nav aria-label="Shapes" aria-busy={reading.stage == :loading}>
    for shape in Shape.all {
      <button
        class="plain"
        aria-label={shape.title}
        aria-description={game.shown_medals.of(:supplied(shape))
          .map(medal => "Cut out, with a {medal.name} medal")}
        aria-current={if is_on_table(shape) and not studio.is_open { "true" } else { "false" }}
        data-tip={shape.title}
        on.click={if is_on_table(shape) { studio.close() } else { game.choose(:supplied(shape)) }}
      >
        <svg viewBox="-90 -90 180 180" aria-hidden="true">
          <path fill={shape.color} d={paths.of_polygons(shape.puzzle().drawing)}/>
        </svg>
        if game.shown_medals.of(:supplied(shape)) is some(medal) { <Badge medal={medal}/> }
      </button>
    }
    <button
      class="plain own"
      aria-current={if studio.is_open { "true" } else { "false" }}
      on.click={if not studio.is_open { studio.open() }}
    >
      <Icon name={icons.pencil}/>"Draw your own"
    </button>
    <button class="plain own" on.click={gallery.open()}>
      <Icon name={icons.shapes}/>"My shapes"
    </button>
  </nav>
}

fn is_on_table(shape: Shape) -> Bool { game.attempt.target == :supplied(shape) }

pub view Badge(medal: Medal) {
  <span class="medal {medal.name}">
    <Icon name={if medal == :gold { icons.star } else { icons.check }}/>
  </span>
}
