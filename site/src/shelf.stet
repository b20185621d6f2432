// The row of shapes to choose from.
import ./game
import ./paths
import ./shapes { Shape }

pub view Shelf() {
  <nav aria-label="Shapes">
    for shape in Shape.all {
      <button
        class="plain"
        aria-label={shape.title}
        aria-current={if shape == game.attempt.shape { "true" } else { "false" }}
        data-tip={shape.title}
        on.click={if shape != game.attempt.shape { game.start(shape) }}
      >
        <svg viewBox="-90 -90 180 180" aria-hidden="true">
          <path fill={shape.color} d={paths.of_polygons(shape.puzzle().drawing)}/>
        </svg>
      </button>
    }
  </nav>
}
