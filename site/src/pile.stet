// Draws the folded paper. It's thin, so the outline shows through every layer.
import ./layer { Layer }
import ./paths

// The layers run from the bottom of the pile to the top.
pub view Pile(layers: [Layer]) {
  <g class="pile">
    <path
      class="backing"
      filter="url(#shadow)"
      d={paths.covering(layers.map(layer => layer.outline))}
    />
    for i, layer in layers key i {
      <path
        class="layer"
        class.face-down={layer.is_face_down()}
        d={paths.of_polygons([layer.outline])}
      />
      <path class="tint" d={paths.of_polygons(layer.tint)}/>
    }
    for i, layer in layers key i { <path class="ink" d={paths.of_segments(layer.ink)}/> }
    <path class="slits" d={paths.of_segments(layers.filter_map(layer => layer.slit))}/>
  </g>
}
