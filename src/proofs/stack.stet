// The lemmas that let the renderer leave out the layers that are somewhere else.
part of stack

proof fn others_add_nothing(layers: [Frozen<Layer>], window: Window, x: Size, y: Size) {
  require window.columns.has(x), window.rows.has(y)
  decreases layers.size
  claim composite(layers.filter(layer => window.is_reached_by(layer)), x, y)
    == composite(layers, x, y)

  if layers.size > 0 { others_add_nothing(layers[..layers.size - 1], window, x, y) }
}

proof fn other_columns_add_nothing(layers: [Frozen<Layer>], x: Size, y: Size) {
  decreases layers.size
  claim composite(layers.filter(layer => layer.columns().has(x)), x, y) == composite(layers, x, y)

  if layers.size > 0 { other_columns_add_nothing(layers[..layers.size - 1], x, y) }
}
