import ./cell { Cell }
import ./slab { Slab }

// The cell with a name such as "C2".
pub fn at(name: Str) -> Cell { Cell { row: name[1] - '1', column: name[0] - 'A' } }

pub fn names(cells: [Cell]) -> Text { cells.map(cell => cell.name()).join(" ") }

// Reads a sketch such as ".o... ..o..", which has a word for each layer, and an "o" for each nut.
pub fn layers(sketch: Str) -> List<List<Bool>> {
  sketch.split(' ').list().map(layer => layer.bytes.map(letter => letter == 'o'))
}

pub fn bake(spoonfuls: List<Int>, sketch: Str) -> Slab {
  var slab = Slab(spoonfuls)
  for layer in layers(sketch) { slab.add_layer(layer) }

  slab
}
