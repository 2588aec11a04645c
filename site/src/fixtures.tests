import ./cell { Cell }
import ./slab { Slab }

// The cell with a name such as "C2".
pub fn at(name: Str) -> Cell { Cell { row: name[1] - '1', column: name[0] - 'A' } }

pub fn names(cells: [Cell]) -> Text { cells.map(cell => cell.name()).join(" ") }

// Bakes a slab from a sketch such as ".o... ..o..", which has a word for each layer, and an "o"
// wherever a nut is wanted.
pub fn bake(spoonfuls: List<Int>, sketch: Str) -> Slab {
  var slab = Slab(spoonfuls)
  for layer in sketch.split(' ') { slab.add_layer(layer.bytes.map(letter => letter == 'o')) }

  slab
}
