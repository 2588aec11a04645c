import ./cell { Cell, Shape }
import ./saved_game { SavedGame }
import ./sheet { Sheet }
import ./slab { Slab }

pub const nibble = Shape { rows: 3, columns: 6 }

// The cell with a name such as "C2".
pub fn at(name: Str) -> Cell { Cell { row: name[1] - '1', column: name[0] - 'A' } }

pub fn names(cells: [Cell]) -> Text { cells.map(cell => cell.name()).join(" ") }

// Reads a sketch such as ".o... ..o..", which has a word for each layer, and an "o" for each nut.
pub fn layers(sketch: Str) -> List<List<Bool>> {
  sketch.split(' ').list().map(layer => layer.bytes.map(letter => letter == 'o'))
}

pub fn sketched_slab(spoonfuls: List<Int>, sketch: Str) -> Slab {
  var slab = Slab(spoonfuls)
  for layer in layers(sketch) { slab.add_layer(layer) }

  slab
}

// A nibble as a browser holds it, with the same mark in each of these cells. With no `hints`, it's
// as it was saved before they were counted.
pub fn saved_text(
  names: Str,
  mark: Str = `{"shade":"nut"}`,
  was_solved: Bool = false,
  hints: Int? = none,
) -> Text {
  cells = nibble.cells()
  marks = cells.map(cell => if names.contains(cell.name()) { mark } else { `{"shade":"blank"}` })
  rows = List.filled_by(3, row => "[{marks[6 * row..6 * row + 6].join(",")}]")
  count = hints.map(it => `,"hints":` + "{it}") else ""
  `{"was_solved":` + "{was_solved}{count}" + `,"sheet":{"marks":[` + rows.join(",") + "]}}"
}

// A copy as the first version to save one wrote it. Each game is given as its key and its text.
pub fn copy_text(games: [(Str, Text)]) -> Text {
  members = games.map(((key, game)) => "\"{key}\":{game}")
  `{"title":"Syrup Through the Layers: an order book","games":{` + members.join(",") + "}}"
}

// A game with a nut at B1, unless it's blank, that has had a hint unless its count is 0.
pub fn played(hints: Size?, is_blank: Bool = false) -> SavedGame {
  var sheet = Sheet(nibble)
  if not is_blank { sheet.shade(at("B1"), :nut) }
  SavedGame { sheet, was_solved: false, hints, hinted_on: if hints == 0 { none } else { sheet } }
}

pub fn removed(take game: SavedGame) -> SavedGame {
  game.remove(nibble)
  game
}
