import json { Json }
import ./cell { Cell, Shape }

const max_penciled = 99

pub type Shade = blank | nut | pastry
pub type Penciled = Int where 0 <= it <= max_penciled
pub data Mark { shade: Shade = :blank, drops: Penciled? = none }
Mark is Json

// A nut covers what was penciled in its cell, which shows again if the nut is taken away.
pub fn Mark.shown_drops(self) -> Penciled? {
  if @shade == :nut { none } else { @drops }
}

pub type Refusal = on_rim | beside_nut

// What the player has marked. It may be wrong, but it never has a nut on the rim or beside another.
pub type Sheet { pub readonly marks: List<List<Mark>> }
  claim every row in @marks {
    every c in 0..row.size {
      if row[c].shade == :nut { 0 < c < row.size - 1 and row[c - 1].shade != :nut }
    }
  }

pub Sheet is Json

pub fn Sheet.new(shape: Shape) -> Sheet {
  Sheet { marks: List.filled(shape.rows, List.filled(shape.columns, Mark {})) }
}

pub fn Sheet.at(self, cell: Cell) -> Mark { @marks[cell.row][cell.column] }

// The shaded nuts, as a list for each layer.
pub fn Sheet.nuts(self) -> List<List<Bool>> {
  @marks.map(row => row.map(mark => mark.shade == :nut))
}

pub fn Sheet.nut_count(self) -> Int { @marks.sum(row => row.count(mark => mark.shade == :nut)) }

pub fn Sheet.shade(edit self, cell: Cell, shade: Shade) {
  require 0 <= cell.row < @marks.size and 0 <= cell.column < @marks[cell.row].size
  spec before = old @marks[cell.row]
  spec has_room = 0 < cell.column < before.size - 1
    and before[cell.column - 1].shade != :nut
    and before[cell.column + 1].shade != :nut
  claim succeeds == (shade != :nut or has_room)
  claim if fails { identical(self, old self) } else { @at(cell).shade == shade }

  if shade == :nut {
    if cell.column == 0 or cell.column == @marks[cell.row].size - 1 { fail Refusal.on_rim }
    if @at(cell.left()).shade == :nut or @at(cell.right()).shade == :nut { fail Refusal.beside_nut }
  }

  @marks[cell.row][cell.column].shade = shade
}

pub fn Sheet.pencil(edit self, cell: Cell, drops: Penciled?) {
  @marks[cell.row][cell.column].drops = drops
}

pub fn Sheet.erase(edit self, cell: Cell) { @marks[cell.row][cell.column] = Mark {} }
