import json { Json }
import ./cell { Cell, Shape }

const max_penciled = 99

pub type Shade = blank | nut | pastry
pub type Penciled = Int where 0 <= it <= max_penciled
pub data Mark { shade: Shade = :blank, drops: Penciled? = none }
Mark is Json

// A nut covers what was penciled in its cell, which shows again if the nut is taken away.
pub fn Mark.shown_drops(self) -> Penciled? {
  if @shade == :nut { none } else { @drops }
}

pub type Refusal = on_rim | beside_nut

// What the player has marked. It may be wrong, but it never has a nut on the rim or beside another.
pub type Sheet { pub readonly marks: List<List<Mark>> }
  claim every row in @marks {
    every c in 0..row.size {
      if row[c].shade == :nut { 0 < c < row.size - 1 and row[c - 1].shade != :nut }
    }
  }

pub Sheet is Json

pub spec fn Sheet.has_shape(self, shape: Shape) -> Bool {
  @marks.size == shape.rows and every row in @marks { row.size == shape.columns }
}

// Whether this is the earlier sheet, apart from one cell.
spec fn Sheet.differs_only_at(self, cell: Cell, earlier: Sheet) -> Bool {
  @marks.size == earlier.marks.size and every r, row in earlier.marks {
    @marks[r].size == row.size
      and every c, mark in row { (r == cell.row and c == cell.column) or @marks[r][c] == mark }
  }
}

pub fn Sheet.new(shape: Shape) -> Sheet {
  claim result.has_shape(shape)
  claim every row in result.marks {
    every mark in row { mark == Mark { shade: :blank, drops: none } }
  }

  Sheet { marks: List.filled(shape.rows, List.filled(shape.columns, Mark {})) }
}

pub fn Sheet.at(self, cell: Cell) -> Mark { @marks[cell.row][cell.column] }

// The shaded nuts, as a list for each layer.
pub fn Sheet.nuts(self) -> List<List<Bool>> {
  claim result.size == @marks.size
  claim every r, row in @marks {
    result[r].size == row.size and every c, mark in row { result[r][c] == (mark.shade == :nut) }
  }

  @marks.map(row => row.map(mark => mark.shade == :nut))
}

pub fn Sheet.is_sized(self, shape: Shape) -> Bool {
  @marks.size == shape.rows and @marks.all(row => row.size == shape.columns)
}

pub fn Sheet.has_marks(self) -> Bool {
  claim result == any row in @marks {
    any mark in row { mark.shade != :blank or mark.drops is not none }
  }

  @marks.any(row => row.any(mark => mark != Mark {}))
}

pub fn Sheet.nut_count(self) -> Int { @marks.sum(row => row.count(mark => mark.shade == :nut)) }

pub fn Sheet.shade(edit self, cell: Cell, shade: Shade) {
  require 0 <= cell.row < @marks.size and 0 <= cell.column < @marks[cell.row].size
  spec before = old @marks[cell.row]
  spec has_room = 0 < cell.column < before.size - 1
    and before[cell.column - 1].shade != :nut
    and before[cell.column + 1].shade != :nut
  claim succeeds == (shade != :nut or has_room)
  claim if fails { identical(self, old self) } else { @at(cell).shade == shade }
  claim @differs_only_at(cell, old self) and @at(cell).drops == old @at(cell).drops
  claim if fails {
    (fails :on_rim) == (cell.column == 0 or cell.column == before.size - 1)
  }

  if shade == :nut {
    if cell.column == 0 or cell.column == @marks[cell.row].size - 1 { fail Refusal.on_rim }
    if @at(cell.left()).shade == :nut or @at(cell.right()).shade == :nut { fail Refusal.beside_nut }
  }

  @marks[cell.row][cell.column].shade = shade
}

pub fn Sheet.pencil(edit self, cell: Cell, drops: Penciled?) {
  claim @differs_only_at(cell, old self)
  claim @at(cell) == Mark { shade: old @at(cell).shade, drops }

  @marks[cell.row][cell.column].drops = drops
}

pub fn Sheet.erase(edit self, cell: Cell) {
  claim @differs_only_at(cell, old self)
  claim @at(cell) == Mark { shade: :blank, drops: none }

  @marks[cell.row][cell.column] = Mark {}
}
