// Where the syrup would go if the player's nuts were the real ones, and how that misses the clues.
import ./cell { Cell }
import ./clues { Clues }
import ./sheet { Sheet }
import ./syrup { adds_up, can_split, odd_nuts, odd_nuts_before }
import ./trial { pour }

pub data Tracing { nuts: List<List<Bool>>, levels: List<List<Int>> }

pub fn Tracing.new(spoonfuls: [Int], nuts: List<List<Bool>>) -> Tracing {
  Tracing { nuts, levels: pour(spoonfuls, nuts) }
}

pub fn Tracing.has_nut(self, cell: Cell) -> Bool { @nuts[cell.row][cell.column] }
pub fn Tracing.arriving(self, cell: Cell) -> Int { @levels[cell.row][cell.column] }
pub fn Tracing.leaving(self, cell: Cell) -> Int { @arriving(cell.below()) }
pub fn Tracing.puddles(self) -> [Int] { @levels[@nuts.size] }

// Whether a cell has a nut that's dry, or that gets an odd amount.
pub fn Tracing.is_snagged(self, cell: Cell) -> Bool {
  @has_nut(cell) and not can_split(@arriving(cell))
}

spec fn Tracing.odd_nuts_above(self, depth: Int) -> Int {
  range_list(0, depth).sum(r => odd_nuts_before(@levels[r], @nuts[r], @nuts[r].size))
}

// Each nut that gets an odd amount holds back one drop.
pub fn Tracing.stuck_drops(self) -> Int {
  claim result == @odd_nuts_above(@nuts.size)

  var stuck = 0
  for row, layer in @nuts { stuck += odd_nuts(@levels[row], layer) }

  stuck
}

// Whatever the player shades, the guess's puddles and its stuck drops total what was poured.
pub proof fn no_drop_goes_missing(spoonfuls: [Int], sheet: Sheet) {
  require spoonfuls.all(drops => drops >= 0)
  require every row in sheet.marks { row.size == spoonfuls.size }
  claim if sheet.nuts() returns nuts
      and Tracing(spoonfuls, nuts) returns tracing
      and tracing.stuck_drops() returns stuck {
    tracing.puddles().sum() + stuck == spoonfuls.sum()
  }

  if sheet.nuts() returns nuts and Tracing(spoonfuls, nuts) returns tracing {
    level_adds_up(tracing, nuts.size)
  }
}

proof fn level_adds_up(tracing: Tracing, depth: Int) {
  require tracing.levels.size == tracing.nuts.size + 1 and 0 <= depth <= tracing.nuts.size
  require every r, layer in tracing.nuts {
    adds_up(tracing.levels[r], layer, tracing.levels[r + 1])
  }

  claim tracing.levels[depth].sum() + tracing.odd_nuts_above(depth) == tracing.levels[0].sum()

  if depth > 0 { level_adds_up(tracing, depth - 1) }
}

pub fn Tracing.report(self, clues: Clues) -> Text {
  comparison = @compare(clues)
  match @stuck_drops() {
    0 => comparison
    1 => "{comparison} 1 drop is stuck on an odd nut."
    stuck => "{comparison} {stuck} drops are stuck on odd nuts."
  }
}

fn Tracing.compare(self, clues: Clues) -> Text {
  var puddles = 0
  for column, drops in @puddles() {
    if drops == clues.puddles[column] { puddles += 1 }
  }

  samples = clues.samples.count(sample => @leaving(sample.cell) == sample.drops)
  tally =
    "{puddles} of {clues.puddles.size} puddles and {samples} of {clues.samples.size} samples match."
  snag = clues.shape.cells().first_where(cell => @is_snagged(cell)) else return tally
  if @arriving(snag) == 0 { return "{tally} No syrup reaches {snag.name()} yet." }
  "{tally} So far {snag.name()} gets {@arriving(snag)}, which won't halve."
}
