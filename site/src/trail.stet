// The part of the picture that a hint is about.
import ./cell { Cell, Shape }
import ./deduce { Step }
import ./hint { Hint }
import ./stretch { Stretch }

// Cells to pass through, against the flow of the syrup. The row above the slab stands for the
// spoons, and the row below it for the puddles.
pub data Trail { stops: List<Cell> }

// Until the hint is answered, its trails stop short of giving the answer away.
pub fn trails(hint: Hint, shape: Shape, is_answered: Bool) -> List<Trail> {
  match hint {
    :mend(cell, _) => [
      climb(Cell { ..cell, row: shape.rows }, if is_answered { cell.row } else { -1 }),
    ]
    :deduce(step) => step_trails(step, shape, is_answered)
  }
}

// The cells that a hint marks when it's answered.
pub fn targets(hint: Hint) -> List<Cell> {
  match hint {
    :mend(cell, _) => [cell]
    :deduce(step) => step.findings.map(finding => finding.cell)
  }
}

fn step_trails(step: Step, shape: Shape, is_answered: Bool) -> List<Trail> {
  match step.reason {
    :drips => step.findings.map(finding => climb(finding.cell.below(), finding.cell.row))
    :gained(stretch, source) if is_answered => {
      start = along(stretch, shape).stops[0]
      [Trail { stops: [start, Cell { ..start, row: source.row }, source, source.above()] }]
    }
    :gained(stretch, _) | :lost(stretch, _) | :balanced(stretch) | :floods(stretch, _, _) => [
      along(stretch, shape),
    ]
    :rises(cell, _, _) | :sinks(cell, _, _) | :unsplittable(cell, _) | :crowded(cell) => [
      climb(cell, cell.row - 1),
    ]
  }
}

fn along(stretch: Stretch, shape: Shape) -> Trail {
  start = if stretch.bottom.row == shape.rows - 1 { stretch.bottom.below() } else { stretch.bottom }
  climb(start, stretch.top.row - 1)
}

fn climb(from: Cell, row: Int) -> Trail { Trail { stops: [from, Cell { ..from, row }] } }
