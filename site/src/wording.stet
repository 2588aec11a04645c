// Puts a hint into words: first a question to think about, and then its answer.
import ./cell { Cell, Shape, column_name }
import ./deduce { Step }
import ./hint { Hint, Mistake }
import ./stretch { Stretch }

pub fn question(hint: Hint, shape: Shape) -> Text {
  match hint {
    :mend(cell, _) => "Follow column {column_name(cell.column)} up from its puddle. One of your marks there is wrong."
    :deduce(step) => step_question(step, shape)
  }
}

pub fn answer(hint: Hint) -> Text {
  match hint {
    :mend(cell, :stray_nut) => "There's no nut at {cell.name()}."
    :mend(cell, :crossed_nut) => "{cell.name()} shouldn't have been crossed off."
    :mend(cell, :wrong_amount) => "The amount that was penciled in {cell.name()} is wrong."
    :deduce(step) => step_answer(step)
  }
}

fn step_question(step: Step, shape: Shape) -> Text {
  match step.reason {
    :drips => "Each puddle dripped from the cell just above it. Which of those can't be nuts?"
    :gained(stretch, _) =>
      "{account(stretch, shape)} Where did the extra {stretch.surplus()} come from?"
    :lost(stretch, _) => "{account(stretch, shape)} Where did the rest go?"
    :balanced(stretch) => "{account(stretch, shape)} Did any more spill in from the side?"
    :floods(stretch, source, _) => "{account(stretch, shape)} What if {source.name()} were a nut?"
    :rises(from, amount, _) =>
      "{from.name()} has {drops(amount)}. How much of that came from above?"
    :sinks(into, amount, _) =>
      "{into.name()} gets {drops(amount)} from above. How much soaks through it?"
    :crowded(nut) => "Look around the nut at {nut.name()}. Which cells can't be nuts?"
    :unsplittable(cell, amount) =>
      "{cell.name()} gets {drops(amount)} from above. Could it be a nut?"
  }
}

fn step_answer(step: Step) -> Text {
  because = match step.reason {
    :drips => "Nothing drips through a nut"
    :gained(stretch, source) => "Only a nut alongside could spill that {stretch.surplus()} in, and {source.name()} is the one place left for it"
    :lost(_, drain) =>
      "Only a nut takes syrup out of a column, and {drain.name()} is the one place left for it"
    :balanced(_) => "That stretch is all pastry, and every drop in it is accounted for"
    :floods(stretch, _, arriving) =>
      "It would spill in half of {arriving}, but there's only room for {drops(stretch.surplus())}"
    :rises(from, _, joining) | :sinks(from, _, joining) =>
      "{from.name()} gets {drops(joining)} from the sides"
    :crowded(_) =>
      "Nuts never touch side by side, and no syrup could reach one that's right under another"
    :unsplittable(_, 0) => "Syrup reaches every nut"
    :unsplittable(_, amount) => "A nut can't halve {amount} into whole drops"
  }

  "{because}. So {conclusion(step)}."
}

// Reads a stretch from the bottom up.
fn account(stretch: Stretch, shape: Shape) -> Text {
  column = column_name(stretch.top.column)
  bottom = if stretch.bottom.row == shape.rows - 1 {
    "Puddle {column}"
  } else {
    stretch.bottom.name()
  }

  top = if stretch.top.row == 0 { "spoon {column}" } else { stretch.top.above().name() }
  joined = if stretch.joining == 0 {
    ""
  } else {
    ", and the spills known so far add {stretch.joining}"
  }

  "{bottom} has {drops(stretch.leaving)}. Back up the column, {top} has {stretch.entering}{joined}."
}

fn conclusion(step: Step) -> Text {
  pastry = step.findings.filter(finding => finding.fact == :pastry)
  if pastry.size > 1 {
    return "{joined_by_and(pastry.map(finding => finding.cell.name()))} are pastry"
  }

  joined_by_and(step.findings.map(finding => match finding.fact {
    :nut => "{finding.cell.name()} is a nut"
    :pastry => "{finding.cell.name()} is pastry"
    :holds(amount) => "{finding.cell.name()} passes down {drops(amount)}"
  }))
}

fn drops(amount: Int) -> Text {
  if amount == 0 { "no syrup" } else { amount.with_noun("drop", "drops") }
}

fn joined_by_and(parts: [Text]) -> Text {
  if parts.size < 2 { return parts.join("") }
  "{parts[..parts.size - 1].join(", ")} and {parts[parts.size - 1]}"
}
