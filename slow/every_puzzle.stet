// Looks for a flaw in each of the 39,996 puzzles, and checks that none of them has changed. It
// takes a few minutes, so the gate leaves it out. Run it after a change to the generator, solver or
// hints:
//
//     stet run slow/every_puzzle.stet
import parallel
import ../site/src/audit { Flaw, fingerprint, flaw_in, summary }
import ../site/src/bakery { Order, Portion, bake, last_number }

// Addresses and saved marks rely on these staying as they are.
table pinned(portion: Portion) -> Str {
  :nibble  => "73781c9157dda541"
  :slice   => "0cba2b2ad854a255"
  :platter => "9b7f9eb65a0fd2a0"
  :feast   => "78ad156989da8158"
}

data Report { number: Int, summary: Text, flaw: Flaw? }

fn report_on(order: Order) -> Report {
  puzzle = bake(order)
  Report { number: order.number, summary: summary(puzzle), flaw: flaw_in(puzzle) }
}

fn problems_in(portion: Portion) -> List<Text> {
  reports = parallel.filled_by(last_number, i => report_on(Order { portion, number: i + 1 }))
  var problems = List<Text>()
  for report in reports {
    if report.flaw is some(flaw) { problems.push("No. {report.number} {flaw.words}.") }
  }

  found = fingerprint(reports.map(report => report.summary))
  if found != pinned(portion) {
    problems.push("Some puzzle has changed: the fingerprint is {found}.")
  }

  problems
}

fn main() -> u8 {
  var status: u8 = 0
  for portion in Portion.all {
    problems = problems_in(portion)
    Console.print(
      "{portion.label}: {problems.size.with_noun("problem", "problems")} in {last_number} puzzles"
    )
    for problem in problems { Console.print("  {problem}") }
    if not problems.is_empty() { status = 1 }
  }

  status
}
