// Ways to check a puzzle from outside the generator. They're for tests, and the page doesn't use
// them.
import fnv
import ./bakery { Puzzle }

// All of a puzzle in a line: its spoonfuls, nuts, samples and puddles.
pub fn summary(puzzle: Puzzle) -> Text {
  clues = puzzle.clues
  parts: List<List<Text>> = [
    clues.spoonfuls.map(drops => "{drops}"),
    puzzle.slab.nut_cells().map(cell => cell.name()),
    clues.samples.map(sample => "{sample.cell.name()}={sample.drops}").sorted(),
    clues.puddles.map(drops => "{drops}"),
  ]

  parts.map(part => part.join(" ")).join(" | ")
}

// A short word that changes if any of these summaries does.
pub fn fingerprint(summaries: [Text]) -> Text { fnv.hash_64(summaries.join("\n").bytes).hex(16) }
