# Syrup Through the Layers

A logic puzzle, drawn on a canvas. Spoonfuls of syrup are poured over a slab of baklava. The syrup sinks straight through pastry, but a nut sends half to each side. From the puddles underneath and a few sampled cells, find the nuts.

    stet run --watch    # serves it at http://127.0.0.1:8080
    stet release        # writes the site to site/dist
    stet prove --thorough && stet test --thorough --scripts

It's written in Stet, whose pages are experimental, and has only been tried in Chromium. The tests need Chromium, and Node 22.15 or later.

## How to play

- **Click a cell** to shade a nut. The other tools cross off pastry and pencil in amounts. The keyboard works too, and "How to play" lists the keys.
- **The syrup runs over your guess,** and each puddle and sample is ticked when it matches. Turn that off for a harder game.
- **A hint** follows the syrup backward and asks a question. "Show me" gives the reason and marks the answer. If one of your marks is wrong, the hint is about that first.
- **There are four portions,** from Nibble to Feast, with 9,999 numbered puzzles in each. The browser keeps your marks, and a puzzle's address opens the same puzzle for a friend.

## The rules that it keeps

Proved, for every slab that the code can make:

- Pastry passes on its syrup, and a nut passes half to the cell on each side and none straight down.
- All amounts are whole drops, none is negative, and the puddles total exactly what was poured.
- No nut is beside another, or in the first or last column.
- Syrup reaches every nut, and in an even amount.

Proved about play:

- A nut that you shade is refused if it's in the first or last column or beside another, and your sheet stays as it was. Refusing marks on a sample is only tested.
- An answer is accepted exactly when it keeps the rules above and gives every puddle and sample. The hidden nuts are always accepted.

The proofs are about calls that return, and don't rule out a panic.

Only tested:

- Each puzzle has nuts, has just one answer, and can be solved without guessing. The generator only drops a sample if its solver can do without it, and a separate search checks the first ten puzzles of each portion.
- Hints are true, and lead to the answer from a clean sheet or a scribbled one.
- The page passes your marks to those rules, and its controls, words, Undo and saving work.
- The picture. Tests read back pixels of the nuts, streams, ticks, puddles, hint trails and gold, and a few numerals. The other numerals have only been looked at.

## Where the brief was silent

- The rim goes all the way round. Its top and bottom are the crust and the base, which have no cells, and its sides are the two darker columns.
- A nut spills into the cells beside it in its own layer. A cell's amount is what leaves it downward, so it counts those spills. A sample is always pastry.
- A guess may put a nut where it's dry or gets an odd amount, since a nut above it may still be missing. It's tagged, and an odd drop stays on it, so a guess's figures can total less than was poured. Such a guess never wins.
- Crosses and penciled amounts are notes, and don't count toward finishing.
- Undo's history ends when you change puzzles, reload, or make a mark in another tab.

## The code

It's all in site/src, with tests beside the files that they check.

| Part | Files |
|-|-|
| The proved rules | syrup, slab, sheet, trial |
| Making puzzles | cell, clues, bakery |
| Deduction and hints | knowledge, stretch, deduce, hint, wording, trail |
| The page's state | game, hand, coach, commands, pantry, address |
| The picture | layout, tracing, streams, paint/ |
| The views | app, board, toolbox, menu, help |

It uses Stet's look, icons, dialog, shortcuts and extra/undo. Toasts are left out, since a refusal or a hint has to stay beside the slab while you think about it. Tooltips are left out, since the tools are labeled and the keys are in the help.
