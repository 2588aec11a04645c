# Syrup Through the Layers

This is a logic puzzle that you play in a web page. Spoonfuls of syrup are poured over a slab of baklava. The syrup sinks straight through pastry, but a nut sends half to each side. From the puddles underneath and a few sampled cells, you find the nuts.

## Start it and play

The page is written in Stet, whose pages are experimental, and has only been tried in Chromium. With Node 22.15 or later, run this in the project's folder:

    stet run --watch

1. Open http://127.0.0.1:8080/?portion=nibble&number=1. On a first visit, the page says "0 of 3 nuts shaded".
2. Click the cell in column D, row 1. The syrup parts round your nut, and the page says "3 of 6 puddles and 0 of 2 samples match."
3. Click C2, and then D3. The slab turns gold, and the page says "Soaked through!" and "Finished unaided."
4. Click "Order book". It lists "No. 1: finished unaided".

The other tools cross off pastry and pencil in amounts, and "Hint" helps if you're stuck. The keyboard works too, and "How to play" lists the keys.

That's all that a player needs. The rest gives [what's proved](#whats-proved-and-whats-only-tested), [the rules](#the-rules), [the limits](#limits) and [a map of the code](#the-code).

## What's proved, and what's only tested

The proofs cover how syrup flows, that each puzzle has one answer, that hints are true, and how one game is counted, listed, removed and merged with a copy. Each subject below lists its proved rules apart from the others, and nothing else is proved.

A proof is about the function that applies a rule, for every input. It doesn't rule out a panic or an endless loop, and it follows a count of hints only up to 2^56. These jobs around the proved functions are only tested:

- The buttons and keys pass your marks to those functions, and the page words their answers correctly.
- The page stores the games and loads, finds them again, and writes and reads a copy's file.
- The page counts each hint that it shows, and finds which puzzles are finished.
- The page finds the loads that a game still needs, checks for damage before it merges them, and reuses a stored result.

## The rules

### The slab

These are proved of every slab that the code can make:

- Pastry passes on its syrup. A nut passes half to the cell on each side in its own layer, and none straight down. A cell's amount is what leaves it downward, so it counts those spills.
- All amounts are whole drops, none is negative, and the puddles total exactly what was poured.
- Syrup reaches every nut, and in an even amount.
- No nut is beside another, or in the first or last column.

Those columns, the crust and the base are the rim, so the top and bottom rows can hold nuts. A sample is always pastry.

### Puzzles

These are proved:

- A guess wins exactly when it keeps the slab's rules and gives every puddle and sample. Only the hidden nuts do that, and crosses and penciled amounts play no part.
- The solver, whose steps are the hints, never guesses. Each step is true of every slab that fits the clues.
- In any puzzle that has some unsampled pastry, the solver finds every nut.

These are only tested:

- There are four portions, from Nibble to Feast, with 9,999 puzzles in each. A number always gives the same puzzle, which addresses and saved marks rely on.
- Every puzzle can be baked without a panic, has a nut in every layer, and can be finished by the solver or by hints alone.

### Going to a puzzle

These are proved:

- A typed number is accepted exactly when it's digits alone, with a value from 1 to 9999, ignoring leading zeros and spaces at either end. It's read as that value.
- "Another helping" is the portion's next unfinished puzzle, going on from 9999 to 1. If all are finished, it's just the next.

These are only tested:

- The arrows go from puzzle to puzzle, and Enter in the "Puzzle number" box opens that number in the present portion. The present number changes nothing.
- The box is emptied for each puzzle. Its refusal stays until a good number or a change of puzzle.
- A puzzle's address opens the same puzzle for a friend, and moves their place.
- A link that has a portion or a number, but names no puzzle, opens the puzzle that you were last on, or Nibble no. 1. The page says so until the next mark or change of puzzle.

### Marking

These are proved:

- A sheet refuses a nut exactly when it's in the first or last column or beside another, and then stays as it was. So a guess may have a nut that's dry or odd, since one above it may still be missing.
- Shading, penciling and erasing change just the one cell. Shading keeps its penciled amount, and penciling keeps its shade.
- Each shaded nut that gets an odd amount holds back one drop. A guess's puddles and its stuck drops total exactly what was poured.
- The page never starts over or removes a puzzle until you choose "Clear", and a removal's question names that puzzle.

These are only tested:

- A sample can't be marked.
- The syrup runs over your guess, unless you turn it off for a harder game. A puddle or a sample is ticked when it matches, and a dry or odd nut is tagged. The report under the switch ends by counting any stuck drops.
- "Start over" clears the sheet, and does nothing on a blank one. Neither it nor a removal changes another puzzle, and nothing else wipes a sheet.
- In both of their questions, the focus begins on "Keep", and Escape means "Keep".
- No key marks the slab or takes a hint while you're asked about clearing, while the book is open, or when it's typed in the number box.
- Undo and Redo end when you change puzzles or reload, when another tab or a copy changes your puzzle's marks, or when that puzzle is removed.

### Hints

A hint follows the syrup backward and asks a question, and "Show me" answers it. These are proved:

- If any mark is wrong, the next hint points to a wrong one, and names its kind of mistake. No hint calls a right one wrong. "Show me" takes back just that shade or that amount.
- Any other hint follows from the clues and your marks, and the amounts that it reasons from are right. "Show me" adds no wrong mark, and changes only what the hint found.

These are only tested:

- There's always another hint, its words and figures are right, and "Show me" marks all that it found.
- The question stays above its answer for as long as that shows, even if it finishes the puzzle.
- A hint goes for good when the marks change or its puzzle is removed. Holding its key down takes just one step.

### The count of hints

Each puzzle has its own count. It's unknown if the game was damaged, or saved before hints were counted. These are proved:

- Until the first finish, each hint adds one, unless you ask again with just the marks of the last counted hint. An unknown count stays unknown.
- After any hint before that finish, even a free one, the count isn't 0 and the game has a row in the book.

These are only tested:

- A hint counts when its question appears. "Show me" and the running syrup are free. Hints in every tab add to one count.
- Nothing lowers a count. So a finish is never called unaided if a hint came first, whatever you undo, clear, reload or load.
- The finished slip gives the count, unless it's unknown.

### The order book

A puzzle is finished once it has ever soaked. Until then, it's begun if it has a mark, or has had a counted hint and isn't removed. These are proved:

- A game has a row exactly when it's begun or finished.
- A portion lists each of its rows once, begun and then finished, in order of number.

These are only tested:

- A row opens its puzzle. The present puzzle's row is bold, and an unaided finish has a star.
- A puzzle with no marks and an unknown count is begun once it has had a hint since, and its row says "0 nuts shaded".
- The arrows, Home and End go from row to row, and Page Up and Page Down from portion to portion. Tab stops at each bin too.
- The book fits a window 390 pixels wide, and opens within a second with 2,000 games.

### Removing a puzzle

Only a begun row has a bin, which removes its puzzle. These are proved:

- Removing an unfinished game leaves it a blank sheet and no row. It keeps its count, known or not, and the marks of its last counted hint, which is still free.
- A finished game stays as it is.

These are only tested:

- A removal holds in every tab, and you stay on your puzzle. If another tab finishes the puzzle while you're being asked, "Clear" leaves it alone.
- The row is back when you mark the puzzle or take a hint there. If it has had hints, the row then stays even if you undo the mark.
- Whichever you answer, the book stays open with the focus in it. After a removal, the focus goes to the portion's next bin, or else its last, or else its heading.

### Copies

"Save a copy" in the book downloads all your games, and "Load a copy" merges them into another browser's. These are proved of each game:

- Your sheet stays if it has any mark, and otherwise it takes the copy's. A finish on either side is kept. The count is the larger of the two, or unknown if either is.
- Even if a sheet is damaged, a load changes no mark that you could see, and loading twice is the same as once.
- Afterward, a game is begun only if it was begun here or in the copy. It has a row if either side has marks on an undamaged sheet.

It's also proved that a load never calls the function that stores your moves. These are only tested:

- You stay on your puzzle.
- A file that's cut short or isn't a copy changes nothing. A sheet in a copy that doesn't fit its puzzle is treated as a damaged saved one.
- A copy carries the marks of the last counted hint. Asking again with those is free in the other browser too, unless that has a last hint of its own.
- A row that has only hints stays through a load, apart from one case under "Limits".
- A puzzle that was removed in the copy brings its count but no row, and keeps any row that it has here.
- A puzzle that you've removed gets its row back only if the copy has marks for it, has a finish, or has begun it with more hints than you've had.
- The book says "Loading the copy…" while it works, and bakes only the puzzles that you've played and whose sheets differ.
- A load is stored whole or not at all. Only once it's stored do its games show, and the book says "The copy is loaded." Otherwise it says "The copy couldn't be saved on this device.", at its next opening if you've closed it.
- Only the games that a copy changes are stored, and they stay on the device.
- Play is never held up for a load. If a move and a load overlap, even in two tabs, the outcome is as if one had followed the other. A move comes before any load that its tab hadn't yet heard of.
- A load waits to show until a counted hint's question has had three quarters of a second, or you've made a move.

### Saved games

The browser keeps each puzzle's marks. It's proved that a saved sheet is judged fit exactly when it's the puzzle's size and has no mark on a sample.

Two things are checked as the page runs. No unfit sheet is saved, and a saved sheet is ignored if it has a nut on the rim or beside another. These are only tested:

- A damaged sheet shows blank, and the next mark or counted hint replaces it. Its game keeps any finish.
- Only baking a puzzle shows a mark on a sample, and that takes up to 60 ms. So the book opens first, and then corrects such rows in the background, from the top.

### Unread visits

If the browser won't read the games, the page says "Your saved games couldn't be read", and that makes it an *unread visit*. It's proved that when such a visit's hints are added to an unfinished game's known count, they're added in full, and are then no longer owed. These are only tested:

- You can still play, but those marks last only until a reload, and such a finish is just "Finished." A game that the browser wouldn't read is never saved over.
- Each hint is noted, and added to the puzzle's count as soon as any tab can read that.
- Until a reload, the page won't save a copy, load one or remove a puzzle, and the book keeps the warning, even if the games are read after all.

### The picture

These are proved:

- The numeral for a spoon, a puddle, a sample, a penciled cell or a soaked one is the amount that the drawing code was given for it.
- A red figure is your guess's amount at a puddle or a sample that it doesn't match.

These are only tested:

- The drawing code is given the right amounts, and puts each figure in the right place.
- In a window 390 pixels wide, every figure, letter and tag on the board is in a font of at least 10 CSS pixels. None covers another or is cut off, and the page doesn't scroll sideways. The word "gets" goes where it doesn't fit.
- In a high-contrast theme, light or dark, every figure and letter that's drawn straight on the page's background has a contrast of at least 4.5 to 1. The picture keeps a dark backing there, so its red figures stay red.
- The warning of a failed save has that contrast too, whichever dialog is open.
- The picture comes back if the browser wipes its canvases.

## Limits

- The Nibbles have only 26 layouts of nuts, and nine are exact repeats. They stay so, since every number keeps its puzzle.
- Lettering grows wherever the board is drawn small, but only until a cell has no more room. So a Feast's falls below 10 pixels in a window that's less than about 360 wide.
- A second tap half a second after the first is a real tap, whatever is under it by then, be that "Hint" or "Clear".
- A saved game that can't be read at all, as when it has a nut on the rim, loses its finish. It falls back on any marks and finish that loaded copies brought it.
- If the browser will store nothing at all, a hint is still given, and counted until a reload. After that nothing records it, so a later finish could be called unaided.
- Marks that an unread visit couldn't save stay in that tab until its reload, even if another tab removes the puzzle.
- A row whose only hints came in an unread visit may go when a copy makes its count unknown.
- Two loads take turns only if the page is served over HTTPS or from localhost. Otherwise, if two tabs load different marks for one blank sheet at the same time, each may show its own until a reload keeps one. No finish or count is lost by that.
- A tab that's still open from a version before loads were stored apart doesn't see new loads until it's reloaded.

## The code

The page is all in site/src.

| Part | Files |
|-|-|
| The slab and the sheet | syrup, slab, sheet, trial |
| Making puzzles | cell, clues, sampling, bakery, and oven for those that aren't open |
| Checking puzzles, for tests and the slow run | audit |
| Deduction and hints | knowledge, stretch, deduce, hint, wording, trail |
| The rules for a saved game | saved_game, counting, merging, book |
| The open puzzle | game, hand, coach, commands, address, numbering |
| What the browser keeps | pantry, loads, habits, order_key |
| Loading a copy, and its file | loading, parcel |
| The picture | layout, tracing, streams, paint/ |
| The views | app, board, toolbox, menu, help, order_book, copy_buttons |

To see how a game is read, start at pantry.stet. To follow a load, start at loading.stet.

It uses Stet's look, icons, dialog, shortcuts, list_keys, uploads' file button and extra/undo. extra/data_table is left out, since the book's rows are sentences in a fixed order, with no columns. Toasts are left out, since a refusal or a hint has to stay beside the slab while you think about it. Tooltips are left out, since the tools are labeled and the keys are in the help.

### The tests

The tests need Chromium and Python 3.10 or later as well. The first line here is the gate, which every change has to pass.

    stet prove --thorough && stet test --thorough --scripts
    stet run slow/every_puzzle.stet    # about seven minutes on four cores
    stet release                       # writes the site to site/dist

- Most tests lie beside the files that they check. removing, full_disk and overlapping_load each follow one subject through the page, and fixtures, playing and copying hold the shared helpers.
- The gate pins the first hundred puzzles and the last of each portion. It looks for flaws in 40 of each, where a separate search counts the answers, and follows the hints from a scribbled sheet in eight. The slow run pins all 39,996 and looks for flaws in each, so run it after any change to the generator, the solver or the hints.
- Tests read back pixels of the nuts, samples, streams, ticks and gold in every portion, and of the puddles, hint trails, red figures and a few numerals in a Nibble.
- The scripts in test/ drive the built page in Chromium, with the helpers in test/support. They refuse reads and writes, wipe canvases, race loads against moves and each other, and time a book of 2,000 games. They also measure contrast, and the lettering in the fonts of the machine that runs them.
