# Syrup Through the Layers

A logic puzzle, drawn on a canvas. Spoonfuls of syrup are poured over a slab of baklava. The syrup sinks straight through pastry, but a nut sends half to each side. From the puddles underneath and a few sampled cells, find the nuts.

    stet run --watch    # serves it at http://127.0.0.1:8080
    stet release        # writes the site to site/dist
    stet prove --thorough && stet test --thorough --scripts

It's written in Stet, whose pages are experimental, and has only been tried in Chromium. The tests need Chromium, Node 22.15 or later, and Python 3.10 or later.

## How to play

- **Click a cell** to shade a nut. The other tools cross off pastry and pencil in amounts. The keyboard works too, and "How to play" lists the keys.
- **The syrup runs over your guess,** and each puddle and sample is ticked when it matches. The report under its switch counts any drops that are stuck on odd nuts. Turn it off for a harder game.
- **A hint** follows the syrup backward and asks a question. "Show me" gives the reason below the question, and marks the answer. If one of your marks is wrong, the hint is about that first.
- **There are four portions,** from Nibble to Feast, with 9,999 numbered puzzles in each. The arrows and the "Puzzle number" box go from one to another. The browser keeps your marks, and a puzzle's address opens the same puzzle for a friend.
- **Each puzzle counts your hints,** up to its first finish. A hint counts when its question appears. "Show me" and the running syrup are free, and so is asking again with just the marks that you had at the last counted hint. Nothing lowers the count. The finished slip gives it, unless it's unknown, as it is for good if the game was damaged or saved before hints were counted.
- **The order book** lists each portion's begun puzzles and then its finished ones, and a row opens its puzzle. A puzzle is finished once it has ever soaked, and until then it's begun if it has a mark or a counted hint, unless you've removed it since. "Another helping" opens the next number that isn't finished.
- **The bin beside a begun row** takes that puzzle off the book and clears its marks, once you've chosen "Clear". It's back when you mark it or take a hint there. The hints that it has had still count.
- **"Save a copy"** in the book downloads all your games, and **"Load a copy"** merges them into another browser's. A sheet with any mark stays as it is, and a blank one gets the copy's marks. A puzzle is finished if it's finished in either. Its count is the larger of the two, or unknown if either is.

## The rules that it keeps

Proved, for every slab that the code can make:

- Pastry passes on its syrup, and a nut passes half to the cell on each side and none straight down.
- All amounts are whole drops, none is negative, and the puddles total exactly what was poured.
- No nut is beside another, or in the first or last column.
- Syrup reaches every nut, and in an even amount.

Proved about every puzzle:

- It has just one answer. A sheet wins exactly when its shaded cells are the hidden nuts.
- The solver, whose steps are the hints, never guesses. Each step is true of every slab that fits the clues.
- The solver finds every nut. The proof leaves out any puzzle whose pastry is all sampled, but the run over every puzzle, below, covers them all.

Proved about play:

- An answer is accepted exactly when it keeps the rules above and gives every puddle and sample.
- A nut that you shade is refused exactly when it's in the first or last column or beside another, and your sheet then stays as it was. Refusing marks on a sample is only tested.
- Shading, penciling and erasing change just the one cell. Shading keeps its penciled amount, and penciling keeps its shade.
- Whatever you shade, the guess's puddles and its stuck drops total exactly what was poured, and there's one stuck drop for each nut that gets an odd amount. That the report gives this count is only tested.
- A typed number is accepted exactly when it's digits alone, with a value from 1 to 9999, once spaces are trimmed from its ends. It's read as that value. That the box then opens the puzzle is only tested.
- Starting over and removing a puzzle both wait until you choose "Clear", and a removal's question names that puzzle. That they then clear it, that they change no other puzzle, and that nothing else wipes a sheet, are only tested.
- A saved sheet is judged fit to load exactly when it's the puzzle's size and has no mark on a sample. Saving and loading it are only tested.
- If any mark is wrong, the next hint points to a wrong one, and names its kind of mistake. No hint calls a right one wrong. "Show me" takes back just that shade or that amount.
- Any other hint follows from the clues and your marks, and the amounts that it reasons from are right. "Show me" adds no wrong mark, and changes only what the hint found. That it marks all that was found is only tested, as are the hint's words, and that there's always another hint.

Proved about the picture:

- The numeral for a spoon, a puddle, a sample, a penciled cell or a soaked one is the amount that the drawing code was given for it.
- A red figure is your guess's amount at a puddle or a sample that it doesn't match.

That the drawing code is given the right amounts, and that each figure shows up in the right place, are only tested, for a few.

Proved about the count, the book, removals and copies, for one puzzle's game at a time:

- Until the first finish, each hint adds one to the count, unless you ask again with the marks of the last counted hint. An unknown count stays unknown. After any hint before that finish, the count isn't 0 and the game has a row. That the page counts each hint that it shows, and that nothing else lowers the count, are only tested.
- A game has a row exactly when it's finished, or has a mark, or has a counted hint and isn't removed. A portion lists each of its rows once, begun and then finished, in order of number. Finding the games, and the rows' words and totals, are only tested.
- Removing an unfinished game leaves it a blank sheet, no row and the same count. A finished one stays as it is. That its hints give it a row again once you've marked it, even if you undo the mark, is only tested.
- "Another helping" is the portion's next unfinished puzzle, or just the next if all are finished. Finding which are finished is only tested.
- Loading a copy keeps your sheet if it has any mark, and otherwise takes the copy's. It keeps a finish from either side, and the larger count, which is unknown if either is. Even if a sheet is damaged, it changes no mark that you could see, and loading it again changes nothing.
- After a load, a game is begun only if it was begun here or in the copy. It has a row if either side has marks on an undamaged sheet. A row with only hints should stay too, but that isn't proved, and "Limits" below has a case where it goes. Whether a copy's hints bring back a removed row is only tested.
- An unread visit's hints are added in full to an unfinished game's known count, and are then no longer owed. That the page notes each one, and adds them once the games are read, is only tested.

Storing the games and the loads, finding the loads that a game still needs, reusing a load's stored result, writing and reading a copy's file, and play in an unread visit, are only tested.

The proofs don't rule out a panic or an endless loop. Apart from the wait for "Clear", they don't cover the page's buttons and keys, or the words that it shows.

Only tested:

- A number always gives the same puzzle, which addresses and saved marks rely on. The gate pins the first hundred and the last of each portion.
- A puzzle has a nut in every layer, can be baked without a panic, and can be finished by hints alone. The gate tries 40 of each portion, where a separate search also counts the answers, and follows the hints from a scribbled sheet in eight.
- The words of every kind of hint, with their figures.
- The page passes your marks to those rules, and its controls, words, notices, Undo and saving work, in one tab or several.
- No key marks the slab or takes a hint while you're asked about clearing it.
- A game that the browser wouldn't read is never saved over, and the picture comes back if the browser wipes its canvases. The scripts in test/ cause both faults in Chromium.
- An unread visit saves no copy, loads none and removes nothing. A script in test/ has the browser refuse as the page opens or later, and then relent.
- A move and a load that overlap give the same games as one of their two orders. A script in test/ tries 48 mixes of an earlier game, a move and a copied game. Others race a real load of 2,000 games, load in two tabs at once, and close a tab in the middle of its load.
- A copy that's called loaded is there after a reload, and one that couldn't be saved isn't, even if the disk refuses it only at the last moment.
- The book's keys and focus, its fit at 390 pixels, and that a copy that's cut short anywhere is refused. A script in test/ saves and loads 2,000 games, times the book's opening, and removes one.
- The picture. Tests read back pixels of the nuts, samples, streams, ticks and gold in every portion, and of the puddles, hint trails, red figures and a few numerals in a Nibble.
- The lettering at 390 pixels. A script in test/ measures every text that's painted, on a crowded sheet and a soaked one of each portion, in the fonts of the machine that runs it.
- Contrast. Scripts in test/ measure it in screenshots, for Chromium's two high-contrast themes, and for the warning of a failed save over each dialog.

Checked at run time: a saved sheet is ignored as it's read if it has a nut on the rim or beside another, and no sheet is saved that's the wrong size or has a mark on a sample.

**The run over every puzzle** makes the first two of those tests on all 39,996, from clean sheets, and checks that the solver finishes each. It takes about seven minutes on four cores, so the gate leaves it out. Run it after any change to the generator, the solver or the hints:

    stet run slow/every_puzzle.stet

## Where the brief was silent

The owner has settled these:

- The rim is the crust, the base, and the first and last columns. So the top and bottom rows of cells can hold nuts.
- Every number keeps its puzzle. So the Nibbles stay as they are, though they have only 26 layouts of nuts, and nine are exact repeats.
- Each shaded nut that gets an odd amount holds back one drop. The report ends by counting those, so a guess's puddles and its stuck drops total exactly what was poured.
- "Start over" asks before it clears any mark, and only "Clear" clears them. The focus begins on "Keep", Escape means "Keep", and no key marks the slab or takes a hint meanwhile. On a blank sheet it does nothing.
- A friend's link moves your place. One that has a portion or a number, but names no puzzle, opens the puzzle that you were last on, or Nibble no. 1. It says so until the next mark or change of puzzle.
- Enter in the "Puzzle number" box opens that number in the present portion. It takes digits alone, from 1 to 9999, ignoring leading zeros and spaces at either end. The present number changes nothing, and keys typed in the box never mark the slab or take a hint.
- A damaged saved sheet shows blank, and the next mark replaces it.
- A hint's question stays above its answer for as long as that shows, even if it finishes the puzzle.
- In a window 390 pixels wide, every figure, letter and tag on the board is in a font of at least 10 CSS pixels. None covers another or is cut off, and the page doesn't scroll sideways. The word "gets" goes where it doesn't fit.
- The warning of a failed save has a contrast of at least 4.5 to 1, whichever dialog is open.
- In a high-contrast theme, light or dark, every figure and letter that's drawn straight on the page's background has a contrast of at least 4.5 to 1. The picture keeps a dark backing there, so its red figures stay red.
- A finish is never called unaided if a hint came first, whatever you undo, clear, reload or load. Hints in every tab add to one count.
- Loading a copy never takes away or changes a mark, loses a finish or lowers a count, and loading it twice is the same as once. You stay on your puzzle, whose Undo ends only if its marks change.
- If you play in one tab while another loads a copy, the outcome is as if your move and the load had come one after the other. Play is never held up for a load.
- The book says "The copy is loaded." only once it's stored, and otherwise "The copy couldn't be saved on this device."
- A file that's cut short or isn't a copy changes nothing. A sheet in a copy that doesn't fit its puzzle is treated as a damaged saved one.
- No key marks the slab or takes a hint while the book is open. It fits a window 390 pixels wide, and opens within a second with 2,000 games.
- An *unread visit* is one in which the page has said "Your saved games couldn't be read". Until it's reloaded, it won't save a copy, load one or remove a puzzle, and its book keeps the warning, even if the games are read after all.
- "Another helping" goes on from 9999 to 1, and opens the next number if all are finished.
- If the browser will store nothing at all, a hint is still given, and counted until the page is reloaded. After that nothing records it, so a later finish could be called unaided. It's remembered if the browser refuses only the saved games.
- A puzzle with no marks and an unknown count is begun once it has had a hint since, and its row says "0 nuts shaded".
- Only a begun puzzle can be removed from the book. Nothing is removed until you choose "Clear", and no other puzzle changes. The focus begins on "Keep", Escape means "Keep", and either way the book stays open with the focus in it.
- A removal holds in every tab. You stay on your puzzle, and if that's the one removed, its hint is put away and its Undo and Redo end.
- A copy that's saved after a removal gives that puzzle no row in another browser. Loading one that has marks for it brings them in, and the row returns.

These were chosen in building it:

- A nut spills into the cells beside it in its own layer. A cell's amount is what leaves it downward, so it counts those spills. A sample is always pastry.
- A guess may put a nut where it's dry or gets an odd amount, since a nut above it may still be missing. It's tagged.
- Crosses and penciled amounts are notes, and don't count toward finishing.
- Undo's history ends when you change puzzles, reload, or change the same puzzle in another tab.
- A hint goes for good when the marks change. Holding its key down takes just one step.
- The number box is emptied for each puzzle. Its refusal stays until a good number or a change of puzzle.
- Lettering grows wherever the board is drawn small, until a cell has no more room. So a Feast's falls below 10 pixels in a window that's less than about 360 wide.
- If the browser won't read the saved games, the page says so. You can still play, but those marks last only until a reload. Such a finish is just "Finished.", and its hints are added to the puzzle's count as soon as any tab can read that.
- A damaged game keeps its finish, unless it can't be read at all (see "Limits"). A counted hint replaces its sheet, as a mark does.
- Only baking a puzzle shows whether a saved sheet has a mark on a sample, and that takes up to 60 ms. So the book opens first, and then corrects such a row as it checks them in the background, from the top. Loading a copy bakes only the puzzles that you've played and whose sheets differ, and says "Loading the copy…" meanwhile.
- A load is stored whole or not at all, and its games show only once it's stored. If it fails after you've closed the book, the book says so when it's next opened.
- A load is stored apart from your own moves, and the two are merged as they're read. So a move comes before any load that its tab hadn't yet heard of. A load waits to show until a counted hint's question has had three quarters of a second. Only the games that a copy changes are stored, and they stay on the device.
- A copy carries the marks of the last counted hint, so asking again with those is free there too, unless that browser has a last hint of its own.
- A removed puzzle keeps its count, known or not, and a copy carries that, since nothing lowers a count. Its last counted hint is still free, and even that brings the row back.
- A copy with no marks for a removed puzzle brings its row back only if it has a finish, or is begun with more hints than you've had here. A puzzle that was removed in the copy keeps any row that it has here.
- If another tab finishes a puzzle while you're asked about removing it, "Clear" leaves it alone.
- After a removal, the focus goes to the portion's next bin, or else its last, or else its heading.
- In the book, the arrows, Home and End go from row to row, and Page Up and Page Down from portion to portion. Tab stops at each bin too. The present puzzle's row is bold, and an unaided finish has a star.

## Limits

The owner has accepted these:

- Marks that an unread visit couldn't save stay in that tab until its reload, even if another tab removes the puzzle.
- A row whose only hints came in an unread visit may go when a copy makes its count unknown.
- A saved game that can't be read at all, as when it has a nut on the rim, loses its finish. It falls back on any marks and finish that loaded copies brought it.
- A second tap half a second after the first is a real tap, whatever is under it by then, be that "Hint" or "Clear".

There's no gap in which a move and a load can overwrite each other. But a browser only lets two loads take turns if the page is served over HTTPS, or from localhost. Otherwise, if two tabs load different marks for one blank sheet at the same time, each may show its own until a reload keeps one. No finish or count is lost by that.

A tab that's still open from a version before loads were stored apart doesn't see new loads until it's reloaded.

## The code

The page is all in site/src, with tests beside the files that they check.

| Part | Files |
|-|-|
| The rules | syrup, slab, sheet, trial |
| Making puzzles | cell, clues, sampling, bakery |
| Checking puzzles, for tests and the slow run | audit |
| Deduction and hints | knowledge, stretch, deduce, hint, wording, trail |
| The page's state | game, hand, coach, commands, pantry, address, numbering |
| The order book and its copies | book, parcel, loads, oven |
| The picture | layout, tracing, streams, paint/ |
| The views | app, board, toolbox, menu, help, order_book, copies |

It uses Stet's look, icons, dialog, shortcuts, list_keys, uploads' file button and extra/undo. extra/data_table is left out, since the book's rows are sentences in a fixed order, with no columns. Toasts are left out, since a refusal or a hint has to stay beside the slab while you think about it. Tooltips are left out, since the tools are labeled and the keys are in the help.
