# Reviews

Each bug and question below has since been fixed, or accepted under "Limits" in README.md.

## 2027-01-08, second review, at ab154e5

One bug, which needs two tabs but no fault of the browser. The five in the review below are still open, since no code has changed.

### What I tried

In the released page, in Chromium, where the first review didn't look:

- Marks and hints in one tab while another loads a copy of 100 to 10,000 games.
- Games from two earlier versions of the page, with those versions' tabs still open. Also a crashed tab, site data cleared in the middle of a game, and the book while offline.
- Enter and Space held on buttons, and double clicks and taps on the book's rows.
- Windows from 320 by 200 pixels up, a high-contrast theme, and the lettering of 70 random crowded sheets at 390 pixels.
- Memory and frame rate, after 600 changes of puzzle and after 60 openings of a book of 2,000 games.

slow/every_puzzle.stet finds no problem in any of the 39,996 puzzles.

### The bug

1. **Playing in one tab while another loads a copy can lose a mark, a finish or a count, with no warning.**
   - Input: in a fresh browser, open Nibble no. 1 in one tab, and the book in a second. In the second, load a copy that has Nibble no. 1 as below, and 2,000 other games. In the first, act after the delay below, counted from choosing the file. Let both tabs save, and reload.
   - Right: the same as if the two had happened one after the other, in either order. README.md says that "Loading a copy never takes away or changes a mark, loses a finish or lowers a count", and that "A finish is never called unaided if a hint came first, whatever you undo, clear, reload or load."
   - Seen: the second tab says "The copy is loaded." each time, and then:

     | The copy's no. 1 | In the first tab | Right | Seen |
     |-|-|-|-|
     | blank, 4 hints | shade D1 at 0.2 s | D1 stays | D1 shows, and then the sheet is blank |
     | blank, 4 hints | shade D1 at 0.65 s, and finish later | "Finished with 4 hints." | "Finished unaided." |
     | finished, 4 hints | shade B1 at 0.8 s | "No. 1: finished with 4 hints" | "No. 1: 1 nut shaded" |
     | finished unaided | press "Hint" at 0.2 s, which shows a question | "No. 1: finished with 1 hint" | "No. 1: finished unaided" |

   - The delays depend on the machine. Here the risk lasts about 0.1 s with 100 games, 1 s with 2,000 and 4 s with 10,000, and it's to puzzles that the copy changes.
   - A player needn't be quick, since a slow load can end while they're playing elsewhere. Cross off K1 in Feasts no. 2 to 201. Load a copy of 2,000 games that has other marks for those, and a blank Feast no. 1 with 2 hints. While it says "Loading the copy…", switch tabs, and cross off a cell of Feast no. 1 each second. One cross was lost in two runs of four.

### For the owner to decide

- At 390 by 800 pixels, with Nibbles no. 2 to 21 begun, the row for no. 8 lies over "Hint". A second tap on it after 0.3 s is ignored, but one after 0.5 s takes a hint, so that puzzle can never be finished unaided. On the row for no. 4 it shades C3. Should the page ignore taps for longer once a row is chosen?
- In a light high-contrast theme (`forced-colors: active`), the wall turns white but the canvas keeps its colors. The row numbers, which hints refer to, and the "gets 4" figures then have a contrast of about 1.6 to 1. Should they have a backing of their own?

## 2027-01-08, at 18b5fc0

Five bugs, and each needs a fault of the browser's storage. I found none while storage works.

### What I tried

In the built page, in Chromium, with nothing wrong:

- 1,680 random steps in two tabs, against a separate model: marks, hints, Undo, Redo, starting over, reloads, removals, and copies from this and other browsers.
- Random shading in 20 puzzles against a separate pour, and then hints to the finish.
- Real keys under every dialog and in the number box, double taps on the bins, odd numbers and links, a frozen tab, and Back to a cached page.
- Copies that were empty, doubled, nested, reformatted or binary, or had odd counts. One with all 39,996 games loads in 12 s, and the book then opens in 7 s.

Outside the page, hints finished 48,000 partly filled sheets, right and wrong, in 8,000 puzzles.

### Bugs, worst first

An *unread visit* is one in which `indexedDB.open` throws, as in test/refused_read.py. It *recovers* when that stops and another tab saves a game.

1. **A copy that's saved after a recovery leaves out saved marks and counts.**
   - Input: finish Nibble no. 1 unaided, and shade B1 and D1 in no. 2. In an unread visit, shade B1 in no. 1 and C2 in no. 2. Recover, and save a copy. Reload, and load the copy.
   - Right: no. 1 is still "finished unaided", and the copy has no. 2's B1 and D1, or else it's refused. README.md says that a copy has "all your games", and that an unread visit's marks last only until a reload.
   - Seen: the copy has only C2 for no. 2, which is all that another browser gets, and an unknown count for both. The reload shows "No. 1: finished unaided", but loading this browser's own copy turns that into "No. 1: finished", for good.
2. **With the book open, the warning of a failed save can hardly be read.**
   - Input: make `IDBObjectStore.prototype.put` throw `QuotaExceededError`, as for a full disk. Open the book, and load a copy.
   - Right: a warning that can be read, as it can with the book closed, since none of those games has been stored.
   - Seen: the book says "The copy is loaded." and lists the rows. "Your changes couldn't be saved on this device." is at the foot of the window in pale green on cream, #b5d3cd on #fff6e0, a contrast of 1.5 to 1.
3. **Hints in an unread visit are forgotten if the count came from a copy.**
   - Input: take 3 hints in Nibble no. 1, save a copy, and load it in a fresh browser. There, in an unread visit, press "Hint", "Show me" and "Next hint". Reload, and finish.
   - Right: "Finished with 5 hints.", as it is with no copy. README.md says that a hint is "remembered if the browser refuses only the saved games".
   - Seen: "Finished with 3 hints."
4. **A removal doesn't reach a tab that has recovered.**
   - Input: shade B1 and D1 in Nibble no. 2. In an unread visit, shade C2 there. Stop refusing, and remove no. 2 in a second tab.
   - Right: the first tab has a blank sheet and no row, since "a removal holds in every tab".
   - Seen: C2 is still shaded, and its book still has "No. 2: 1 nut shaded".
5. **Loading a copy can take away a begun row.**
   - Input: in a fresh browser's unread visit, take a hint in Nibble no. 1, and reload. The book has "No. 1: 0 nuts shaded, 1 hint". Load a copy whose no. 1 is blank and unfinished with no count, as a damaged or older game is.
   - Right: "No. 1: 0 nuts shaded", since a puzzle is begun once it has a counted hint, unless you've removed it. README.md also called it proved that a merge never removes a begun game.
   - Seen: the row goes.

### For the owner to decide

- A finished game that can't be read at all, as with a nut on the rim, loses its finish and its row without a word. README.md says so. The same game in a copy keeps its finish. Should it here too?
- If the browser stores nothing at all, a hint and a reload still lead to "Finished unaided." You've settled this, and it works as README.md says.
- At 390 by 800 pixels, "Clear" appears right over one row's bin. A second tap within 0.4 s is ignored, but one 0.65 s later removes that puzzle, with no Undo. Should "Clear" sit clear of the bins?
