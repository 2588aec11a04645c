# Reviews

## 2027-01-08, at 18b5fc0

Five bugs, and each needs a fault of the browser's storage. I found none while storage works.

### What I tried

In the built page, in Chromium, with nothing wrong:

- 1,680 random steps in two tabs, against a separate model: marks, hints, Undo, Redo, starting over, reloads, removals, and copies from this and other browsers.
- Random shading in 20 puzzles against a separate pour, and then hints to the finish.
- Real keys under every dialog and in the number box, double taps on the bins, odd numbers and links, a frozen tab, and Back to a cached page.
- Copies that were empty, doubled, nested, reformatted or binary, or had odd counts. One with all 39,996 games loads in 12 s, and the book then opens in 7 s.

Outside the page, hints finished 48,000 partly filled sheets, right and wrong, in 8,000 puzzles.

### Bugs, worst first

An *unread visit* is one in which `indexedDB.open` throws, as in test/refused_read.py. It *recovers* when that stops and another tab saves a game.

1. **A copy that's saved after a recovery leaves out saved marks and counts.**
   - Input: finish Nibble no. 1 unaided, and shade B1 and D1 in no. 2. In an unread visit, shade B1 in no. 1 and C2 in no. 2. Recover, and save a copy. Reload, and load the copy.
   - Right: no. 1 is still "finished unaided", and the copy has no. 2's B1 and D1, or else it's refused. README.md says that a copy has "all your games", and that an unread visit's marks last only until a reload.
   - Seen: the copy has only C2 for no. 2, which is all that another browser gets, and an unknown count for both. The reload shows "No. 1: finished unaided", but loading this browser's own copy turns that into "No. 1: finished", for good.
2. **With the book open, the warning of a failed save can hardly be read.**
   - Input: make `IDBObjectStore.prototype.put` throw `QuotaExceededError`, as for a full disk. Open the book, and load a copy.
   - Right: a warning that can be read, as it can with the book closed, since none of those games has been stored.
   - Seen: the book says "The copy is loaded." and lists the rows. "Your changes couldn't be saved on this device." is at the foot of the window in pale green on cream, #b5d3cd on #fff6e0, a contrast of 1.5 to 1.
3. **Hints in an unread visit are forgotten if the count came from a copy.**
   - Input: take 3 hints in Nibble no. 1, save a copy, and load it in a fresh browser. There, in an unread visit, press "Hint", "Show me" and "Next hint". Reload, and finish.
   - Right: "Finished with 5 hints.", as it is with no copy. README.md says that a hint is "remembered if the browser refuses only the saved games".
   - Seen: "Finished with 3 hints."
4. **A removal doesn't reach a tab that has recovered.**
   - Input: shade B1 and D1 in Nibble no. 2. In an unread visit, shade C2 there. Stop refusing, and remove no. 2 in a second tab.
   - Right: the first tab has a blank sheet and no row, since "a removal holds in every tab".
   - Seen: C2 is still shaded, and its book still has "No. 2: 1 nut shaded".
5. **Loading a copy can take away a begun row.**
   - Input: in a fresh browser's unread visit, take a hint in Nibble no. 1, and reload. The book has "No. 1: 0 nuts shaded, 1 hint". Load a copy whose no. 1 is blank and unfinished with no count, as a damaged or older game is.
   - Right: "No. 1: 0 nuts shaded", since a puzzle is begun once it has a counted hint, unless you've removed it. README.md also called it proved that a merge never removes a begun game.
   - Seen: the row goes.

### For the owner to decide

- A finished game that can't be read at all, as with a nut on the rim, loses its finish and its row without a word. README.md says so. The same game in a copy keeps its finish. Should it here too?
- If the browser stores nothing at all, a hint and a reload still lead to "Finished unaided." You've settled this, and it works as README.md says.
- At 390 by 800 pixels, "Clear" appears right over one row's bin. A second tap within 0.4 s is ignored, but one 0.65 s later removes that puzzle, with no Undo. Should "Clear" sit clear of the bins?
