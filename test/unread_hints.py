#!/usr/bin/env python3
"""Hints that are taken in an unread visit add to the count, wherever that came from."""
import random

from support.chromium import open_tab
from support.playing import (
    REFUSE_READS, UNREAD, book_rows, free_cells, load_copy, nibble, open_book, play, save_copy,
    saved_game, says, shade, write_copy,
)


def take_hints(tab, count):
    """Leaves the last one unanswered."""
    for name in ["Hint"] + ["Show me", "Next hint"] * (count - 1):
        tab.click(name)


def take_unread_hints(tab, number, count):
    tab.visit(nibble(number), REFUSE_READS)
    tab.expect(says(UNREAD), "a warning")
    take_hints(tab, count)


with open_tab() as tab:
    open_book(tab)
    tab.click("Close")
    take_hints(tab, 3)
    tab.click("Order book")
    saved = save_copy(tab)

with open_tab() as tab:
    open_book(tab)
    load_copy(tab, saved)
    tab.wait_for_saves()
    take_unread_hints(tab, 1, 2)
    open_book(tab)
    rows = book_rows(tab)
    assert rows == ["No. 1: 1 nut shaded, 5 hints"], rows
    tab.click("Close")
    shade(tab, "D1 C2 D3")
    tab.expect(says("Finished with 5 hints."), "every hint to count")

    # In any order, a hint adds one and a copy leaves the larger count. A browser may also have a
    # count that the tally hasn't, as when an earlier version of the page loaded it.
    rng = random.Random(1)
    for number in range(2, 8):
        count, steps = 0, rng.choices(["hint", "unread hints", "copy", "forget"], [2, 3, 2, 1], k=6)
        for turn, step in enumerate(["hint"] + steps):
            if step == "unread hints":
                taken = rng.randint(1, 2)
                take_unread_hints(tab, number, taken)
                count += taken
                continue
            open_book(tab, nibble(number))
            if step == "copy":
                copied = rng.randint(0, count + 4)
                load_copy(tab, write_copy({f"nibble-{number}": saved_game(hints=copied)}))
                count = max(count, copied)
            else:
                # A new amount keeps the hint from being free.
                for name in ["Close", "Pencil"]:
                    tab.click(name)
                tab.run(f"document.getElementById('cell-{free_cells(tab)[0]}').click()")
                for name in ["9", str(turn), "Hint"]:
                    tab.click(name)
                count += 1
            tab.wait_for_saves()
            if step == "forget":
                tab.run("localStorage.removeItem('tally')")
        open_book(tab, nibble(number))
        row = next(row for row in book_rows(tab) if row.startswith(f"No. {number}:"))
        assert f" {count} hint" in row, (steps, count, row)

# They add nothing to a finished puzzle, and bring back one that was removed.
with open_tab() as tab:
    play(tab, nibble(1), "D1 C2 D3")
    open_book(tab, nibble(2))
    for name in ["Close", "Hint", "Order book", "Remove Nibble no. 2", "Clear"]:
        tab.click(name)
    tab.wait_for_saves()
    assert book_rows(tab) == ["No. 1: finished unaided"]
    take_unread_hints(tab, 1, 1)
    for name in ["Next puzzle", "Hint"]:
        tab.click(name)
    open_book(tab)
    assert book_rows(tab) == ["No. 2: 0 nuts shaded, 2 hints", "No. 1: finished unaided"]
