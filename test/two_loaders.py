#!/usr/bin/env python3
"""Loads in two tabs take turns, one that's cut off holds nothing up, and a saved copy has every load,
even one that its tab hasn't heard of."""
from support.chromium import open_tab
from support.playing import (
    DEAFEN, LOADED, STALL_DISK, book_rows, choose_copy, copied_games, expect_nuts, load_copy,
    open_book, saved_game, says, shade, write_copy,
)

FIRST = write_copy({"nibble-1": saved_game(nuts="B1", hints=1), "nibble-2": saved_game(nuts="B1")})
SECOND = write_copy({"nibble-1": saved_game(nuts="E3", hints=3)})
DEAF = DEAFEN + "; isDeaf = true"
BOTH_ROWS = ["No. 1: 1 nut shaded, 3 hints", "No. 2: 1 nut shaded"]


def stalled_loader(tab):
    loader = open_book(tab.another(), prelude=STALL_DISK)
    choose_copy(loader, FIRST)
    loader.expect("window.isWriting", "a write")
    return loader


with open_tab() as tab:
    assert book_rows(open_book(tab, prelude=DEAF)) == []
    loader = stalled_loader(tab)
    choose_copy(tab, SECOND)
    tab.expect(says("Loading the copy…"), "a second load")
    loader.run("ending = 'commit'")
    for it in [loader, tab]:
        it.expect(says(LOADED), "a load")
        expect_nuts(it, "B1")
    assert book_rows(tab) == BOTH_ROWS and book_rows(open_book(tab)) == BOTH_ROWS
    expect_nuts(tab, "B1")

with open_tab() as tab:
    assert book_rows(open_book(tab)) == []
    tab.click("Close")
    loader = stalled_loader(tab)
    shade(tab, "D1")
    loader.close()
    shade(tab, "C2")
    tab.click("Order book")
    load_copy(tab, SECOND)
    tab.wait_for_saves()
    assert book_rows(open_book(tab)) == ["No. 1: 2 nuts shaded, 3 hints"]

# A page that's served over plain HTTP has no locks.
with open_tab() as tab:
    assert book_rows(open_book(tab, prelude=DEAF)) == []
    loader = open_book(tab.another(), prelude="delete Navigator.prototype.locks")
    load_copy(loader, FIRST)
    assert list(copied_games(tab)) == ["nibble-1", "nibble-2"]
