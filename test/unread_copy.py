#!/usr/bin/env python3
"""A saved copy has every saved game. So a visit in which they couldn't be read saves no copy, loads
none and removes no puzzle, even once the browser reads them again."""
import itertools
import json

from support.chromium import open_tab
from support.playing import (
    REFUSE_READS, UNREAD, book_rows, expect_unread_book, free_cells, load_copy, nibble, open_book,
    play, save_copy, says, shade,
)


def begin(tab, address):
    tab.visit(address)
    shade(tab, free_cells(tab)[0])
    tab.wait_for_saves()


with open_tab() as tab:
    play(tab, nibble(1), "D1 C2 D3")
    play(tab, nibble(2), "B1 D1")
    tab.visit(nibble(1), REFUSE_READS)
    shade(tab, "B1")
    tab.click("Next puzzle")
    shade(tab, "C2")
    tab.run("isRefusing = false")
    play(tab.another(), "/?portion=feast&number=7", "B1")
    tab.click("Order book")
    tab.expect(says("No. 7: 1 nut shaded"), "the games to be read")
    expect_unread_book(tab)

    open_book(tab)
    saved = save_copy(tab)

with open_tab() as tab:
    open_book(tab)
    load_copy(tab, saved)
    assert book_rows(tab) == ["No. 2: 2 nuts shaded", "No. 1: finished unaided", "No. 7: 1 nut shaded"]

    # Whenever the browser refuses, and whatever is played meanwhile, the book offers no copy.
    other = tab.another()
    moves = [["Pastry", "A1"], ["Hint"], []]
    for number, (move, is_late) in enumerate(itertools.product(moves, [False, True]), start=10):
        begin(other, nibble(number))
        tab.visit(nibble(number), REFUSE_READS + f"isRefusing = {json.dumps(not is_late)}")
        if is_late:
            tab.expect(says("1 finished in all"), "the games to be read")
            tab.run("isRefusing = true")
            begin(other, f"/?portion=slice&number={number}")
        tab.expect(says(UNREAD), "a warning")
        for name in move:
            tab.click(name)
        tab.run("isRefusing = false")
        begin(other, f"/?portion=platter&number={number}")
        tab.click("Order book")
        tab.expect(says(f"Platter: 0 finished (0 unaided), {number - 9} begun"), "the games to be read")
        expect_unread_book(tab)
