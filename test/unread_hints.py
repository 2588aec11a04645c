#!/usr/bin/env python3
"""Hints that are taken in an unread visit add to the count, wherever that came from."""
from support.chromium import open_tab
from support.playing import (
    REFUSE_READS, UNREAD, book_rows, load_copy, nibble, save_copy, says, wait_for_games,
)


def take_hints(tab, count):
    """Leaves the last one unanswered."""
    for name in ["Hint"] + ["Show me", "Next hint"] * (count - 1):
        tab.click(name)


def take_unread_hints(tab, number, count):
    tab.visit(nibble(number), REFUSE_READS)
    tab.expect(says(UNREAD), "a warning")
    take_hints(tab, count)


def open_book(tab, number):
    tab.visit(nibble(number))
    tab.click("Order book")
    wait_for_games(tab)


with open_tab() as tab:
    open_book(tab, 1)
    tab.click("Close")
    take_hints(tab, 3)
    tab.click("Order book")
    saved = save_copy(tab)

with open_tab() as tab:
    open_book(tab, 1)
    load_copy(tab, saved)
    tab.wait_for_saves()
    take_unread_hints(tab, 1, 2)
    open_book(tab, 1)
    rows = book_rows(tab)
    assert rows == ["No. 1: 1 nut shaded, 5 hints"], rows
    tab.click("Close")
    for name in ["D1", "C2", "D3"]:
        tab.shade(name)
    tab.expect(says("Finished with 5 hints."), "every hint to count")
