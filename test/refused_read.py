#!/usr/bin/env python3
"""Saved marks outlast a visit on which the browser wouldn't read them."""
from support.chromium import open_tab

NIBBLE = "/?portion=nibble&number=1"

# The browser keeps the saved games in IndexedDB.
REFUSE = """
    window.isRefusing = true
    const openDatabase = indexedDB.open.bind(indexedDB)
    indexedDB.open = (...names) => {
        if (!isRefusing) return openDatabase(...names)
        window.hasRefused = true
        throw new DOMException('The disk is busy.', 'UnknownError')
    }
"""


def shade(tab, name):
    # A click does nothing until the page has heard about its saved games, so this tries again.
    cell = f"document.getElementById('cell-{name}')"
    tab.expect(f"{cell}.ariaLabel.endsWith('nut') || {cell}.click()", f"{name} to be shaded")


def wait_for_saves(tab):
    is_free_to_leave = "dispatchEvent(new Event('beforeunload', { cancelable: true }))"
    tab.expect(is_free_to_leave, "every save to finish")


def expect_nuts(tab, names):
    shaded = """[...document.querySelectorAll('.cells [aria-label$=nut]')]
        .map(cell => cell.ariaLabel.slice(0, 2)).join(' ')"""
    tab.expect(f"{shaded} == '{names}'", f"the nuts to be '{names}'")


with open_tab() as tab:
    tab.visit(NIBBLE)
    shade(tab, "B1")
    shade(tab, "D1")
    wait_for_saves(tab)

    tab.visit(NIBBLE, REFUSE)
    tab.expect("window.hasRefused", "a read to be refused")
    tab.run("isRefusing = false")
    shade(tab, "C2")
    wait_for_saves(tab)

    tab.visit(NIBBLE)
    expect_nuts(tab, "B1 D1")
