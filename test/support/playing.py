"""Steps and questions that the scripts share."""
import json
import tempfile
import time
from pathlib import Path

from .chromium import PATIENCE_SECONDS

TITLE = "Syrup Through the Layers: an order book"
SHAPES = {"nibble": (3, 6), "slice": (4, 7), "platter": (5, 9), "feast": (6, 11)}
UNREAD = "Your saved games couldn't be read"
LOADED = "The copy is loaded."

# The browser keeps the saved games in IndexedDB.
REFUSE_READS = """
    window.isRefusing = true
    for (const [owner, name] of [[IDBFactory, 'open'], [IDBDatabase, 'transaction']]) {
        const method = owner.prototype[name]
        owner.prototype[name] = function (...args) {
            if (isRefusing) throw new DOMException('The disk is busy.', 'UnknownError')
            return method.apply(this, args)
        }
    }
"""

# A real disk may take its time, and refuse only at the end. Each write goes on until it's given an
# `ending`.
STALL_DISK = """
    const put = IDBObjectStore.prototype.put
    IDBObjectStore.prototype.put = function (...args) {
        const stall = () => {
            window.isWriting = true
            if (window.ending == 'abort') this.transaction.abort()
            else if (window.ending != 'commit') this.count().onsuccess = stall
        }
        stall()
        return put.apply(this, args)
    }
"""

# Tabs tell each other of a save by way of localStorage.
DEAFEN = "addEventListener('storage', event => window.isDeaf && event.stopImmediatePropagation(), true)"

files = tempfile.TemporaryDirectory()


def nibble(number):
    return f"/?portion=nibble&number={number}"


def says(words):
    return f"document.body.innerText.includes(`{words}`)"


def expect_nuts(tab, names):
    shaded = """[...document.querySelectorAll('.cells [aria-label$=nut]')]
        .map(cell => cell.ariaLabel.slice(0, 2)).join(' ')"""
    tab.expect(f"{shaded} == '{names}'", f"the nuts to be '{names}'")


def shade(tab, names):
    """A click does nothing until the page has heard about its saved games, so this tries again."""
    for name in names.split():
        cell = f"document.getElementById('cell-{name}')"
        tab.expect(f"{cell}.ariaLabel.endsWith('nut') || {cell}.click()", f"{name} to be shaded")


def play(tab, address, nuts):
    tab.visit(address)
    shade(tab, nuts)
    tab.wait_for_saves()


def free_cells(tab):
    """The cells of the open puzzle that are neither samples nor on the rim."""
    labels = tab.run("[...document.querySelectorAll('.cells button')].map(cell => cell.ariaLabel)")
    rim = ("A", labels[-1][0])
    return [label[:2] for label in labels if "sample" not in label and label[0] not in rim]


def saved_game(portion="nibble", nuts="", crosses="", was_solved=False, hints=0):
    rows, columns = SHAPES[portion]
    marks = [[{"shade": "blank"} for _ in range(columns)] for _ in range(rows)]
    for kind, names in [("nut", nuts), ("pastry", crosses)]:
        for column, row in names.split():
            marks[int(row) - 1][ord(column) - ord("A")]["shade"] = kind
    return {"sheet": {"marks": marks}, "was_solved": was_solved, "hints": hints}


def write_copy(games):
    path = Path(tempfile.mkdtemp(dir=files.name), "copy.json")
    path.write_text(json.dumps({"title": TITLE, "games": games}))
    return path


def open_book(tab, address=nibble(1), prelude=""):
    """Loads the page afresh, opens the book, and waits until it has the games."""
    tab.visit(address, prelude)
    tab.click("Order book")
    wait_for_games(tab)
    return tab


# The rest need the book to be open.


def expect_unread_book(tab):
    """The book warns of an unread visit, and won't save a copy, load one or remove a puzzle."""
    def names(selector):
        found = f"[...document.querySelectorAll('.book {selector}')]"
        return tab.run(f"{found}.map(button => button.ariaLabel ?? button.innerText.trim())")

    assert UNREAD in tab.run("document.querySelector('.book').innerText"), "expected a warning"
    assert names("button:disabled:not(li .icon)") == ["Save a copy", "Load a copy"]
    assert names(":is(.choices button, li .icon):enabled") == []


def wait_for_games(tab):
    tab.expect("document.querySelector('.book .choices button:enabled')", "the games to be read")


def book_rows(tab):
    wait_for_games(tab)
    return tab.run("[...document.querySelectorAll('.book li')].map(row => row.textContent)")


def choose_copy(tab, path):
    wait_for_games(tab)
    field = tab.call("Runtime.evaluate", expression="document.querySelector('.book input')")
    tab.call("DOM.setFileInputFiles", files=[str(path)], objectId=field["result"]["objectId"])


def load_copy(tab, path):
    choose_copy(tab, path)
    tab.expect(says(LOADED), "a load")


def save_copy(tab):
    wait_for_games(tab)
    folder = Path(tempfile.mkdtemp(dir=files.name))
    tab.call("Browser.setDownloadBehavior", behavior="allow", downloadPath=str(folder))
    tab.click("Save a copy")
    path, deadline = folder / "syrup-order-book.json", time.monotonic() + PATIENCE_SECONDS
    while not (path.exists() and path.stat().st_size):
        assert time.monotonic() < deadline, "expected a download"
        time.sleep(0.05)
    return path


def copied_games(tab):
    """Saves a copy, and returns its games by their keys."""
    return json.loads(save_copy(tab).read_text())["games"]
