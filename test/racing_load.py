#!/usr/bin/env python3
"""One tab plays Nibble no. 1 while another loads a copy of it and 2,000 other games. To try more
moments of the load, pass how many."""
import sys
import time

from support.chromium import open_tab
from support.playing import (
    LOADED, SHAPES, book_rows, choose_copy, expect_nuts, open_book, saved_game, says, shade,
    write_copy,
)

MOMENTS = int(sys.argv[1]) if len(sys.argv) > 1 else 2
OTHERS = {
    f"{portion}-{number}": saved_game(portion, crosses="A1", was_solved=True)
    for portion in SHAPES
    for number in range(2, 502)
}


# Each move returns the row and the nuts that should follow, going by what it showed.
def shade_a_blank_sheet(tab):
    shade(tab, "D1")
    return "No. 1: 1 nut shaded, 4 hints", "D1"


def shade_a_finished_sheet(tab):
    showed = tab.run("""(async cell => {
        cell.click()
        await new Promise(done => setTimeout(done))
        return cell.ariaLabel == 'B1, nut'
    })(document.getElementById('cell-B1'))""")
    return "No. 1: finished with 4 hints", "B1" if showed else "D1 C2 D3"


def ask_about_a_finished_sheet(tab):
    showed = tab.run(f"""(async () => {{
        document.querySelector('.hint')?.click()
        await new Promise(done => setTimeout(done))
        return {says("Show me")}
    }})()""")
    return "No. 1: finished with 1 hint" if showed else "No. 1: finished unaided", "D1 C2 D3"


def race(path, move, delay):
    with open_tab() as loader:
        player = loader.another()
        for tab in [loader, player]:
            open_book(tab)
        player.click("Close")
        choose_copy(loader, path)
        time.sleep(delay)
        row, nuts = move(player)
        loader.expect(says(LOADED), "a load")
        for tab in [loader, player]:
            tab.wait_for_saves()
        open_book(player)
        rows = [it for it in book_rows(player) if it.startswith("No. 1:")]
        assert rows == [row], (move.__name__, delay, rows)
        expect_nuts(player, nuts)
        if move is shade_a_blank_sheet:
            player.click("Close")
            shade(player, "C2 D3")
            player.expect(says("Finished with 4 hints."), "the copy's count")


for move, copied in [
    (shade_a_blank_sheet, saved_game(hints=4)),
    (shade_a_finished_sheet, saved_game(nuts="D1 C2 D3", was_solved=True, hints=4)),
    (ask_about_a_finished_sheet, saved_game(nuts="D1 C2 D3", was_solved=True)),
]:
    path = write_copy({"nibble-1": copied, **OTHERS})
    for moment in range(MOMENTS):
        # The load takes less than a second.
        race(path, move, (moment + 0.5) / MOMENTS)
