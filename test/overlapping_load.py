#!/usr/bin/env python3
"""Whatever one tab does while another loads a copy, the outcome is as if the two had come one after
the other. Each Nibble here has its own mix of an earlier game, a move and a copied game. To make
the two overlap every time, the tab that acts second is kept from hearing of the first."""
import itertools
import json

from support.chromium import open_tab
from support.playing import (
    DEAFEN, copied_games, free_cells, load_copy, nibble, open_book, saved_game, write_copy,
)

EARLIER = ["nothing", "cross", "hint"]
MOVES = ["cross", "hint", "start over", "remove"]
COPIED = [
    {"hints": 4},
    {"hints": None},
    {"crosses": "E1 E2", "hints": 2},
    {"crosses": "E3", "was_solved": True},
]
MIXES = dict(enumerate(itertools.product(EARLIER, MOVES, COPIED), start=1))
COPY = write_copy({f"nibble-{number}": saved_game(**mix[2]) for number, mix in MIXES.items()})
ELSEWHERE = nibble(9999)


def press(tab, selector):
    """Does nothing if there's no such button."""
    tab.run(f"document.querySelector({json.dumps(selector)})?.click()")


def make_move(tab, number, move):
    if move == "cross":
        press(tab, f"#cell-{free_cells(tab)[0]}")
    elif move == "hint":
        tab.click("Hint")
    elif move == "start over":
        tab.click("Start over")
    elif move == "remove":
        tab.click("Order book")
        press(tab, f'[aria-label="Remove Nibble no. {number}"]')
    tab.run("[...document.querySelectorAll('dialog button')].find(it => it.innerText == 'Clear')?.click()")
    press(tab, ".book [aria-label=Close]")


def play_each(tab, moves):
    for number, move in moves:
        tab.run(f"""{{
            const box = document.querySelector('.number-box input')
            box.value = {number}
            box.dispatchEvent(new Event('input', {{ bubbles: true }}))
            box.form.requestSubmit()
        }}""")
        make_move(tab, number, move)
    tab.wait_for_saves()


def outcome(is_move_first, overlaps):
    with open_tab() as loader:
        player = loader.another()

        def open_loader():
            open_book(loader, ELSEWHERE, DEAFEN)

        def open_player():
            open_book(player, ELSEWHERE, DEAFEN)
            for name in ["Close", "Pastry"]:
                player.click(name)

        def move():
            play_each(player, [(number, mix[1]) for number, mix in MIXES.items()])

        def load():
            load_copy(loader, COPY)
            loader.wait_for_saves()

        open_player()
        play_each(player, [(number, mix[0]) for number, mix in MIXES.items()])
        open_loader()
        first, second = (move, load) if is_move_first else (load, move)
        (loader if is_move_first else player).run("isDeaf = true")
        first()
        if not overlaps:
            open_loader() if is_move_first else open_player()
        second()
        return copied_games(open_book(player, ELSEWHERE))


in_turn = [outcome(is_move_first, overlaps=False) for is_move_first in [True, False]]
assert in_turn[0] != in_turn[1] and len(in_turn[0]) == len(MIXES)
for is_move_first in [True, False]:
    games = outcome(is_move_first, overlaps=True)
    wrong = [
        mix
        for number, mix in MIXES.items()
        if all(games[f"nibble-{number}"] != it[f"nibble-{number}"] for it in in_turn)
    ]
    assert not wrong, f"{len(wrong)} of {len(MIXES)} mixes fit neither order, such as {wrong[0]}"
