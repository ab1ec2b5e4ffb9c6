#!/usr/bin/env python3
"""Opens links at the same moment in several tabs of the built site, in Chromium.

A page test's tabs take turns, so it can only imitate two of them saving at once.
"""
import base64
import json
import zlib

from support.chromium import Chromium, wait_until

PUZZLES = "robot-traffic-jam-puzzles"


def challenge(title, rows, orders, fix):
    fixed = [list(row) for row in rows]
    for square, symbol in fix.items():
        fixed[int(square[1]) - 1][ord(square[0]) - ord("A")] = symbol

    design = {"sketch": "\n".join(rows), "orders": orders}
    return {"title": title, "design": design, "fix": "\n".join(map("".join, fixed))}


def link_to(puzzle):
    body = json.dumps(puzzle).encode()
    code = base64.urlsafe_b64encode(zlib.crc32(body).to_bytes(4, "big") + body)
    return "/#puzzle=" + code.decode().rstrip("=")


level_1 = "#1#######2# #.#xxxxx#.# D.........T #.#xxxxx### R.######### #.......B## ##J#G#S####"
level_2 = "#1#######2# D.#######.R #.........# #.#JGSP##.# #.........# #.#######.# #B#######T#"
long_way = challenge(
    "Long way", level_2.split(), [["teddy", "rocket"], ["ball", "duck"]], {"F3": "<", "F5": ">"}
)

# Each has another number to match, so they're different puzzles.
noses = [
    challenge(f"Nose {size}", level_1.split(), [["teddy"], ["ball"]], dict.fromkeys(fix, "o"))
    for size in range(1, 6)
    for fix in [["F2", "F4", "D2", "H4", "E2"][:size]]
]

LOOK = f"""({{
  title: document.querySelector(".puzzle-bar h2")?.textContent,
  is_refused: document.querySelector("dialog[open] h2")?.textContent == "That link didn't open",
  listed: JSON.parse(localStorage.getItem("{PUZZLES}"))?.puzzles.map(it => it[1].title) ?? [],
}})"""


def open_at_once(browser, puzzles, listed):
    context = browser.new_context()
    others = [f"Jam {number}" for number in range(listed)]
    saved = [[id, {"title": title, "design": long_way["design"]}] for id, title in enumerate(others)]
    first = browser.open_tab(context, "/icon.svg")
    first.run(f"localStorage['{PUZZLES}'] = {json.dumps(json.dumps({'puzzles': saved, 'next_id': listed}))}")

    tabs = [browser.open_tab(context, "/icon.svg") for _ in puzzles]
    for tab, puzzle in zip(tabs, puzzles):
        tab.start_visit(link_to(puzzle))

    # Each tab shows its own puzzle, or says that it couldn't, and then the list is full.
    def is_right():
        seen = [tab.run(LOOK) for tab in tabs]
        titles = seen[0]["listed"]
        opened = {it["title"] for it, shown in zip(puzzles, seen) if not shown["is_refused"]}
        assert (
            all(shown["is_refused"] or shown.get("title") == it["title"] for it, shown in zip(puzzles, seen))
            and all(shown["listed"] == titles for shown in seen)
            and sorted(titles) == sorted([*others, *opened])
            and len(titles) == min(12, listed + len({it["title"] for it in puzzles}))
        ), seen
        return True

    wait_until(is_right, lasting=0.5)
    browser.call("Target.disposeBrowserContext", browserContextId=context)


with Chromium() as browser:
    for _ in range(3):
        open_at_once(browser, [noses[0], long_way], listed=0)
        open_at_once(browser, [noses[0], long_way], listed=11)
    open_at_once(browser, [*noses, long_way, long_way], listed=0)
    open_at_once(browser, [*noses, long_way], listed=9)

print("passed")
