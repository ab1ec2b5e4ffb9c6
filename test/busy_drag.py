#!/usr/bin/env python3
"""Drags round level 7's shelves while the page is busy, in Chromium.

A busy page, as on a slow phone, gets several moves as one event. A page test always waits for the
page between two moves.
"""
import time

from support.chromium import Chromium, wait_until


def click(tab, name):
    found = f"""[...document.querySelectorAll("button, .my-puzzles")]
      .findLast(it => (it.ariaLabel ?? it.textContent).trim().startsWith("{name}"))"""
    wait_until(lambda: tab.run(f"!!{found}"))
    tab.run(f"{found}.click()")


def middle_of(tab, square):
    box = tab.run(f"document.getElementById('square-{square}').getBoundingClientRect().toJSON()")
    return box["x"] + box["width"] / 2, box["y"] + box["height"] / 2


with Chromium() as browser:
    tab = browser.open_tab(browser.new_context(), "/")
    for name in ["My puzzles", "Copy level 7", "Wall"]:
        click(tab, name)

    def mouse(send, kind, x, y):
        send("Input.dispatchMouseEvent", tab.session, type=kind, x=x, y=y, button="left", buttons=1)

    (left, y), (right, _), (_, below) = (middle_of(tab, square) for square in ["B1", "J1", "J2"])
    above = y - 2 * (below - y)
    mouse(browser.call, "mousePressed", left, y)
    busy = "for (const end = Date.now() + 1000; Date.now() < end; );"
    browser.send("Runtime.evaluate", tab.session, expression=busy)
    for point in [(left, y - 1), (left, above), (right, above), (right, y), (right, below)]:
        time.sleep(0.05)
        mouse(browser.send, "mouseMoved", *point)
    mouse(browser.call, "mouseReleased", right, below)

    wait_until(lambda: tab.run("document.getElementById('square-J2').ariaLabel") == "J2: wall")
    shelves = tab.run("""document.querySelectorAll(".pad [aria-label$=' shelf']").length""")
    assert shelves == 8, f"{shelves} of the 8 shelves are left"

print("passed")
