#!/usr/bin/env python3
"""Runs slides.html against the built site, in Chromium.

A page test can't see a robot on its way between two squares, since each of its steps finishes every
CSS animation.
"""
import pathlib

from support.chromium import Chromium, wait_until

with Chromium(extra_pages=[pathlib.Path(__file__).with_name("slides.html")]) as browser:
    tab = browser.open_tab(browser.new_context(), "/slides.html")
    wait_until(lambda: tab.run("window.verdict"), timeout=180)
    verdict = tab.run("window.verdict")
    assert verdict == "passed", verdict

print("passed")
