#!/usr/bin/env -S python3 -B
"""Tests that the picture comes back by itself when the browser's graphics restart."""
import random
import time

from support import chromium
from support.looking import WatchedPage
from support.page import wait_until


def restart_graphics(page):
    page.tab.evaluate("sight.restorations = 0")
    page.tab.call("Browser.crashGpuProcess")
    wait_until("the graphics return", lambda: page.tab.evaluate("sight.restorations") == 2)
    page.settle()


def carry_on_after_restarts(page, ratio):
    page.resize(1280, 800, ratio)
    for _ in range(2):
        fallen = page.ledger().fallen
        restart_graphics(page)
        points = [(640, 420), (200, 110), (1080, 110), (735, 510)]
        street, *cloth, bucket = page.colors_at([(x * ratio, y * ratio) for x, y in points])
        assert street[2] > 50, f"the street is {street}"
        assert all(red > blue for red, _, blue in cloth), f"the awning's ends are {cloth}"
        assert bucket[1] > 1.2 * max(bucket[0], bucket[2]), f"the green bucket is {bucket}"
        wait_until("the rain goes on", lambda: page.ledger().fallen > fallen)


def look_the_same_after_restarts(page, width, height, ratio):
    """With time stopped, anything that a restart loses makes a difference to some pixel."""
    page.resize(width, height, ratio)
    page.click({"x": 0.47 * width, "y": 0.25 * height}, "mouse")
    page.set_still(True)
    time.sleep(0.3)  # The bars of drops slide to their lengths.
    before = page.screenshot()
    for _ in range(2):
        restart_graphics(page)
        assert page.looks_like(before), f"{width} by {height} looks different at a ratio of {ratio}"


for ratio in [2, 1]:
    with chromium.open_tab() as tab:
        carry_on_after_restarts(WatchedPage(tab), ratio)

draw = random.Random(1)
for ratio in [1, 1.5, 3]:
    with chromium.open_tab() as tab:
        look_the_same_after_restarts(WatchedPage(tab), draw.randint(320, 900), draw.randint(320, 800), ratio)
