#!/usr/bin/env -S python3 -B
"""Stands the buckets in drawn places, and compares what shows with the presses and the labels."""
import random
import time

from support import chromium
from support.looking import WatchedPage

NAMES = ["red", "yellow", "green", "white"]
WINDOWS = [(1280, 800), (390, 800), (844, 390)]


def crowd(page, draw):
    """They hide each other only along the sides, so each goes to an end, and maybe some way back."""
    ends = draw.choice([["Left"] * 4, ["Right"] * 4, draw.choices(["Left", "Right"], k=4)])
    places = list(zip(draw.sample(NAMES, 4), ends))
    for name, end in places:
        press_arrow(page, name, end, 104)
    for name, end in reversed(places):
        press_arrow(page, name, "Right" if end == "Left" else "Left", draw.choice([0, 0, draw.randint(1, 16)]))


def press_arrow(page, name, arrow, times):
    page.tab.evaluate(f"buckets.pressKey('{name}', 'Arrow{arrow}', {times})")


def expect_none(page, faults, when):
    page.settle()
    found = page.tab.evaluate(f"buckets.{faults}()")
    assert not found, f"{when}, there are {len(found)} {faults}, such as {found[:3]}"


def stop_in_a_tip(page, name, seconds):
    press_arrow(page, name, "Up", 1)
    page.tab.evaluate(f"buckets.tip('{name}')")
    time.sleep(seconds)
    page.set_still(True)


def wait_until_upright(page):
    """A tip takes 56 ticks, and each frame has at least one."""
    for _ in range(30):
        page.settle()


with chromium.open_tab() as tab:
    page = WatchedPage(tab, helpers=["buckets.js"])
    page.hush()
    wait_until_upright(page)
    draw = random.Random(1)
    for width, height in WINDOWS:
        page.resize(width, height)

        # The broom is aimed so that its handle hides none of the buckets along the sides.
        tab.call("Input.dispatchMouseEvent", type="mouseMoved", x=0.35 * width, y=100)
        for turn in range(10):
            crowd(page, draw)
            when = f"at {width} by {height}, in lineup {turn}"
            for faults in ["wrongPresses", "wrongLabels"]:
                expect_none(page, faults, when)
            if turn >= 8:
                stop_in_a_tip(page, draw.choice(NAMES), draw.uniform(0.1, 0.7))
                expect_none(page, "wrongPresses", f"{when}, during a tip")
                page.set_still(False)
                wait_until_upright(page)
        print(f"ok: each press and each label has its own bucket at {width} by {height}")
