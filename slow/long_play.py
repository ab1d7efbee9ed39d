#!/usr/bin/env -S python3 -B
"""Tests that a slow page is still prompt after minutes of play. It takes about nine minutes.

    stet build && SITE=site/tmp/site slow/long_play.py
"""
import pathlib
import sys
import time

sys.path.insert(0, str(pathlib.Path(__file__).parent.parent / "test"))

from support import chromium
from support.page import hertz_of
from support.timing import TimedPage


def ring_and_poke(page, frames_a_second):
    page.hush()
    page.listen()
    page.slow_to(frames_a_second)
    for _ in range(30):
        page.expect_one_prompt_sound("a ring", page.press_down)
        assert abs(page.tab.evaluate("wiretap.pitch()") / hertz_of("D4") - 1) < 0.015
        time.sleep(1.5)
    for _ in range(30):
        page.expect_one_prompt_sound("a thump", page.poke, seconds=2.5)


def turn_down_a_downpour(page):
    for slider, value in [("Rain", 100), ("Wind", 0), ("Back left rope", 100), ("Back right rope", 100)]:
        page.slide(slider, value)
    page.tab.evaluate("document.querySelectorAll('[role=switch]')[1].click()")
    page.listen()
    page.slow_to(13)
    for _ in range(10):
        time.sleep(19.5)
        for volume in [0, 100]:
            page.expect_prompt_volume(volume)


for rate in [15, 40]:
    with chromium.open_tab() as tab:
        ring_and_poke(TimedPage(tab), rate)

with chromium.open_tab() as tab:
    turn_down_a_downpour(TimedPage(tab))
