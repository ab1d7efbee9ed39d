#!/usr/bin/env -S python3 -B
"""Tests that what's done on a slow page is heard once, and within half a second."""
from support import chromium
from support.timing import TimedPage

with chromium.open_tab() as tab:
    page = TimedPage(tab)
    page.hush()
    page.listen()
    page.slow_to(13)
    for _ in range(8):
        page.expect_one_prompt_sound("a ring", page.press_down)
