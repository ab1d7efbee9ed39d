#!/usr/bin/env -S python3 -B
"""Tests that the built page can be seen in a high-contrast theme, light or dark."""
import time

from support import chromium
from support.looking import WatchedPage
from support.page import ROPES, wait_until


def are_distinct(color, other):
    return max(abs(a - b) for a, b in zip(color, other)) > 80


def see_the_ropes(page):
    for tightness, toggle_at, loose_end_at in [(0, 0.1, 0.9), (100, 0.9, 0.4)]:
        points = []
        for rope in ROPES:
            page.slide(rope, tightness)
            box = page.box_of(f'[aria-label="{rope}"]')
            for share in [toggle_at, loose_end_at]:
                points.append((int(box["x"] + box["width"] / 2), int(box["y"] + share * box["height"])))
        colors = page.colors_at(points)
        assert all(r > 1.5 * g for r, g, _ in colors[0::2]), f"the toggles are {colors[0::2]}"
        assert all(1.5 * g > r > 140 for r, g, _ in colors[1::2]), f"the loose ends are {colors[1::2]}"


def see_the_bars(page):
    bars = [".level"] + [f".drumming .tone-{timbre}" for timbre in ["bright", "dull", "soft"]]
    boxes = [page.box_of(bar) for bar in bars]
    starts = page.colors_at([(int(box["left"]) + 3, round(box["bottom"]) - 3) for box in boxes])
    ends = page.colors_at([(int(box["right"]) - 4, round(box["bottom"]) - 3) for box in boxes])
    for bar, start, end in zip(bars, starts, ends):
        assert are_distinct(start, end), f"{bar} is {start} where it's filled, and {end} where it isn't"


def see_every_mark(page):
    """Whatever paints a mark in the ordinary look has to be missed if it's taken away in this one."""
    whole = page.screenshot()
    unseen = []
    for i in range(page.tab.evaluate("marks.length")):
        box = page.tab.evaluate(f"marks[{i}].getBoundingClientRect().toJSON()")
        shown = page.screenshot(box)

        # Any words in it stay, since they'd show without it.
        page.tab.evaluate(f"""
            marks[{i}].style.visibility = 'hidden';
            for (const part of marks[{i}].children) if (part.textContent) part.style.visibility = 'visible';
        """)
        if page.looks_like(shown, box):
            unseen.append(page.tab.evaluate(f"marks[{i}].ariaLabel ?? marks[{i}].classList[0] ?? marks[{i}].outerHTML"))
        page.tab.evaluate(f"marks[{i}].style.visibility = ''")
    assert page.looks_like(whole), "the page didn't keep still"
    assert not unseen, f"these can't be seen: {unseen}"


with chromium.open_tab() as tab:
    page = WatchedPage(tab)
    page.resize(1280, 800)
    page.press_listen()

    # The meter moves only as the sound is fed, so it stops with the rest.
    def stops_with_every_bar_begun():
        page.set_still(False)
        time.sleep(0.5)
        page.set_still(True)
        time.sleep(0.3)
        drops = tab.evaluate("[...document.querySelectorAll('.drumming dd')].map(it => +it.textContent)")
        return page.meter() > 5 and min(drops) > 0.05 * sum(drops)

    wait_until("the meter and the bars have some length", stops_with_every_bar_begun)
    assert tab.evaluate("(window.marks = sight.marks()).length") >= 15
    for scheme in ["light", "dark"]:
        page.force_colors(scheme)
        time.sleep(0.3)  # Some colors fade to their new ones.
        see_every_mark(page)
        see_the_ropes(page)
        see_the_bars(page)
        print(f"ok: everything shows in a {scheme} theme")
