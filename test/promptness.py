#!/usr/bin/env -S python3 -B
"""Tests that whatever is done on a slow page is heard once, and within half a second."""
import random
import time

from support import chromium
from support.timing import WHITE, TimedPage


def ring_by_key(page):
    page.expect_one_prompt_sound("a ring", page.press_down)


def thump_by_mouse(page):
    page.expect_one_prompt_sound("a click's thump", page.poke)


def thump_by_key(page):
    page.expect_one_prompt_sound("Space's thump", page.press_space)


def fill_and_tip(page):
    page.expect_one_prompt_sound("a step up", lambda: page.press_key(WHITE, "ArrowUp", 38))
    page.expect_one_prompt_sound("a slosh", lambda: page.click(page.middle_of(WHITE), "mouse", seconds=0))


def turn_down_and_up(page):
    for volume in [0, 100]:
        page.expect_prompt_volume(volume)


def ring_in_a_flurry(page):
    """However much was done just before, the next thing isn't kept waiting behind it."""
    page.tab.evaluate(f"""for (let i = 0; i < 12; i++) {{
        const press = new KeyboardEvent('keydown', {{ key: 'ArrowDown', bubbles: true }});
        document.querySelector('{WHITE}').dispatchEvent(press);
    }}""")
    page.expect_prompt_volume(0, seconds=2)
    page.expect_prompt_volume(100)


def ring_by_held_key(page):
    page.expect_one_prompt_sound("a held key's ring", lambda: page.hold_key(WHITE, "ArrowDown", 40))


def turn_down_by_held_key(page):
    page.expect_prompt_volume(0, lambda: page.hold_key('[aria-label="Volume"]', "Home", 36))
    page.expect_prompt_volume(100)


ACTS = [
    ring_by_key,
    ring_by_held_key,
    ring_in_a_flurry,
    thump_by_mouse,
    thump_by_key,
    fill_and_tip,
    turn_down_and_up,
    turn_down_by_held_key,
]

# It's one page throughout, since a lag that builds up shows only after a while.
with chromium.open_tab() as tab:
    page = TimedPage(tab)
    page.hush()
    page.listen()
    page.slow_to(13)
    for _ in range(8):
        ring_by_key(page)

    draw = random.Random(1)
    for frames_a_second in [12, draw.randint(15, 45)]:
        print(f"at {frames_a_second} frames a second:")
        page.slow_to(frames_a_second)
        for act in draw.sample(ACTS, len(ACTS)):
            time.sleep(draw.random() / frames_a_second)
            act(page)
