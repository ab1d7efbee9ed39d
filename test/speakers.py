#!/usr/bin/env -S python3 -B
"""Listens to what the built page sends to the speakers.

A page test's audio thread makes no samples, so only scripts test output.stet and the level meter.
This one runs in real time, and so waits for each thing to happen, and not for a set while.
"""
import time

from support import chromium
from support.page import AUDIBLE, LIMIT, ON_CLOTH, Page, expect_for, wait_until


def listen_and_mute(page):
    expect_for(1, "it's silent at first", page.is_silent)
    page.press_listen()
    wait_until("the rain is heard", page.is_heard)
    wait_until("it's in stereo", page.is_in_stereo)
    wait_until("the meter moves", lambda: page.meter() > 10)
    page.press_mute()
    wait_until("Mute silences it", page.is_silent)
    expect_for(1, "it stays silent", lambda: page.is_silent() and page.meter() == 0)
    page.press_listen()
    wait_until("the rain is heard again", page.is_heard)


def take_a_phone_call(page):
    page.tab.evaluate("wiretap.suspend()")
    wait_until("the browser has suspended the sound", page.is_silent)
    page.press_space()
    wait_until("a poke brings it back", page.is_heard)


def stand_in_a_downpour(page):
    for slider in ["Rain", "Wind", "Volume"]:
        page.slide(slider, 100)

    # Each Listen makes a synthesizer, and any that was left playing would add to the level.
    for pause in [0, 0.01, 0.03, 0.1, 0.3]:
        page.press_mute()
        page.press_listen()
        time.sleep(pause)

    wait_until("a downpour is loud", lambda: max(page.peaks()) > 0.3)
    wait_until("the meter is over half full", lambda: page.meter() > 55)
    expect_for(8, "it stays safe", lambda: max(page.peaks()) <= LIMIT and page.meter() <= 90)
    page.slide("Volume", 0)
    wait_until("a volume of 0 silences it", page.is_silent)


def sleep_through_the_end(page):
    page.press_key("select", "ArrowDown", 40)
    wait_until("an arrow key starts the countdown", lambda: page.time_left().startswith("14:"))
    page.sleep_for(4)
    wait_until("it counts a sleep", lambda: page.time_left().startswith("10:"))
    page.sleep_for(20)
    wait_until("it ends in a sleep", lambda: page.time_left() == "")

    # The ledger catches up within a fifth of a second of the page's time, which is 12 frames.
    for _ in range(15):
        page.tab.evaluate("new Promise(requestAnimationFrame)")
    fallen = page.ledger().fallen
    page.slide("Volume", 100)
    wait_until("the awning is still heard to drip", page.is_heard)
    expect_for(1, "no more rain falls", lambda: page.ledger().fallen == fallen)


def begin_with_a_poke():
    """Each has a browser of its own, which decides for itself when to allow sound."""
    pokes = {
        "Space": Page.press_space,
        "a mouse": lambda page: page.click(ON_CLOTH, "mouse"),
        "a pen": lambda page: page.click(ON_CLOTH, "pen"),
        "a finger's drag": lambda page: page.touch(ON_CLOTH, {**ON_CLOTH, "x": 300}),
        "a tap": lambda page: page.touch(ON_CLOTH),
    }
    for name, poke in pokes.items():
        with chromium.open_tab() as tab:
            page = Page(tab)
            poke(page)
            wait_until(f"{name} starts the sound", page.is_heard)


def is_quiet_after(hold_up):
    """Pokes while the sound is held up. Returns false if a stray drip spoiled the listening."""
    with chromium.open_tab() as tab:
        page = Page(tab)
        for slider, value in [("Rain", 0), ("Wind", 0), ("Volume", 100)]:
            page.slide(slider, value)
        time.sleep(1)
        before = page.ledger()
        hold_up(page)
        for _ in range(4):
            tab.evaluate("new Promise(requestAnimationFrame)")
        page.press_space()
        time.sleep(0.1)
        tab.evaluate("wiretap.release()")
        loudest = 0
        for _ in range(10):
            time.sleep(0.1)
            loudest = max(loudest, *page.peaks())
        time.sleep(0.4)
        if loudest > AUDIBLE and page.ledger() != before:
            return False
        assert loudest <= AUDIBLE, f"a sound from the past was played, at {loudest:.2f}"
        page.slide("Rain", 40)
        wait_until("new rain is heard", page.is_heard)
        return True


def a_phone_call(page):
    page.press_listen()

    # Even with nothing to play, its samples aren't quite 0.
    wait_until("the synthesizer is running", lambda: not page.is_silent())
    page.tab.evaluate("wiretap.hold(); wiretap.suspend()")


def a_slow_download(page):
    page.tab.evaluate("wiretap.hold()")
    page.press_listen()


def come_back_from_a_hold_up():
    for hold_up in [a_slow_download, a_phone_call]:
        wait_until(f"nothing is saved up during {hold_up.__name__}", lambda: is_quiet_after(hold_up))


def hear_the_shown_notes(sample_rate):
    with chromium.open_tab() as tab:
        page = Page(tab)
        tab.evaluate(f"wiretap.sampleRate = {sample_rate}")
        page.press_listen()
        for slider in ["Rain", "Back left rope", "Back right rope"]:
            page.slide(slider, 100)

        # A splash may drown a note, or hit on one by chance, but not most of the time.
        def is_mostly_in_tune():
            in_tune = 0
            for _ in range(20):
                time.sleep(0.15)
                in_tune += page.is_ringing_a_shown_note()
            return in_tune >= 12

        wait_until(f"the buckets ring the notes that they show at {sample_rate}", is_mostly_in_tune)


with chromium.open_tab() as tab:
    page = Page(tab)
    listen_and_mute(page)
    take_a_phone_call(page)
    stand_in_a_downpour(page)
    sleep_through_the_end(page)

begin_with_a_poke()
come_back_from_a_hold_up()
for rate in [44_100, 48_000]:
    hear_the_shown_notes(rate)
