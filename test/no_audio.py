#!/usr/bin/env -S python3 -B
"""Tests that the built page carries on, and says why it's silent, in a browser with no AudioContext."""
from support import chromium
from support.page import ON_CLOTH, Page, wait_until

with chromium.open_tab() as tab:
    page = Page(tab, helpers=["no_audio.js"])
    assert page.texts(".switch [role=alert]") == [] and len(page.texts("[role=meter]")) == 1
    page.press_listen()
    wait_until("it says so", lambda: page.texts(".switch [role=alert]") == ["This browser couldn't start the sound."])
    assert page.texts("[role=meter]") == [], "the meter is still there"
    assert page.texts(".switch button") == ["Listen"], "the button doesn't say Listen"

    fallen = page.ledger().fallen
    wait_until("the rain goes on", lambda: page.ledger().fallen > fallen)
    assert page.texts(".caption") == ["Press and drag on the cloth to push it up"]
    page.click(ON_CLOTH, "mouse")
    wait_until("a press works the broom", lambda: page.texts(".caption")[0].startswith("At the broom"))
