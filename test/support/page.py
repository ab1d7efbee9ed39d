"""Works the built page's controls, and listens to it."""
import collections
import os
import pathlib
import time

from support import chromium

# A shower's drops peak above this, and its hiss alone doesn't.
AUDIBLE = 0.08

# Anything louder didn't come through the limiter, or came through two of them.
LIMIT = 0.451

PATIENCE_SECONDS = 30

ROPES = ["Back left rope", "Back right rope", "Front left rope", "Front right rope"]

ON_CLOTH = {"x": 380, "y": 70}

Ledger = collections.namedtuple("Ledger", "on_awning in_buckets on_ground fallen")


def wait_until(what, condition):
    deadline = time.monotonic() + PATIENCE_SECONDS
    while not condition():
        assert time.monotonic() < deadline, f"gave up waiting until {what}"
        time.sleep(0.05)
    print("ok:", what)


def expect_for(seconds, what, condition):
    deadline = time.monotonic() + seconds
    while time.monotonic() < deadline:
        assert condition(), f"expected that {what}"
        time.sleep(0.05)
    print("ok:", what)


def hertz_of(note):
    semitones_above_a4 = "C D EF G A B".index(note[0]) - 9 + 12 * (int(note[1]) - 4)
    return 440 * 2 ** (semitones_above_a4 / 12)


class Page:
    def __init__(self, tab, helpers=("wiretap.js",)):
        self.tab = tab
        for helper in helpers:
            source = (pathlib.Path(__file__).parent / helper).read_text()
            tab.call("Page.addScriptToEvaluateOnNewDocument", source=source)
        tab.call("Page.navigate", url=chromium.serve(os.environ["SITE"]))
        wait_until("the page is open", lambda: tab.evaluate("!!document.querySelector('.switch')"))

    def resize(self, width, height, pixel_ratio=1):
        size = {"width": width, "height": height, "deviceScaleFactor": pixel_ratio}
        self.tab.call("Emulation.setDeviceMetricsOverride", mobile=False, **size)

    def press_listen(self):
        self._press_sound_button("Listen")

    def press_mute(self):
        self._press_sound_button("Mute")

    def _press_sound_button(self, label):
        button = "document.querySelector('.switch button')"
        assert self.tab.evaluate(f"{button}.textContent") == label, f"there's no {label} button"
        self.tab.evaluate(f"{button}.click()", is_gesture=True)

    def slide(self, label, value):
        self.tab.evaluate(f"""{{
            const slider = document.querySelector('[aria-label="{label}"]');
            slider.value = {value};
            slider.dispatchEvent(new Event('input', {{ bubbles: true }}));
        }}""")

    def texts(self, selector):
        return self.tab.evaluate(f"[...document.querySelectorAll('{selector}')].map(it => it.textContent)")

    def box_of(self, selector):
        return self.tab.evaluate(f"document.querySelector('{selector}').getBoundingClientRect().toJSON()")

    def middle_of(self, selector):
        box = self.box_of(selector)
        return {"x": box["x"] + box["width"] / 2, "y": box["y"] + box["height"] / 2}

    def touch(self, *places):
        """Puts a finger on the first place, slides it over the others, and lifts it."""
        for i, place in enumerate(places):
            kind = "touchMove" if i else "touchStart"
            self.tab.call("Input.dispatchTouchEvent", type=kind, touchPoints=[place])
            time.sleep(0.2)
        self.tab.call("Input.dispatchTouchEvent", type="touchEnd", touchPoints=[])

    def click(self, place, device, seconds=0.2):
        for kind in ["mousePressed", "mouseReleased"]:
            event = {"type": kind, "button": "left", "clickCount": 1, "pointerType": device, **place}
            self.tab.call("Input.dispatchMouseEvent", **event)
            time.sleep(seconds)

    def press_space(self):
        self.press_key(".reach", " ", 32)

    def press_key(self, selector, key, code):
        self.tab.evaluate(f"document.querySelector('{selector}').focus()")
        for kind in ["keyDown", "keyUp"]:
            self.tab.call("Input.dispatchKeyEvent", type=kind, key=key, windowsVirtualKeyCode=code)

    def hold_key(self, selector, key, code):
        """It repeats 30 times a second, for a second."""
        self.tab.evaluate(f"document.querySelector('{selector}').focus()")
        event = {"key": key, "windowsVirtualKeyCode": code}
        for i in range(30):
            self.tab.send("Input.dispatchKeyEvent", type="keyDown", autoRepeat=i > 0, **event)
            time.sleep(1 / 30)
        self.tab.call("Input.dispatchKeyEvent", type="keyUp", **event)

    def sleep_for(self, minutes):
        """Moves the date on, and not the frames' clock, as a sleeping device does."""
        self.tab.evaluate(f"{{ const now = Date.now; Date.now = () => now() + {minutes} * 60000 }}")

    def hush(self):
        """Leaves nothing dripping, the buckets empty, and some water on the ground."""
        for slider in ["Rain", "Wind"]:
            self.slide(slider, 0)
        for rope in ROPES:
            self.slide(rope, 100)
        wait_until("some water has run off", lambda: self.ledger().in_buckets + self.ledger().on_ground > 3)
        for rope in ROPES:
            self.slide(rope, 0)

        def is_still():
            before = self.ledger()
            time.sleep(2)
            return self.ledger() == before

        wait_until("nothing drips", is_still)
        self.tab.evaluate("document.querySelectorAll('.buckets button').forEach(it => it.click())")

    def time_left(self):
        return self.tab.evaluate("document.querySelector('[role=timer]')?.textContent ?? ''")

    def meter(self):
        return int(self.tab.evaluate("document.querySelector('[role=meter]').ariaValueNow"))

    def ledger(self):
        """Where the rain is, in liters."""
        texts = self.texts(".ledger dd")
        return Ledger(*(float(text.removesuffix(" L").replace(",", "")) for text in texts))

    def is_ringing_a_shown_note(self):
        pitch = self.tab.evaluate("wiretap.pitch()")
        return any(abs(pitch / hertz_of(note) - 1) < 0.015 for note in self.texts(".buckets b"))

    def peaks(self):
        """Each ear's latest peak. Whatever a step is listening for, they have to be safe."""
        peaks = self.tab.evaluate("wiretap.peaks()")
        assert all(peak <= LIMIT for peak in peaks), f"the speakers got {peaks}"
        return peaks

    def is_heard(self):
        return min(self.peaks()) > AUDIBLE

    def is_in_stereo(self):
        # The ears are read a moment apart, so even the same sound can differ once.
        return all(left != right for left, right in (self.peaks() for _ in range(5)))

    def is_silent(self):
        return self.peaks() == [0, 0]
