"""Times how soon the built page is heard, at a chosen frame rate."""
import time

from support.page import LIMIT, Page, wait_until

PROMPT_SECONDS = 0.5

# A ring, a thump and a slosh all begin louder than this, and have died away a second later.
STRUCK = 0.04

WHITE = '[aria-label="Tip out the white bucket"]'


def strikes_in(log):
    """The times at which the sound leaps up after a lull."""
    loud = [at for at, peak in log if peak > STRUCK]
    return [at for before, at in zip([-1] + loud, loud) if at - before > 0.15]


class TimedPage(Page):
    def __init__(self, tab):
        tab.call("Page.setBypassCSP", enabled=True)  # The page's policy would refuse the logger.
        super().__init__(tab, helpers=["wiretap.js", "stopwatch.js"])

        # A small picture is quick to paint, so it's `slow_to` that sets the frame rate.
        self.resize(390, 400)
        self.slide("Volume", 100)

    def slow_to(self, frames_a_second):
        self.tab.evaluate(f"stopwatch.framesASecond = {frames_a_second}")

    def listen(self):
        self.press_listen()
        wait_until("the synthesizer is running", lambda: not self.is_silent())

    def press_down(self):
        self.press_key(WHITE, "ArrowDown", 40)

    def poke(self):
        self.click({"x": 195, "y": 100}, "mouse", seconds=0)

    def take_log(self):
        log = self.tab.evaluate("stopwatch.takeLog()")
        assert all(peak <= LIMIT for _, peak in log), "the speakers got more than the safe level"
        return log

    def log_of(self, act, seconds):
        """What's heard in the seconds after `act`, with the times counted from then."""
        act()
        began = self.tab.evaluate("stopwatch.actedAt")
        time.sleep(max(began + seconds - time.time(), 0))
        return [(at - began, peak) for at, peak in self.take_log() if at > began]

    def expect_one_prompt_sound(self, what, act, seconds=1.0):
        strikes = strikes_in(self.log_of(act, seconds))
        assert len(strikes) == 1, f"{what} was heard {len(strikes)} times"
        assert strikes[0] < PROMPT_SECONDS, f"{what} was heard after {strikes[0]:.2f} s"
        print(f"ok: {what} is heard after {strikes[0]:.2f} s")

    def expect_prompt_volume(self, volume, act=None, seconds=0.7):
        """Even with nothing to play, the samples are quite 0 only at a volume of 0."""
        log = self.log_of(act or (lambda: self.slide("Volume", volume)), seconds)
        last_wrong = max((at for at, peak in log if (peak == 0) != (volume == 0)), default=0)
        assert last_wrong < PROMPT_SECONDS, f"Volume {volume} took {last_wrong:.2f} s or more"
        print(f"ok: Volume {volume} takes {last_wrong:.2f} s")
