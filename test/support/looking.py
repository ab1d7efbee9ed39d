"""Looks at the built page as it shows on the screen."""
import json

from support.page import Page


class WatchedPage(Page):
    def __init__(self, tab, helpers=()):
        super().__init__(tab, helpers=["wiretap.js", "sight.js", *helpers])

    def set_still(self, is_still):
        self.tab.evaluate(f"sight.isStill = {json.dumps(is_still)}")
        self.settle()

    def settle(self):
        for _ in range(2):
            self.tab.evaluate("sight.nextPaint()")

    def force_colors(self, scheme):
        """Turns on a high-contrast theme, which is "light" or "dark"."""
        features = {"forced-colors": "active", "prefers-color-scheme": scheme}
        media = [{"name": name, "value": value} for name, value in features.items()]
        self.tab.call("Emulation.setEmulatedMedia", features=media)

    def screenshot(self, box=None):
        clip = {"clip": {**box, "scale": 1}} if box else {}
        return self.tab.call("Page.captureScreenshot", optimizeForSpeed=True, **clip)["data"]

    def looks_like(self, screenshot, box=None):
        return self.tab.evaluate(f"sight.lookAlike('{screenshot}', '{self.screenshot(box)}')")

    def colors_at(self, points):
        """The points are in the screen's own pixels."""
        colors = f"sight.colorsOf('{self.screenshot()}')"
        return self.tab.evaluate(f"{colors}.then(at => {json.dumps(points)}.map(it => at(...it)))")
