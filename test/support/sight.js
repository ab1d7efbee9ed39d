// Runs before the page, and helps a test to look at it.
(() => {
  // While `isStill`, a few frames go on being painted, but no time passes between them.
  const request = requestAnimationFrame;
  let stillAt = 0;
  window.requestAnimationFrame = paint => request(now => {
    if (sight.isStill) setTimeout(() => paint(stillAt), 200);
    else paint((stillAt = now));
  });

  // The picture is wiped once a frame, just before it's painted.
  const wipe = CanvasRenderingContext2D.prototype.clearRect;
  let painting = Promise.withResolvers();
  CanvasRenderingContext2D.prototype.clearRect = function (...area) {
    wipe.apply(this, area);
    painting.resolve();
    painting = Promise.withResolvers();
  };

  async function decode(png) {
    const picture = await createImageBitmap(new Blob([Uint8Array.from(atob(png), it => it.charCodeAt(0))]));
    const pen = new OffscreenCanvas(picture.width, picture.height).getContext("2d", { willReadFrequently: true });
    pen.drawImage(picture, 0, 0);
    return pen.getImageData(0, 0, picture.width, picture.height);
  }

  // The red, green and blue of each pixel of a screenshot.
  async function colorsOf(png) {
    const { data, width } = await decode(png);
    return (x, y) => [...data.subarray(4 * (y * width + x)).subarray(0, 3)];
  }

  // Chromium shades a rounded corner a level or two differently when it repaints only part of it.
  async function lookAlike(png, other) {
    const [a, b] = [await decode(png), await decode(other)];
    for (let i = 0; i < a.data.length; i++) if (Math.abs(a.data[i] - b.data[i]) > 4) return false;
    return true;
  }

  // The elements that paint something of their own. Text isn't counted, and nor is a box's backing.
  function marks() {
    return [...document.querySelectorAll("main *")].filter(it => {
      const style = getComputedStyle(it);
      const hasFill = !it.textContent && style.backgroundColor !== "rgba(0, 0, 0, 0)";
      const isMark = hasFill || style.backgroundImage !== "none" || it.matches("input, select, canvas, .glyph");
      return isMark && it.checkVisibility();
    });
  }

  window.sight = { isStill: false, restorations: 0, nextPaint: () => painting.promise, colorsOf, lookAlike, marks };
  addEventListener("contextrestored", () => (sight.restorations += 1), { capture: true });
})();
