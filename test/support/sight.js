// Runs before the page, and helps a test to look at it.
(() => {
  // While `isStill`, frames go on being painted, but no time passes between them.
  const request = requestAnimationFrame;
  let stillAt = 0;
  window.requestAnimationFrame = paint => request(now => paint(sight.isStill ? stillAt : (stillAt = now)));

  // The red, green and blue of each pixel of a screenshot.
  async function colorsOf(png) {
    const picture = await createImageBitmap(new Blob([Uint8Array.from(atob(png), it => it.charCodeAt(0))]));
    const pen = new OffscreenCanvas(picture.width, picture.height).getContext("2d", { willReadFrequently: true });
    pen.drawImage(picture, 0, 0);
    const { data } = pen.getImageData(0, 0, picture.width, picture.height);
    return (x, y) => [...data.subarray(4 * (y * picture.width + x)).subarray(0, 3)];
  }

  window.sight = { isStill: false, restorations: 0, colorsOf };
  addEventListener("contextrestored", () => (sight.restorations += 1), { capture: true });
})();
