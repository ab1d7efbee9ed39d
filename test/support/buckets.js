// Tells which bucket shows at a point by the picture's own pixels, and not by any of its geometry.
(() => {
  const paints = { red: [214, 78, 66], yellow: [232, 184, 62], green: [78, 172, 120], white: [222, 228, 232] };
  const names = Object.keys(paints);
  const mix = (from, to, share) => from.map((level, i) => level + (to[i] - level) * share);
  const buttonOf = name => document.querySelector(`[aria-label="Tip out the ${name} bucket"]`);

  // An empty bucket has its rim's color, its mouth's, and every shade down its side.
  const shadesOf = paint => [
    mix([17, 26, 37], paint, 0.25),
    ...Array.from({ length: 76 }, (_, percent) => mix(paint, [10, 16, 28], percent / 100)),
  ];
  const shades = names.map(name => [name, shadesOf(paints[name])]);
  const known = new Map();

  function bucketIn(color) {
    const isNear = shade => shade.every((level, i) => Math.abs(level - color[i]) < 3);
    const key = color.join();
    if (!known.has(key)) known.set(key, color[3] === 255 && shades.find(([, all]) => all.some(isNear))?.[0]);
    return known.get(key);
  }

  function look() {
    const canvas = document.querySelector("#picture");
    const { width, height } = canvas;
    const pen = new OffscreenCanvas(width, height).getContext("2d", { willReadFrequently: true });
    pen.drawImage(canvas, 0, 0);
    const { data } = pen.getImageData(0, 0, width, height);
    const at = (x, y) => bucketIn(data.subarray(4 * (Math.floor(y) * width + Math.floor(x))).subarray(0, 4));

    // An edge could be either's, so it's neither's.
    const sides = [[-1, 0], [1, 0], [0, -1], [0, 1]];
    const showsAt = (x, y) => at(x, y) && sides.every(([dx, dy]) => at(x + dx, y + dy) === at(x, y)) && at(x, y);
    return { width, height, showsAt };
  }

  // The boxes of the letters themselves, which may be taller than their lines.
  const wordsOf = name => [...buttonOf(name).querySelectorAll("b, small")].map(line => {
    const range = new Range();
    range.selectNodeContents(line);
    return range.getBoundingClientRect();
  });

  const isNear = (box, x, y, by) => box.left - by < x && x < box.right + by && box.top - by < y && y < box.bottom + by;

  // Where a press would miss the bucket that shows there, or whose label does.
  function wrongPresses() {
    const { width, height, showsAt } = look();
    const words = names.flatMap(name => wordsOf(name).map(box => [name, box]));
    const [wrong, step] = [[], Math.ceil(width / 400)];
    for (let y = Math.floor(height / 2); y < height - 1; y += step) {
      for (let x = 1; x < width - 1; x += step) {
        const labelsWithin = by => words.filter(([, box]) => isNear(box, x, y, by)).map(([name]) => name);
        const name = labelsWithin(-1)[0] ?? showsAt(x, y);
        if (!name) continue;

        // A label's edge could be either's too.
        const pressed = document.elementFromPoint(x + 0.5, y + 0.5);
        if (![name, ...labelsWithin(1.5)].some(it => buttonOf(it).contains(pressed))) wrong.push(`${name} at (${x}, ${y})`);
      }
    }
    return wrong;
  }

  const overlap = (a, b) => a.left < b.right && b.left < a.right && a.top < b.bottom && b.top < a.bottom;

  // What keeps any label from being read, or from being plainly its own bucket's.
  function wrongLabels() {
    const { width, height, showsAt } = look();

    // Each is tried with an amount as wide as any.
    const amounts = names.map(name => buttonOf(name).querySelector("small").firstChild);
    const shown = amounts.map(text => text.data);
    for (const text of amounts) text.data = "10.0 L";
    const wrong = names.flatMap(name => {
      const [words, label] = [wordsOf(name), document.querySelector(`#bucket-${name}`)];
      const others = names.filter(other => other !== name);
      const ropes = [...document.querySelectorAll(".scene input")].map(it => it.getBoundingClientRect());
      const beneath = new Set(words.flatMap(box => pointsIn(box).map(point => showsAt(...point))));
      return Object.entries({
        "is cut off": words.some(box => box.left < 0 || box.right > width || box.top < 0 || box.bottom > height),
        "is too small": words.some(box => box.height < 10),
        "is over another": others.flatMap(wordsOf).some(other => words.some(box => overlap(box, other))),
        "is over a rope": ropes.some(rope => words.some(box => overlap(box, rope))),
        "is over another bucket": others.some(other => beneath.has(other)),
        "isn't on its bucket, or tied to it": !beneath.has(name) && !isTiedTo(name, label, showsAt),
      }).filter(([, isWrong]) => isWrong).map(([fault]) => `${name}'s ${fault}`);
    });
    amounts.forEach((text, i) => (text.data = shown[i]));
    return wrong;
  }

  function pointsIn(box) {
    const steps = (from, to) => Array.from({ length: to - from }, (_, i) => from + i);
    return steps(box.left, box.right).flatMap(x => steps(box.top, box.bottom).map(y => [x, y]));
  }

  // Whether a label has its bucket's color, and a line from it ends where that bucket shows.
  function isTiedTo(name, label, showsAt) {
    const [box, line] = [label.getBoundingClientRect(), getComputedStyle(label, "::before")];
    const [x, y] = [box.left + parseFloat(line.left), box.bottom + parseFloat(line.height)];
    const end = pointsIn({ left: x - 4, right: x + 6, top: y - 3, bottom: y + 5 }).map(point => showsAt(...point));
    return getComputedStyle(label).backgroundColor === `rgb(${paints[name].join(", ")})` && end.includes(name);
  }

  function pressKey(name, key, times) {
    for (let i = 0; i < times; i++) buttonOf(name).dispatchEvent(new KeyboardEvent("keydown", { key, bubbles: true }));
  }

  window.buckets = { pressKey, tip: name => buttonOf(name).click(), wrongPresses, wrongLabels };
})();
