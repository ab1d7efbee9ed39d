# Rain on the Awning

Stand under a sagging awning in the rain, and listen. Drops sound bright on taut cloth, dull on slack cloth and soft in puddles. Each puddle deepens its own hollow, steals from its neighbors and creeps toward the hem, until the hem gives way and it pours off. The page synthesizes all of its sound.

It's written in Stet, whose pages are experimental.

## How to use it

- **Listen** starts the sound, and so does your first poke. It goes on in a background tab.
- **The broom.** Press and drag on the cloth. Or tab to the picture, move with the arrow keys and hold Space.
- **The ropes.** Pull a red toggle down to lift and tighten its corner. Water runs toward the low one.
- **The buckets.** Each rings up a pentatonic scale as it fills. Drag one along the front and sides, or use the left and right arrows. Click it to tip it out.

Try letting out all four ropes in a downpour, waiting half a minute, and then hauling on the back two.

## The rules that it keeps

**Every drop is on the awning, in a bucket or on the ground** (site/src/rules/water.stet).

- Proved: those three amounts always add up to all that has fallen, to the milliliter. None is negative, and no bucket holds more than its capacity. In each tick the total grows by exactly the drops that struck the cloth.
- Only tested: which way the water runs, which bucket is below a drip, and that the page prints the right figures.
- Water that's falling from the hem counts as the awning's for the half second until it lands. The puddles that the page opens with are counted. The rain in the street, and its hiss, are scenery and aren't.

**Each impact's sound is chosen from the tension and the depth where it lands** (site/src/rules/tone.stet).

- Proved: a drop's tone is the one for the cell that it strikes, as that cell was just before. It's soft on about 6 mm of water or more, and otherwise bright from 50% tension and dull below that. A bright drop's splash is at least 1 kHz above any other kind's, and a soft tone is quieter than any tone on cloth. At the same depth, more tension raises the pitch. At the same tension, more water is never louder.
- Only tested: working out the tension, and turning a tone into samples that measure as bright, dull or soft. A fat drop is also played louder and a little lower.

**Even the heaviest downpour stays under a safe level** (site/src/audio/synth.stet).

- Proved: whatever the synthesizer is asked to play, every sample that it writes is a number within half of full scale (-6 dBFS).
- Only tested: that the limiter gets there without clipping, and that a full downpour averages under -18 dBFS.
- How loud that is in your ears still depends on your device's volume.

It's also proved that no bucket stands in another, and that a bucket's step on the scale never falls as it fills, and rises with each fifth of its capacity. The pitch that's played for a step is only tested, as are the cloth's movement, the picture and the controls.

The page tests check what's sent to the synthesizer, but not its connection to the speakers or the level meter, in site/src/output.stet. Those were measured by hand in Chromium, where a full downpour peaked at 0.43 of full scale. No other browser has been tried, and the sound was tuned by measurement and not by ear.

## The code

    stet run --watch    # serves it at http://127.0.0.1:8080, and needs Node 22.15 or later
    stet test           # the page tests need Chromium
    stet prove
    stet release        # writes the site to site/dist

In site/src:

- rules/ is the simulation, and knows nothing of the page. Begin with shelter.stet. The physics only proposes where water should go, and water.stet moves it.
- audio/ turns what happened into sounds, and sounds into samples.
- picture/ paints the canvas.
- state.stet joins those three, and the files beside it are the controls.

The page uses Stet's look, icons and tooltips. It leaves out extra/data_table, since its figures are a few fixed labels with nothing to sort; extra/sortable, since a bucket is dragged to a place and not into an order; extra/gestures, since nothing pans or zooms; and widgets/shortcuts, since its keys belong to the focused control, and Space is held.
