# Rain on the Awning

Stand under a sagging awning in the rain, and listen. Drops sound bright on taut cloth, dull on slack cloth and soft in puddles. Each puddle deepens its own hollow, steals from its neighbors and creeps toward the hem, until the hem gives way and it pours off. The page synthesizes all of its sound.

It's written in Stet, whose pages are experimental.

## How to use it

- **Listen** starts the sound, and so does your first poke. It goes on in a background tab, unless it's so faint that the browser takes the tab for silent.
- **The broom.** Press and drag on the cloth. Or tab to the picture, move with the arrow keys and hold Space.
- **The ropes.** Pull a red toggle down to lift and tighten its corner. Water runs toward the low one.
- **The buckets.** Each rings up a pentatonic scale as it fills. Drag one along the front and sides, or use the left and right arrows. Swipe it up or down, or use those arrows, to tune it. Click it to tip it out.
- **Passing showers, Buckets tip when full** and **Rain ends in** let it play by itself for an evening. Their rules are below.

Try letting out all four ropes in a downpour, waiting half a minute, and then hauling on the back two.

## The rules that it keeps

**Every drop is on the awning, in a bucket or on the ground** (water.stet and shelter.stet, in site/src/rules).

- Proved: those three amounts always add up to all that has fallen, to the milliliter. None is negative, and no bucket holds more than its capacity. In each tick the total grows by exactly the drops that struck the cloth.
- Proved: a drip that lands within three cells of a bucket goes into that bucket until it's full, and the ground gets the rest. Tipping out a bucket moves just its water to the ground.
- A drip falls for half a second. Proved: none lands sooner after the time that's noted for it, and the oldest one lands once that's up.
- Only tested: which way the water runs, noting when a drip leaves the hem, that no drip is left in the air behind a newer one, and that the page prints the right figures.
- Water that's falling from the hem counts as the awning's until it lands. The puddles that the page opens with are counted. The rain in the street, and its hiss, are scenery and aren't.

**Each impact's sound is chosen from the tension and the depth where it lands** (site/src/rules/tone.stet and site/src/audio/score.stet).

- Proved: in every tick, each drop's tone is the one for the cell that it strikes, as that cell was just before. It's soft on about 6 mm of water or more, and otherwise bright from 50% tension and dull below that. A bright drop's splash is at least 1 kHz above any other kind's, and a soft tone is quieter than any tone on cloth. At the same tension, more water never gives a louder tone.
- Proved: each drop is scored as a sound of its own, with its tone's splash and length, and a starting pitch within a quarter of its tone's. For the same drop at the same depth, more tension raises that sound's pitch.
- Proved: the synthesizer takes on every sound that it's sent. When it makes room for a block of samples, it leaves a sound out only if more than 128 are due, and all that are kept are at least as loud. That supposes that their levels are numbers. Telling when a sound is due, and playing it until it fades, are only tested.
- Only tested: working out the tension, a sound's level, that the page sends each drop's sound to the synthesizer, and that the samples measure as bright, dull or soft, and at the right pitch. Bright against dull, and pitch, are measured at 8,000 to 96,000 samples a second. It's also only tested that a fat drop is louder and a little lower.
- Only tested: that a downpour crowds out no new drop, at 60, 20 and 4 frames a second. On a slower page than that, the rain itself slows down.

**Even the heaviest downpour stays under a safe level** (synth.stet and limiter.stet, in site/src/audio). The safe level limits the peak. A downpour's average is tested, and has no limiter of its own.

- Proved: whatever the synthesizer is asked to play, it never panics, and every sample that it writes is a number within half of full scale (-6 dBFS). That holds because each sample is checked as it's written, and would be clipped.
- Proved: the limiter and the volume leave both ears within 0.451 of full scale, given any mix of up to a million times full scale.
- Only tested: that everything goes through the limiter, so that nothing is clipped; that quiet sounds are left alone; and that a full downpour averages under -18 dBFS. Silence would satisfy both proofs, so it's the tests that show that there's any sound.
- How loud that is in your ears still depends on your device's volume.

It's also proved that no two buckets stand under the same part of the hem, and that a bucket's step on the scale never falls as it fills, and rises with each fifth of its capacity. That each bucket plays its own step, at the right pitch, is only tested, as are the cloth's movement, the picture and the controls.

The proofs stop at the synthesizer's samples, and a page test's audio thread makes none. So test/speakers.py runs the built page in Chromium in real time, and listens to what site/src/output.stet sends to the speakers. It tests that the rain is heard in stereo, that the meter moves, that Mute and a volume of 0 silence it, that a first poke starts it from any device, that a poke brings back suspended sound, that nothing is saved up while the sound is held up, that the buckets ring the notes that they show, and that a downpour stays within 0.451, even after Mute and Listen are pressed in quick turns. It also sleeps through a countdown, by moving the date on, and hears the awning drip afterward. No real sleep and no other browser has been tried, and the sound was tuned by measurement and not by ear.

**What you do is heard once, and within half a second,** at 12 frames a second or more, however long the page has played (site/src/output.stet). That covers each ring, thump, slosh and change of Volume.

- Only tested, by test/promptness.py and slow/long_play.py, which slow the built page down and time what reaches the speakers.
- Sound that the browser holds up, while it's starting the sound or has suspended it, isn't saved for later. Only the thump of the poke that starts it is kept, and that can be later than half a second.

Checked at run time: that the page sends a volume from 0 to 1. So are the indexes and sums in the simulation and the picture, which aren't proved never to panic.

## Tuning a bucket

**A step leaves a bucket with the least water, in whole milliliters, that rings the next note up or down.** The difference comes from the pool on the ground, or goes there. Up on a full bucket moves no water, and nor does Down on its lowest note. The rain goes on filling a tuned bucket.

- If the ground has too little for the whole step, as it has when the page opens, Up moves no water. Tuning can't make water, since every drop is accounted for.
- The page then says "Too little water on the ground", to a screen reader too, for three seconds or until the next step. It doesn't say so for a full bucket.
- A key that's held down is one press, and makes one step.
- A drag is a swipe if it has gone more up or down than sideways when it's first over six pixels from where it began. It makes one step that way when it's let go, wherever it has gone since, and none if it's interrupted. It neither moves nor tips the bucket.
- Proved (shelter.stet): a step goes exactly one note that way, and no less water rings that note. It moves no water just when the scale ends there or the ground has too little. What the bucket gains, the ground loses, and the awning and All that fell are untouched. The ground is found to have too little just when Up leaves a bucket that isn't full as it was.
- Only tested: which note each amount rings, telling a swipe from a drag or a click, the keys, and that the level, the label, the figures and the words about the ground follow.

**Tuning one bucket never moves another, or changes its water.** That's proved once the page has picked the bucket.

**A press goes to the bucket that shows at that point,** mouth and rim included, even while it's being tipped, or to the one whose label is there. Where none shows, a near miss may still count. That's only tested, by test/buckets.py, which compares the picture's pixels with what takes the pointer.

**Every label can be read, and is plainly its own bucket's.** If nearer buckets leave too little room on it, the label becomes a flag in the bucket's color, on a pole that stands on its rim (site/src/picture/labels.stet). That's only tested, in drawn lineups at 1280 by 800, 390 by 800 and 844 by 390.

**A bucket always rings the note that its label shows.** Each press or swipe rings it once, at the note that it ends on, even if no water moved. There's no slosh, and it never starts the sound.

- Proved (score.stet): a bucket's chime begins with the pitch of the note for the water that it holds.
- Only tested: that a drip or a step plays that bucket's chime, that a step plays it once and after the water has moved, that a note's name matches its pitch, and that the label shows that note.
- A chime that's already been sent plays out at its own pitch, even if the bucket is tuned or tipped meanwhile.

## Playing by itself

Three controls keep the page changing, and end it. Each takes effect at once, works when muted or in a background tab, and never starts the sound. All are off at first.

The proofs below cover one update at a time, from the clock's last reading to its new one. It's only tested that the page reads the clock, that time is counted just once from update to update, and that the simulation gets the rain that these rules choose.

**The rain is never stronger than the Rain slider's setting.** With Passing showers on, its strength wanders between the setting and a quarter of that, rounded up. It moves two points a second at most, and reaches both ends in any ten minutes. The switch and the slider both put it back at the setting. The handle stays put, while its word, the drops and the street follow what's falling.

- Proved (showers.stet and evening.stet, in site/src/rules): the strength stays between those ends, and is the setting while the switch is off. What falls is never more than the setting. Each move is one point, and begins a rest of at least 0.8 seconds.
- Only tested: that it moves at all, how fast it moves by the clock, that it reaches both ends on a page that gets a turn each second, and that spells are uneven.

**A bucket tips itself only when it's full,** and has been for three seconds with Buckets tip when full on. One that's held, by a pointer or by Space, waits until it's let go. One that's tuned up to Full waits like any other. Emptying it, tuning it down or turning the switch off cancels the wait. The wait goes on through the last five minutes, so a bucket may tip as soon as the ending is called off.

- Proved (tipper.stet and evening.stet): a bucket is chosen to tip exactly when the switch is on, it's full, its wait has reached three seconds, it isn't held, and it isn't the last five minutes.
- Only tested: that the wait takes three seconds by the clock, that the page knows which buckets are held, that tuning begins or ends a wait at once, and that the chosen ones tip as they do for a click.

**Left alone in the last five minutes of Rain ends in, the rain never grows stronger, and no drop falls after 0:00.** In those minutes the showers stop wandering, no bucket tips itself, and what falls is the strength times the time left over five minutes, rounded up. At 0:00 Rain goes to 0, both switches go off, and the choice returns to Never.

- Proved (countdown.stet and evening.stet): however the clock moves in those minutes, the rain never grows stronger, the showers stand still and no bucket tips itself. At 0:00 the rain and all three controls go off, and with no rain there's no drop. The fade's formula is worked out correctly.
- Only tested: that the rain really follows that formula and dies away, the three lengths, and the time that's shown.

**The countdown keeps real time,** even while the device sleeps, and missed rain is never made up. Very faint or muted rain may stall in a background tab, since the browser all but stops a silent tab's timers, but the countdown loses no time by it.

- It goes by the device's clock. Setting that back gives no time back, and setting it forward counts as a sleep.
- The ledger is redrawn five times a second, as always, so after a sleep it may catch up by a fifth of a second of rain.
- Proved: in each update, the time left falls by just as much as the clock has moved on.
- Only tested: that waking brings no more rain than any slow frame, which is a quarter of a second of it.

## Seeing it

- **If the browser's graphics restart,** the whole picture comes back by itself, and the water and the controls carry on. test/graphics_restart.py tests that by ending Chromium's graphics process.
- **In a high-contrast theme,** the picture and the ropes keep their own colors, and the meter and the bars take the theme's. test/high_contrast.py tests that in Chromium's emulated themes, light and dark.

## Its limits

- A nearer bucket may hide part of another.
- Setting the device's clock forward counts as a sleep, even if that's to put it right.
- A scroll that begins on a slider may move it.
- Very faint rain may stall in a background tab.
- The button still says Mute while the browser has suspended the sound. A poke brings the sound back.

## The code

    stet run --watch    # serves it at http://127.0.0.1:8080, and needs Node 22.15 or later
    stet test           # the page tests need Chromium
    stet test --scripts # also looks at the built page and listens to it, which needs Python 3.10 or later
    stet build && SITE=site/tmp/site slow/long_play.py # listens to a slow page for nine minutes
    stet prove
    stet release        # writes the site to site/dist, which needs https for its sound

In site/src:

- rules/ is the simulation, and knows nothing of the page. Begin with shelter.stet. The physics only proposes where water should go, and water.stet moves it. evening.stet has what the page does by itself.
- audio/ turns what happened into sounds, and sounds into samples.
- picture/ paints the canvas, and places the buckets' labels.
- state.stet joins those three, and the files beside it are the controls.

The page uses Stet's look, icons and tooltips. It leaves out extra/data_table, since its figures are a few fixed labels with nothing to sort; extra/sortable, since a bucket is dragged to a place and not into an order; extra/gestures, since nothing pans or zooms, and a swipe goes by how it sets off and not by its speed; widgets/shortcuts, since its keys belong to the focused control, and Space is held; and widgets/toasts, since a toast lies over the controls, takes the pointer and stays while that's on it, which the words about the ground mustn't. The switches and the choice of length are the browser's own, as Stet's guide advises.
