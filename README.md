# Rain on the Awning

This is a web page for people who like sheltering from rain. You stand under a sagging awning and listen, as drops sound bright on taut cloth, dull on slack cloth and soft in puddles. Each puddle deepens its own hollow, steals from its neighbors and creeps toward the hem, until it pours off into buckets that ring as they fill. The page synthesizes all of its sound.

## Running it

The page is written in Stet, whose pages are experimental. You need Stet, and Node 22.15 or later. Run this in the project's folder, and open http://127.0.0.1:8080.

    stet run --watch

To publish the page, run `stet release`, and serve site/dist over https, which its sound needs.

## Playing it

- **Listen** starts the sound, and so does your first poke. The sliders set the rain, the wind and the volume.
- **The broom** pokes the cloth when you press and drag on it. You can also tab to the picture, aim with the arrow keys and hold Space.
- **A rope** lifts and tightens its corner when you pull its red toggle down. Water runs toward the low corner.
- **A bucket** tips out when you click it. To move it along the front and sides, drag it or use the left and right arrows. To tune it, swipe it up or down, or use those arrows.
- **Passing showers, Buckets tip when full** and **Rain ends in** let the page play by itself for an evening.

Try this first.

1. Press Listen, slide Rain to the top, and pull both back toggles right down. The puddles pour over the front, and the buckets ring.
2. When "On the ground" passes 10 L, slide Rain and Wind to 0, and push all four toggles right up. Wait ten seconds for the drips to stop.
3. Click the green bucket. It tips out, and its label reads "A3 0.0 L".
4. Swipe up on it. It rings, its label reads "C4 1.4 L", and the ground has lost 1.429 L.

For a flood, let out all four ropes in a downpour, wait half a minute, and then haul on the back two.

## Its rules

Each subject below says which rules are proved for every input, and which are only tested. The cloth's movement, the picture and the controls are only tested. The indexes and sums in the simulation and the picture are checked at run time, and aren't proved never to panic.

### The water

Every drop is on the awning, in a bucket or on the ground. A drip counts as the awning's for the half second that it takes to fall. The puddles that the page opens with are counted, but the rain in the street and its hiss are only scenery.

These rules are proved:

- The three amounts add up to all that has fallen, to the milliliter. None is negative, and no bucket holds more than its capacity.
- In each tick, which is a sixtieth of a second, the total grows by exactly the drops that struck the cloth.
- No drip lands less than half a second after the time that's noted for it, and the oldest lands once that's up.
- A drip that lands within three cells of a bucket goes into it until it's full, and the ground gets the rest. The cloth is 49 cells wide, and no two buckets stand under the same part of its hem.
- Tipping out a bucket moves just its water to the ground.

Tests alone check which way the water runs, that the time is noted when a drip leaves the hem, that no drip is left in the air behind a newer one, and that the page prints the right figures.

### The sound of a drop

These rules are proved:

- Each drop's tone is chosen from the cell that it strikes, as that cell was just before. It's soft on about 6 mm of water or more. Otherwise it's bright from 50% tension, and dull below that.
- A bright drop's splash is at least 1 kHz above any other kind's. A soft tone is quieter than any tone on cloth, and at the same tension, more water never gives a louder tone.
- Each drop is scored as a sound of its own, with its tone's splash and length, and a starting pitch within a quarter of its tone's. For the same drop at the same depth, more tension raises that pitch.
- The synthesizer takes on every sound that it's sent. It leaves one out only if more than 128 are due in a block of samples, and then all that it keeps are at least as loud, provided that their levels are numbers.

These are only tested:

- The tension and each sound's level are worked out correctly, and a fat drop is louder and a little lower.
- The page sends each drop's sound to the synthesizer, which plays it from when it's due until it fades.
- The samples measure as bright, dull or soft, and at the right pitch. Bright against dull, and the pitch, are measured at 8,000 to 96,000 samples a second.
- A downpour crowds out no new drop, at 60, 20 and 4 frames a second. On a slower page than that, the rain itself slows down.

### The safe level

Even the heaviest downpour stays under a safe peak level, though how loud that is in your ears depends on your device's volume.

These rules are proved:

- Whatever the synthesizer is asked to play, it never panics, and every sample is a number within half of full scale (-6 dBFS). That holds because each sample is checked as it's written, and would be clipped.
- The limiter and the volume leave both ears within 0.451 of full scale, given any mix of up to a million times full scale. That the page sends a volume from 0 to 1 is checked at run time.

These are only tested:

- There is any sound at all, since silence would satisfy both proofs.
- Everything goes through the limiter, so nothing is clipped, even after Mute and Listen are pressed in quick turns. Quiet sounds are left alone.
- A full downpour averages under -18 dBFS. The average has no limiter of its own.

### Hearing it

The proofs stop at the synthesizer's samples, so these rules are only tested:

- The rain is heard in stereo, and moves the meter. Mute silences it, and so does a volume of 0. A first poke starts it from any device.
- Each ring, thump, slosh and change of Volume is heard once, and within half a second, at 12 frames a second or more, however long the page has played.
- Sound that the browser holds up, while it's starting the sound or has suspended it, isn't saved for later. So a ring may be dropped while the sound is starting. Only the first poke's thump is kept, which may take over half a second, and is dropped too if the start takes over 30 frames.
- While the browser has suspended the sound, the button still says Mute. A poke brings the sound back.
- The sound goes on in a background tab. Very faint or muted rain may stall there, since the browser all but stops the timers of a tab that it takes for silent.

### The buckets

A bucket rings up a pentatonic scale as it fills, and tuning moves it a step along that scale. These rules are proved, once the page has picked the bucket:

- Its note never falls as it fills, and rises with each fifth of its capacity. Its chime begins with the pitch of the note for the water that it holds.
- A step leaves it with the least water, in whole milliliters, that rings the next note up or down. The difference comes from the pool on the ground, or goes there. No bucket moves, no other bucket's water changes, and the awning and "All that fell" are untouched.
- A step moves no water just when it's Up on a full bucket, Down on the lowest note, or Up with too little on the ground for the whole step. The ground is found to have too little in just that last case.

These are only tested:

- Each amount rings the right note, and a note's name matches its pitch. A drip or a step rings the note that the bucket's label shows, though a chime that's already been sent plays out at its own pitch.
- Each step, by key or by swipe, rings the bucket once, at the note that it ends on, even if no water moved. It makes no slosh, and never starts the sound. The level, the label and the figures follow it, and the rain goes on filling the bucket.
- If the ground has too little, as it has when the page opens, the page says "Too little water on the ground", to a screen reader too, for three seconds or until the next step.
- A key that's held down makes one step.
- A drag is a swipe if it has gone more up or down than sideways when it's first over six pixels from where it began. It makes one step that way when it's let go, wherever it has gone since, and none if it's interrupted. It neither moves nor tips the bucket.
- A press goes to the bucket that shows at that point, mouth and rim included, even during a tip, or to the one whose label is there. Where none shows, a near miss may still count.
- A nearer bucket may hide part of another, but every label can be read, and is plainly its own bucket's. A label with too little room becomes a flag in the bucket's color, on a pole that stands on its rim. That's tried in windows of 1280 by 800, 390 by 800 and 844 by 390.

### Playing by itself

The three controls are off at first. Each takes effect at once, works when muted or in a background tab, and never starts the sound.

The proofs here cover one update at a time, from the clock's last reading to its new one. Tests alone check that the page reads the clock, that time is counted just once, and that the simulation gets the rain that these rules choose.

**Passing showers** makes the rain's strength wander.

- It's proved that the rain is never stronger than the Rain slider's setting. The strength stays between the setting and a quarter of that, rounded up, and is the setting while the switch is off. Each move is one point, and begins a rest of at least 0.8 seconds.
- It's only tested that the strength does move, by two points a second at most, in uneven spells, and reaches both ends in any ten minutes if the page gets a turn each second. The switch and the slider both put it back at the setting. The handle stays put, while its word, the drops and the street follow what's falling.

**Buckets tip when full** empties a bucket that has been full for three seconds with the switch on.

- It's proved that a bucket is chosen to tip exactly when the switch is on, it's full, its wait has reached three seconds, it isn't held, and the rain isn't in its last five minutes.
- It's only tested that the wait takes three seconds by the clock, that a pointer or Space holds a bucket until it's let go, and that the chosen ones tip as they do for a click. Tuning a bucket up to Full begins its wait at once. Emptying it, tuning it down or turning the switch off cancels the wait. The wait goes on through the last five minutes, so a bucket may tip as soon as the ending is called off.

**Rain ends in** counts down from 15, 30 or 60 minutes, and fades the rain over the last five.

- It's proved that the time left falls by just as much as the device's clock has moved on. Left alone in the last five minutes, the rain never grows stronger and the showers stand still, however the clock moves. The fade is the strength times the time left over five minutes, rounded up. At 0:00 Rain goes to 0, both switches go off, the choice returns to Never, and no more drops fall.
- It's only tested that the rain really follows the fade and dies away, and that the three lengths and the time that's shown are right. The countdown loses no time while the device sleeps or a tab stalls. Setting the clock back gives no time back, and setting it forward counts as a sleep, even if that's to put it right.
- It's also only tested that missed rain is never made up. Waking brings a quarter of a second of rain at most, as any slow frame may. The figures are redrawn five times a second, so they may then catch up by a fifth of a second.

### Seeing it

These rules are only tested:

- If the browser's graphics restart, the whole picture comes back by itself, and the water and the controls carry on.
- In a high-contrast theme, light or dark, the picture and the ropes keep their own colors, and the meter and the bars take the theme's.

On a touch screen, a scroll that begins on a slider may move it.

## Working on it

    stet prove           # proves the claims
    stet test            # runs the tests, and needs Chromium
    stet test --scripts  # also runs the scripts in test/, and needs Python 3.10 or later
    stet build && SITE=site/tmp/site slow/long_play.py  # listens to a slow page for nine minutes

A page test's audio thread makes no samples, so the scripts run the built page in Chromium in real time, listen to what reaches the speakers, and look at its pixels. They emulate a sleep and the high-contrast themes, and end Chromium's graphics process. No real sleep and no other browser has been tried, and the sound was tuned by measurement and not by ear.

The code is in site/src.

- rules/ is the simulation, and knows nothing of the page. Begin with shelter.stet. The physics only proposes where water should go, and water.stet moves it. evening.stet has what the page does by itself.
- audio/ turns what happened into sounds, and sounds into samples.
- picture/ paints the canvas, and places the buckets' labels.
- state.stet joins those three, output.stet feeds the speakers, and the files beside them are the controls.
- testing/ has what the page tests share.

Claims, spec functions and tests write out figures and sums that the code also has. Keep them apart, or one slip would change both the code and its check.

The page uses Stet's look, icons and tooltips. The switches and the choice of length are the browser's own, as Stet's guide advises. It leaves out these parts:

- extra/data_table isn't needed for a few fixed figures with nothing to sort.
- extra/sortable drags things into an order, but a bucket is dragged to a place.
- extra/gestures is for panning and zooming, and its swipes go by speed, where a bucket's go by how they set off.
- widgets/shortcuts doesn't suit keys that belong to the focused control, or a Space that's held.
- widgets/toasts would lie over the controls, take the pointer and stay while that's on it, which the words about the ground mustn't.
