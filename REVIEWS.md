# Reviews

## 2027-01-08, of commit 8550fbb

I ran the built page in headless Chromium, with mouse, pen, key and emulated touch input, and measured what it sent to the speakers. It has three bugs.

### 1. Below 60 frames a second, tuning rings later and later, and some presses never ring

**Input.** Open the page where it can't quite keep up. Here a window of 1920 by 1080 was enough, at 45 frames a second. Set Rain and Wind to 0, let out all four ropes, and wait until nothing drips. Set Volume to 100 and press Listen. Focus the white bucket, and press Down 30 times, 2.5 seconds apart. On its lowest note, each press should ring and move no water.

**Right answer.** 30 prompt rings. TICKET.md has people tune "at once", and says "Each press or swipe rings the bucket once" and "A bucket always rings the note that its label shows".

**What it did.** The delay built up from press to press, though the page was left alone in between. Then one press made no sound at all, and the delay began again from little.

| Window | Frames a second | Rings for 30 presses | Longest delay |
|-|-|-|-|
| 800 by 600 | 60 | 30 | under 0.05 s |
| 1920 by 1080 | 45 | 29 | 0.7 s |
| 390 by 800, with the processor slowed four times in DevTools | 19 | 28 | 1.6 s |

In the last row the delays began 0.23, 0.39, 0.53, 0.77, 0.93, 1.06, 1.31, 1.47, 1.57 and 1.64 s, and the eleventh press never rang. It also happened at 1280 by 800 and 52 frames a second, with Up and Down over a wet ground, where the delay reached 0.6 s. In another run at that size, 0.4 s after a step, red showed G3 and was still ringing E3. I found no sound lost in 45 seconds of rain with no presses, at any of the three sizes in the table.

### 2. A press in a bucket's mouth tunes, moves or empties the bucket behind it

**Input.** At 1280 by 800, with Rain at 0 and plenty on the ground, drag white to the back left spot, and red as far left as it then goes. Tune white to G4 (2.2 L) and red to C4 (11.4 L). Press in the very middle of white's painted mouth, at (91, 506). Move 40 pixels up, and let go. Then click there. Then drag from there, 300 pixels to the right.

**Right answer.** White goes to A4, then tips out, then moves, and red is untouched. Only white shows at that point, and TICKET.md says "Tuning one bucket never moves another, or changes its water".

**What it did.** White never changed. The swipe took red to D4 (13.7 L), the click emptied red, and the drag moved red. A finger's swipe at 390 by 800 also tuned red. About the upper two thirds of the mouth is affected, with its rim. With no bucket behind, a swipe from there does nothing: try green at (762, 475) where it first stands, or any of the four by finger at 844 by 390.

### 3. On a phone, the labels of buckets along one side are printed over each other

**Input.** At 390 by 800, move white, then red, then yellow as far left as each goes. Tune each up three notes.

**Right answer.** Each note and amount can be read, since they're what someone tunes by.

**What it did.** Red's "G3 6.8 L" and yellow's "C4 5.1 L" overlap, so that neither amount can be read. With green there too, three labels are piled up. At 1280 by 800 the four only touch.

### For the owner to decide

- **Up does nothing at first, and the page doesn't say why.** README.md says that a step needs enough water on the ground. On a page that I left alone, Up on white, which needs the least, failed at 20 seconds and worked at 25. Before Listen there's no ring either, so the control that the hint offers looks broken. Should the page open with a pool, or say that the ground is too dry?
- **Putting the device's clock right can end the rain at once.** With 14:57 left, I set the date back an hour and then forward again, and the rain stopped with no fade. README.md allows that.
- **A nearer bucket can hide most of one behind it,** as in bug 3. Does "Every bucket should show whole at every spot" rule that out?

### What else I tried

- These were right: every bucket's whole scale up and down; swipes of 7 pixels, out of the window, out and back, by pen, by two fingers, after a long press and with a right click in the middle; and the three seconds' wait after tuning to Full, and after Down and then Up.
- 300 quick presses in a downpour at full volume peaked at 0.437. The ledger added up after each of 1,266 random actions, over 27 minutes of sped-up time, with no panic. It was redrawn 15 times in three seconds of a countdown. The page survived windows from 1 by 1 to 3000 by 60, and leaving and coming back.
- I didn't count these as bugs. For about half a second after a hard flick, Chromium sends no click for a tap, so the tap tips nothing. A second finger that brushes a bucket before a swipe has set off cancels the swipe.
- I didn't try another browser, a real touch screen, a real sleep or a background tab, and didn't listen by ear.
- In a scratch copy, `stet prove` still passed with these five slips together: `Evening.rain` ignores the fade; `Evening.advance_to` doesn't remember the clock's reading; it gives the showers and the waits extra time; every drip is stamped with tick 0; and every bucket's drips ring red's chime. I didn't run the tests on that copy. README.md now says where those proofs stop.

## 2027-01-08, a second look, of commit cfade52

The code is the same as in the review above, so its three bugs stand, and the numbers go on from there. I ran the built page in headless Chromium, and looked at the broom, the ropes, the cloth, a background tab, and what the browser can do to a page. Bug 4 widens bug 1, and the other two are new.

### 4. Below 60 frames a second, pokes and buckets that tip themselves make the sound lag too

**Input.** Set Rain and Wind to 0, and Volume to 100. Press Listen, haul on all four ropes for 12 seconds to drain the cloth, and let them all out. Then click the middle of the cloth 34 times, 2.2 seconds apart. Tune nothing.

**Right answer.** 34 thumps, each about 0.1 s after its click, as the broom meets the cloth. SPEC.md begins "Poke a sagging canvas awning in the rain and hear its drumming change".

**What it did.** The delay built up from poke to poke, fell back, and built up again.

| Window | Frames a second | Longest delay | Pokes with no thump before the next |
|-|-|-|-|
| 800 by 600 | 60 | 0.12 s | 0 |
| 1920 by 1080 | 39 | 0.58 s | 0 |
| 390 by 800, with the processor slowed four times in DevTools | 17 | 2.2 s | 2 |

It doesn't need any pokes either. In the last window, set Rain to 100, Wind to 0 and the back ropes to 100, turn on Buckets tip when full, and press Listen. Every 21 seconds, I timed how long Volume 0 took to silence the page, which ran at about 12 frames a second. It took 0.15, 0.28, 0.41, 0.70, 0.73, 1.09, 1.13, 1.65 and 2.18 s, and then over 3.5 s. With the switch off, it took 0.14 s at most, all 12 times. README.md blames only tuning for the lag, so try these two as well when bug 1 is fixed.

### 5. After the browser's graphics restart, the street is gone and the picture is the wrong size

**Input.** Open the page at 1280 by 800, with a device pixel ratio of 2. Have Chromium restart its graphics process, as it does when a graphics driver resets. I sent the DevTools command `Browser.crashGpuProcess`. Both canvases get `contextlost`, and then `contextrestored`.

**Right answer.** The picture comes back as it was. The page is meant to be left open for an evening, and the rain and its figures carry on through the restart.

**What it did.** The awning, the broom and the buckets were painted at half size in the top left quarter, on black, and were still so 30 seconds later. The toggles and the buckets' labels stayed where they had been, far from what they belong to. A click at (600, 200) poked the cloth at about (300, 100), and the broom left pieces of its handle behind. At a ratio of 1, only the street and the pavement are lost. Resizing the window put it right.

### 6. In a high-contrast theme, the four ropes can't be seen

**Input.** Open the page with forced colors on, as in a Windows contrast theme. I emulated `forced-colors: active`, in both light and dark.

**Right answer.** The toggles show, as the three sliders, the switches and the buckets do. The ropes are one of SPEC.md's two ways to move the water, and the hint says "Pull a red toggle down to tighten its rope".

**What it did.** Nothing hangs from any of the four pulleys: no toggle, and no loose end. One gets an outline only while it has the keyboard's focus. The output meter and the three bars under Drops in the last 3 seconds vanish too.

### For the owner to decide

- **Scrolling with a finger can turn the volume right up.** At 390 by 800, with Volume at 20, I began an upward scroll on the right end of its track. The page scrolled, and Volume went to 100, which is 28 dB louder. Rain jumped to 100 in the same way at 844 by 390, where it's in the thin strip that a finger can scroll by. A bare slider does the same in Chromium, and the safe level still applies, so I didn't count it. Should a scroll leave the sliders alone?
- **Quiet rain stops in a background tab.** README.md allows that. With Rain at 40, it kept its pace at a Volume of 25, 15 and 10. At 5, no drop fell in 15 seconds, and only the hiss went on. Should the page say so, for someone who turns it down to sleep?
- **Once the browser has suspended the sound, the button still says Mute,** and tuning a bucket is silent. README.md says that a poke brings it back, but the page doesn't. Should it offer Listen again?

### What else I tried

- In a background tab at the first Volume, the rain kept its pace and its level for 75 seconds, and came back after the tab was frozen. The last two minutes of a countdown faded there, and at 0:00 the controls went off and no more fell.
- The broom came down when it was let go over the panel, outside the window, after a right click, and on tabbing away with Space held. The ropes worked by key, by finger, two at once, and while another finger held the broom.
- Eight runs of 150 random hauls and pokes, in a downpour and full wind, never moved the cloth 20 cm from where it hangs when dry, and didn't panic. Held up at any corner or edge, it came to rest. With any one rope let out, most of the water left on that side. These ran in `stet eval`, and not in the browser.
- Eight minutes of downpour at full volume, in three runs, peaked at 0.450. After 300 quick presses of Mute and Listen, the sound still played, at 60 frames a second, and the heap had grown by 0.4 MB.
- The choice of length could be changed with its list open during a countdown. Going Back kept every control, or, with the back-forward cache off, began afresh with none out of step. Nothing scrolled sideways at five sizes from 320 by 256 to 1366 by 650.
- I didn't try another browser, a real touch screen, a real sleep, a real driver reset or a screen reader, and didn't listen by ear.
