# Reviews

## 2027-01-08, at 5fd0b86 (Undo)
**No bug was found.**

### What was tried
- **The proved rules,** with a checker written afresh, over 30 random sessions of 1,500 steps that mixed drawn threadings, limits, strokes, Undo, samplers and the apprentice. Shafts, floats, yarn, woven rows and finished samples were all right, and an Undo straight after a stroke always put the paint back.
- **Strokes that end oddly,** in Chromium: let go off the canvas, or with the help open, or with a second finger down, a canceled touch, and a phone turned under the finger. The brush never stuck.
- **Undo** by a double click and a held Ctrl+Z, with the help or the Sampler popover open, and before, during and after a sampler.
- **The rest of the page:** dragging the slider while the loom runs, shortcuts with the sheet open, a lost GPU, 150 random steps during a sampler, and windows from 320 by 568 to 1280 by 800. A bolt of 14,000 rows took about 0.9 KB a row.

The GPU was drawn in software, and the phone was simulated. Nobody listened to the sound. If a test weaves with `set_gpu_drawing(false)`, those rows of the bolt are black in a later picture. They're right when drawing stays on.

### For the owner to decide
README.md allows each of these, but they could hurt a weaver. The worst is first.

1. **Undo can remove a good stroke in place of the slip, and there's no redo.** It passes over a slip that it can no longer take back, though the ticket says that it takes her latest stroke. Should it stop there?
   - Paint a mark near the 97th row ahead, and then a slip on the 5th. Weave 12 rows, which is three seconds, and press Undo. The slip stays in the cloth, all 130 crossings of the good mark go, and Undo is dimmed.
   - It needs no hurry. Pause, paint a line of 120 crossings, and wash 42 off its far end by mistake. Start a sampler, which takes the washed rows, and press Undo. The other 78 go too. After Stop the warp is bare, and Undo is dimmed.
2. **Undoing a rinse under a sampler loses paint for good, without a word.** Paint the 61st to the 80th rows ahead, rinse, vary the shafts of a 14-row tracing, and press Undo. Only 10 of the 20 rows come back. Stop doesn't bring the others, and a second Undo removes those 10.
3. **One stray press ends a sampler, and nothing resumes it.** Rinse does, and so does a press on the floor just past the end of a shaft, which moves no thread but counts as choosing a threading.
4. **One stray press loses a threading that she drew.** T replaces it with Mirror, and Undo doesn't take that back. Pressing 4 shafts and then 8 left 66 of the 96 threads of one drawing on other shafts.
5. **On a phone 390 px wide, some tags still don't say what was varied.** Trace one dab of the medium brush, which is 5 rows, and vary the floats. The tags read just "1 of 8:", "2 of 8:" and so on. Vary the threadings of a 10-row motif, and two read "5 of 7: Proces…" and "7 of 7: Summer". With 19 rows the last reads "7 of 7: Summer and".

### What's called proved
README.md said more than the claims do in these places, and now says which part is only tested. The program itself keeps each rule.

- **Stop keeps the finished samples.** With Stop changed to drop them all from the sheet, world.stet still proves.
- **The Undo button undoes.** With it changed to rinse, studio.stet still proves.
- **One Undo mends a slip** only if the slip changed some paint, and no row has been woven since.
- **The eyes and the chalk** have no claim. Only the threading that the eyes are drawn from has one.
- **No paint is lost** doesn't cover the apprentice's painting over hers.

### A page load that timed out in the gate
This review's first landing failed, though it changed no code. The test at undo_button.tests:79 "waited 30000 ms for load", before any of its own steps. **The cause wasn't found,** so no test was changed.

- **It didn't recur** in over 500 loads, run four at a time. Some were in a new Chromium and some in a used one. The whole gate then passed on a clean clone, with no cache.
- **Other tests' drawing doesn't explain it,** though 5fd0b86 blamed that for an earlier timeout. With three tests drawing, the page's own work in each of 22 loads took about 3 s or less. So this looks like a load that hung or a machine that stalled, and lighter tests are unlikely to help.

## 2027-01-08, at 9276871 (a second look)
**Three bugs were found,** all in the page's controls. None touches the cloth or its rules.

### Bugs
The worst is first. Each size is that of the page, inside the browser's bars.

1. **In a short window, the whole toolbar is missing.**
   - *Input:* open the page at 712 by 327, like a phone on its side. So too at 667 by 331, 568 by 320 and 802 by 293, and at 683 by 325, like a small laptop zoomed to 200%.
   - *Right:* she can see the controls, or scroll the page to them, as she can at 800 by 390. Without them a finger can't choose a paint, a threading or a limit, or pause, rinse or undo.
   - *Seen:* not one of its 32 controls shows, even with the page scrolled to its end. The toolbar is a strip 19 px high, which looks empty or has just the tops of its titles. Only scrolling inside that strip brings the buttons up, and then at most 19 px of their 32. No button showed at heights up to 340 px in a window 667 or 712 wide, or up to 305 px in one 780 or 844 wide.
2. **A double click on Use this can choose a threading that isn't the sample's.**
   - *Input:* at 1100 by 740, pause, trace 20 rows of the apprentice's paint, and vary the floats. Weave until the sampler ends, pause, open the sheet, and double-click Use this on "3. Mirror, 8 shafts, floats to 4".
   - *Right:* the next panel is Mirror, as it is after one click. README.md says that Use this chooses the sample's threading, and she never meant to press on the loom.
   - *Seen:* the next panel is "By hand, 8 shafts, floats to 4". The same double click on sample 4 leaves a dab of paint on the warp. At 390 by 800, so does a double tap on Floats in the Sampler popover, or on the first sample's Use this.
3. **On a phone, "Back to the loom" covers Stop.**
   - *Input:* at 360 by 640, trace 20 rows and start a sampler. Look back, by dragging the cloth or by Look, and tap where Stop was.
   - *Right:* Stop stays in sight and ends the sampler, as at 390 by 800. The samplers' ticket asked that it all work on a phone 390 px wide.
   - *Seen:* Stop is hidden, the tap goes back to the loom, and the sampler goes on. Stop then shows again. At 390 by 664, over half of it is covered with that tracing, and all of it with one of 75 rows.

### For the owner to decide
- **If the page never hears the mouse button come up, the brush stays down.** It paints wherever the mouse goes, with no button held, and Undo is dimmed until the next click. This was seen only by leaving the release out on purpose. Ctrl+click on a Mac may do it, and is worth trying on one.
- **On a short phone, the sheet has to be scrolled sideways for a long motif.** At 360 by 640 with 75 rows, each sample's limit and lifts are out of sight until then.

### What was tried
The last review used the tests' browser tab. This one mostly drove the site from `stet build` in Chromium, with mouse, touch and key events.

- **The sheet and the closest lift,** with a checker written afresh that read the sheet's pixels. It covered 78 samples of random paint, from tracings of up to 79 rows, with the weft changing. Shafts, floats, hems, paint and both shares were right. On the named drafts, so were the lifts, and each of 5,308 passes was the closest when compared with every sound lift.
- **A long sitting.** A frame took about 12 ms at 43,000 rows, and 11 ms at 700. With 15,000 rows, cloth that she had gone back to drifted by at most four rows in a minute, at 60 and at 144 frames a second.
- **The apprentice,** hired 30 times with her paint just short of his place. He never painted over it.
- **Ctrl+Z** with Caps Lock, on Russian and German layouts, and with the focus on the slider. It worked each time.
- **Dozens of window sizes,** from 320 by 256 to 5120 by 1300, and double clicks on buttons that lie over the loom.

The GPU was drawn in software, with drawing off except for pictures, and the phones were simulated. Nobody listened to the sound.
