# Reviews

## 2027-01-08, at 5fd0b86 (Undo)
**No bug was found.**

### What was tried
- **The proved rules,** with a checker written afresh, over 30 random sessions of 1,500 steps that mixed drawn threadings, limits, strokes, Undo, samplers and the apprentice. Shafts, floats, yarn, woven rows and finished samples were all right, and an Undo straight after a stroke always put the paint back.
- **Strokes that end oddly,** in Chromium: let go off the canvas, or with the help open, or with a second finger down, a canceled touch, and a phone turned under the finger. The brush never stuck.
- **Undo** by a double click and a held Ctrl+Z, with the help or the Sampler popover open, and before, during and after a sampler.
- **The rest of the page:** dragging the slider while the loom runs, shortcuts with the sheet open, a lost GPU, 150 random steps during a sampler, and windows from 320 by 568 to 1280 by 800. A bolt of 14,000 rows took about 0.9 KB a row.

The GPU was drawn in software, and the phone was simulated. Nobody listened to the sound. If a test weaves with `set_gpu_drawing(false)`, those rows of the bolt are black in a later picture. They're right when drawing stays on.

### For the owner to decide
README.md allows each of these, but they could hurt a weaver. The worst is first.

1. **Undo can remove a good stroke in place of the slip, and there's no redo.** It passes over a slip that it can no longer take back, though the ticket says that it takes her latest stroke. Should it stop there?
   - Paint a mark near the 97th row ahead, and then a slip on the 5th. Weave 12 rows, which is three seconds, and press Undo. The slip stays in the cloth, all 130 crossings of the good mark go, and Undo is dimmed.
   - It needs no hurry. Pause, paint a line of 120 crossings, and wash 42 off its far end by mistake. Start a sampler, which takes the washed rows, and press Undo. The other 78 go too. After Stop the warp is bare, and Undo is dimmed.
2. **Undoing a rinse under a sampler loses paint for good, without a word.** Paint the 61st to the 80th rows ahead, rinse, vary the shafts of a 14-row tracing, and press Undo. Only 10 of the 20 rows come back. Stop doesn't bring the others, and a second Undo removes those 10.
3. **One stray press ends a sampler, and nothing resumes it.** Rinse does, and so does a press on the floor just past the end of a shaft, which moves no thread but counts as choosing a threading.
4. **One stray press loses a threading that she drew.** T replaces it with Mirror, and Undo doesn't take that back. Pressing 4 shafts and then 8 left 66 of the 96 threads of one drawing on other shafts.
5. **On a phone 390 px wide, some tags still don't say what was varied.** Trace one dab of the medium brush, which is 5 rows, and vary the floats. The tags read just "1 of 8:", "2 of 8:" and so on. Vary the threadings of a 10-row motif, and two read "5 of 7: Proces…" and "7 of 7: Summer". With 19 rows the last reads "7 of 7: Summer and".

### What's called proved
README.md said more than the claims do in these places, and now says which part is only tested. The program itself keeps each rule.

- **Stop keeps the finished samples.** With Stop changed to drop them all from the sheet, world.stet still proves.
- **The Undo button undoes.** With it changed to rinse, studio.stet still proves.
- **One Undo mends a slip** only if the slip changed some paint, and no row has been woven since.
- **The eyes and the chalk** have no claim. Only the threading that the eyes are drawn from has one.
- **No paint is lost** doesn't cover the apprentice's painting over hers.

### A page load that timed out in the gate
This review's first landing failed, though it changed no code. The test at undo_button.tests:79 "waited 30000 ms for load", before any of its own steps. **The cause wasn't found,** so no test was changed.

- **It didn't recur** in over 500 loads, run four at a time. Some were in a new Chromium and some in a used one. The whole gate then passed on a clean clone, with no cache.
- **Other tests' drawing doesn't explain it,** though 5fd0b86 blamed that for an earlier timeout. With three tests drawing, the page's own work in each of 22 loads took about 3 s or less. So this looks like a load that hung or a machine that stalled, and lighter tests are unlikely to help.
