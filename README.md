# Paint Ahead of the Loom

This page lets a beginning weaver feel why a loom turns pictures into patterns. You paint on its threads, and it weaves the closest cloth that it can manage.

The *warp* is the 96 pale threads that run along the loom. For each *pass* the loom raises some of them, and the shuttle carries a dark thread, the *weft*, underneath. That makes one row of cloth, in which only the raised threads show.

But the loom can't raise one thread by itself. Each hangs from a *shaft*, a frame that lifts all its threads together, and there are at most eight. So showing your paint also shows bare threads on the same shafts, as pale *echoes*. The *threading* says which thread is on which shaft, and a *lift* is the set of shafts that rise for a pass.

A *float* is a stretch where a thread skips over or under several crossings. Long floats snag, so you choose a *limit*, and cloth is *sound* if no float is longer. Changing the threading or the limit starts a new *panel* of cloth, and all the panels together are the *bolt*.

## A first sitting
With Stet installed, type `stet run` in this folder. Then open http://127.0.0.1:8080 in a wide window of a browser that has WebGPU. The cloth is on the left, the shafts stand upright near the middle, and an apprentice is painting the warp on the right. If a button has only a picture, point at it to see its name.

1. Press **Pause**, **Apprentice** and **Rinse the whole warp**, and then **Mirror**, which is the first threading. The loom stops, he leaves, and the warp is bare.
2. Just to the right of the shafts, drag a short line along the middle threads. It's red, and a faint blush above and below it marks the threads that share its shafts.
3. Press **Steady**, wait 20 seconds, and press **Pause**. Your line is in the cloth, with a pale echo on each side. The weft cuts across all three, to keep their floats short.
4. Point at an echo. A glass magnifies it, and the caption under the title says something like "Thread 17 is an echo. It shares shaft 1 with thread 47, which is painted."
5. Press **Trace**, and drag along the cloth from one end of your line to the other. Press **Sampler**, and **Shafts** in the box that opens. Then press **Brisk**, and the loom weaves the line again on 4, 6 and 8 shafts.
6. Once the Stop button has gone, in about 10 seconds, press **Sheet** to compare the three. Four shafts allow only 4 lifts, while six allow 22 and eight allow 84.

You can also change the paint, the brush, the weft and the tempo, or turn on the sound, which gives each shaft a note. The `?` key opens the help, and lists the shortcuts.

## The rules
Each rule is given once, under **Proved** or **Only tested**. A proof covers any paint, threading and order of changes, while a test covers just the cases that it tries. The proofs are about what lies behind the controls. That each button or key does its own job, and that the page shows the figures that it's given, is always only tested.

### The cloth
**Proved**
- Threads on the same shaft always rise together.
- No float is longer than the limit, in the warp or the weft, on either face. Warp floats are counted from one panel into the next, and each row is held to its own panel's limit.
- The weft is caught at every turn, so it never skips more than the limit, even round an edge. A *floating selvedge*, one white thread on no shaft, runs just outside each edge. A pass goes in over one and out under the other, and the next comes back over that one, also at a new panel or bobbin. The weft wraps that thread without skipping it, so only the 96 count toward a float.
- Every pass takes exactly its own length from the shuttle. That's 485 mm, and 1 mm more each time it goes from one face to the other. A bobbin is changed only when it's too short or of another color, and all the yarn is on the shuttle, in the cloth or left on old bobbins.
- Woven rows never change, and nor does a panel's threading or limit. Only time weaves, a row for each pass. The apprentice and the controls leave the cloth and the shuttle as they were, and so must any control that's added later.
- There's always a sound lift for the next pass, and choosing one always ends and never panics. So no paint can jam the loom.
- Each pass is the closest to the paint of all the sound lifts, and is exact if any of them is. No other mends one of its wrong threads without spoiling a right one. The one exception is the *hem* that ends every panel. It ignores the paint, and takes every thread to the other face so that any threading can follow.

"Closest" is judged a pass at a time, by adding up the weights of the threads that go wrong. The weights were chosen by eye, and this much is proved of them, however much of a row is painted:
- Of two threads that were on the same face in the last row, hiding a painted one counts for more than showing a bare one.
- Of two that are both painted or both bare, one that's up already counts for more, since it would be a float and the other a speck. So a bare float can outweigh a painted speck.
- Nothing else sets two threads apart. Floats aside, the smallest motif outweighs all the bare threads of its row.

So a narrow stripe that's washed out of a fully painted warp hardly shows, since the paint on its shafts outweighs it.

**Only tested**
- The selvedge isn't stored in the cloth, so its proofs go by which thread each row turns round. The shuttle has to go that way, and the weft is drawn over and under to match. Those two threads take no paint or blush, and have no eye on a shaft.

### Painting and choosing
**Proved**
- Only a brush, a rinse or Undo changes the paint. Time carries each row of it to the loom in order, and it's woven in the chosen weft.
- A chosen threading or limit takes over after at most two more rows, which keep their own panel's limit. From then on, only a sample is woven in any other way.
- A thread can only go to a shaft that leaves plain weave possible, which raises every other thread.
- A change of shafts leaves each thread of a threading that you drew where it was, unless its shaft has gone.

**Only tested**
- A stroke lands on the threads under the brush.
- You can choose one of seven named threadings, or *drafts*, on 4, 6 or 8 shafts, or drag along the shafts to draw your own. Choosing a draft replaces one that you drew. Threads of yours whose shafts are taken away move to the last two.

### The apprentice
**Proved**
- He never changes the limit. Once a control has chosen a threading or a weft, or started a sampler, he never changes the threading or the weft either.
- He changes nothing while a sampler is under way.

**Only tested**
- He paints and rethreads while you watch. He stands back when you paint or undo, keeps his brush off your paint, and waits for it to be woven before he rethreads.
- He takes any press on the shafts, or on the floor past their ends, as your choice of threading, even if it moves no thread. No control gives the loom back to him.

### Undo
Undo is the button beside Rinse, or Ctrl+Z or Cmd+Z. There's no redo.

**Proved**
- It remembers your last 20 strokes and rinses, and neither time nor your choices alter them. One that changes no paint isn't counted, and nor are the apprentice's.
- Each press deals with just the latest of them, and forgets it. Each crossing that it changed gets back what it had, however far the warp has moved. Nothing else changes, so no threading, limit or weft is taken back, and undoing a rinse doesn't restart a sampler that it ended.
- It leaves woven rows as they are. It leaves a sampler's rows too, and paint that would come back on them is left out for good, so press Stop first if you want it all.
- It leaves any crossing whose color the apprentice's brush has changed since. Undoing a rinse otherwise brings back his paint with yours.
- It gives a reason just when that leaves nothing to take back, so that no paint changes. Only a further press goes on to the one before.
- It changes and forgets nothing while you're pressing on the loom, or if none of the 20 has anything left.
- One Undo straight after a stray rinse, or a slip along one line, puts all the paint back as it was. That's if the rinse or slip changed some paint, and no row has been woven since.

**Only tested**
- A stroke is all that you paint or wash from press to release, though a rinse in the middle makes it two.
- All the apprentice's painting goes through that brush, and his paint stays even where it matches the color under it.
- The reason is the right one, the button is dimmed just when it would do nothing, and your tracing isn't taken back.

### Samplers
A *tracing* is a motif that you copy from the cloth. A *sampler* weaves it several times with one thing varied, and each of those is a *sample*.

**Proved**
- A tracing is the paint of the marked rows as it was painted, less any bare rows at the ends. It's refused just when that leaves none, or more than 80.
- A sampler starts after all the paint on the warp, even the apprentice's, and no brush changes its rows. Tracing, starting and stopping change none of your paint, and leave your own threading and limit as you chose them.
- A sample is finished once its hem is woven, and one that's cut short never counts. Each finished one is a whole panel of four bare rows, exactly the tracing and four more, with the threading and limit that it names. That holds whatever is painted, chosen or traced meanwhile, and so do all the cloth's rules.
- A sampler ends early if you press Stop, rinse, or use a control that chooses a threading, shafts or a limit, even the one that you have. A press or drag on the loom ends it just when it changes your own threading. Nothing else ends it early.
- After the last sample, a new panel starts with your own threading and limit. If a sample is cut short, that panel starts after at most two more rows.
- The sheet's pictures and shares are those of the sample's rows in the cloth. *Paint shown* and *Bare raised* are the shares of painted and of bare crossings that are raised in the tracing's rows, with halves rounded up. *Lifts* counts those that keep every weft float within the limit, where any that raise the same threads count once.

**Only tested**
- Trace makes your next drag along the cloth mark the woven rows from press to release. If they're refused, the earlier tracing stays. Either way, the drag after that moves the view again.
- Sampler shows your tracing, and weaves it once for each threading (yours, if you drew it, and then the seven drafts), for 4, 6 and 8 shafts, or for each limit from 2 to 9. The rest stays as you have it, and the controls and the chalk show your own choices all along.
- A sampler opens with four bare rows that end in a hem. On the warp its rows are hatched in gray-blue and take no blush, and you can paint before and after them.
- When it ends early, its unwoven paint goes. The sample that was on the loom is tagged "cut short", even if it lacked only its hem.
- A sample's tag gives its number, threading, shafts and limit. If it hasn't room for all that, what was varied comes first, as in "1 of 8: limit 2, Mirror, 8 shafts". One that's cut short is made long enough to show that much.
- The sheet shows the latest sampler's tracing and finished samples, even if it ended early, so starting another clears it. *Look* goes to a sample's panel, and *Use this* chooses its threading, shafts and limit.

### The picture
**Proved**
- The shader is given the cloth as it was woven. Each row in view is in its own place, with its own weft, the selvedge thread that it turns round, and each thread's face and paint.
- The bolt's pixels are the cloth's raised floats, over each row's own weft. Each piece of the bolt is made from the rows that belong in its place, and is made again whenever a new row could change it.
- The picture is given a threading that fits the pass that's being woven.

**Only tested**
- The canvas shows what the shaders were given, in the right colors and places, and the yarn's grain runs on unbroken. Woven rows keep their look, whatever you change. A speck in the newest row is redrawn as a float if its thread stays up for the next, but it's still on the same face.
- A brass eye marks each thread's shaft for the pass that's being woven. A threading that hasn't taken over yet is chalked on the shafts in blue.
- A faint blush shows which threads share a shaft with your paint.

### The page
**Only tested**
- Pointing at the cloth magnifies it, and the caption says why that crossing came out as it did, or what a selvedge thread is for. You can look back by dragging the cloth, scrolling, or pressing on the bolt.
- The caption gives Undo's reason for ten seconds, or until your next Undo or press on the loom. That comes before any other caption. Next comes what you traced, or why that was refused. It lasts ten seconds too, or until you press on the loom, press Trace or start a sampler.
- The keys reach each part of the scene. Tab to the loom, and the arrows move your hand, ten threads at a time with Shift. Hold Space to press.
- Each control can be brought whole into sight, in any window from 320 by 256 up. In a short one, the loom gives up height so that the toolbar shows below it, in one row that scrolls sideways. If there still isn't room, the page scrolls.
- No button covers another, unless it's in a dialog or popover that you opened. "Back to the loom" goes below the sampler's buttons if it doesn't fit beside them.
- When a click or tap takes its own button out of sight, or opens a dialog over it, a second press within half a second and 24 px does nothing, whatever lies there. That doesn't apply to the keys, or to a button that stays in sight, such as Undo. A double click outside a dialog closes it, and its second half may reach the loom.
- Nothing is saved, so the bolt lasts until the page is closed or reloaded. Once you've painted or drawn a threading, the browser asks first.
- Nothing panics while you and the apprentice work at once.

### Where the checks stop
- Apart from the choice of a lift, the claims are about calls that return. Indexes and sums that aren't proved safe are checked at run time, and the sums that place a sampler's rows are taken not to overflow.
- Any new method of `Loom` or `World` has to keep the woven rows, and package.stet limits who can make a new cloth, loom or world. The page's world can only be changed by the two functions in bench.stet. But a task that's added to that file could put back an earlier world, so it needs its own claim. The claims there and in studio.stet rest on Stet's experimental model of a page.
- The picture's proofs end at the lists that are handed to the GPU. For the shafts, their eyes, the shuttle, the brushes and the glass, the tests look at only a few pixels of each.
- On a phone, a tag cuts off a long name such as "Summer and winter", and a motif of five rows leaves room for just the number. On a short phone, the sheet of a long motif has to be scrolled sideways.
- If the page never hears the mouse button come up, the brush stays down until the next click. That has only been seen by leaving the release out on purpose.
- The tune's notes are tested, but not how they sound. That a busy page still times a double click by when you pressed was only tried by hand. The page hasn't been tried on a real GPU or phone.

## The code

    stet prove --thorough            # proves the rules, in a few minutes
    stet test --thorough --scripts   # takes about 25 minutes on four cores
    stet test site/src/loom.tests    # runs one file's tests, in seconds if they open no page

The tests are slow because those of the page run in Chromium, which draws in software. Now and then one fails with "waited 30000 ms for load", before any of its own steps. It has been a different test each time, and the cause hasn't been found.

Everything is in site/src, and x.tests has the tests of x.stet.

| Job | Where it is |
|-|-|
| The loom's rules | Start at loom.stet, which is built from threading, cloth, choice (the weights and the closest lift) and shuttle. selvedge.stet says how the weft turns, and drafts.stet has the named threadings. |
| The world round it | world.stet has the type, and world/ has its methods for time, choices, samplers, places, strokes and undo. They use warp, history (what Undo takes back) and layout (where things are). |
| Who and what moves | hand, gaze, apprentice and motifs act on the world, and pose and bolt say how it lies. |
| Samplers | tracing and sampler make the plan, and findings and miniature work out what the sheet shows. |
| The picture | Start at draw/scene.stet. There are no images, since shaders cut out every shape. |
| The page's state | bench has its world, messages has the caption's timed messages, and studio has the rest. |
| The page's views | Start at app.stet, which uses heading, toolbar, tray, tags, sheet and help. They share choice_button, easel and wording. reasons.stet explains a crossing. |
| Input and sound | keyboard has the keys and the shortcuts, double_press drops a stray second press, and sound plays the tune. |
| The tests' helpers | page_helpers works the controls, canvas_helpers reads the pictures, world_helpers works on a `World`, and draw/shader_helpers is for shaders that run on the CPU. |
| Tests of whole features | sampler_model and undo_model compare the world with plain models, and sampler_cloth and undo_paint are examples. session mixes every action. caption, undo_button, picture, reach and first_sitting open the page. |

Keep each spec function and plain model apart from the code that it checks, however alike they look, or one slip would change both.

The page uses Stet's look, icons, tooltips, dialog, popover and shortcuts, and extra/gestures for the wheel. It leaves out extra/zoomable, which pans a picture of a fixed size, since the bolt keeps growing and a drag may paint or rethread instead. It leaves out extra/data_table, since the point of the sheet is to see the samples side by side. And it leaves out extra/undo, which goes back to a whole earlier value, since the warp has moved on and the apprentice's paint has to stay.
