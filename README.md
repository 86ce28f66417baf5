# Paint Ahead of the Loom

Paint on the 96 bare warp threads of a loom that has only a few shafts, and it weaves the closest sound cloth that it can manage. To show one painted thread, it has to raise all the others on that shaft. So your picture comes out in color, with pale echoes across the cloth.

    stet run     # serves it at http://127.0.0.1:8080, for a browser that has WebGPU
    stet prove   # proves the rules
    stet test    # takes a few minutes, since the page's tests draw in software

## What you can do
- **Paint** on the warp. A faint blush shows which threads share a shaft with your paint.
- **Undo** a stroke or a rinse, with the button beside Rinse or with Ctrl+Z or Cmd+Z. That has its own part, below.
- **Rethread** with one of seven drafts on 4, 6 or 8 shafts, or drag along the shafts to draw your own. That starts a new panel, and so does changing the longest float. Choosing a draft replaces a threading that you drew. A thread can only go to a shaft that leaves plain weave possible. Your own threading outlasts a change of shafts, though threads whose shafts are taken away move to the last two.
- **Trace a motif, and weave a sampler of it,** to compare threadings, shafts or limits. That has its own part, below.
- **Point at the cloth** to magnify it, and read why that crossing came out as it did, or what the white thread at each edge is for.
- **Look back** by dragging the cloth, scrolling, or pressing on the bolt that grows beside the loom.
- **Change the weft or the tempo,** or turn on the sound, which gives each shaft a note.
- **Use the keys.** Tab to the loom, and the arrows move your hand, ten threads at a time with Shift. Hold Space to press. `?` lists the shortcuts.
- **Just watch.** An apprentice paints and rethreads. He stands back while you paint, and keeps to your threading and weft once you've chosen either. No control gives the loom back to him.

Nothing is saved. The bolt lasts until the page is closed or reloaded. Once you've painted or drawn a threading, the browser asks first.

## The controls
- **Each can be brought whole into sight,** in any window from 320 by 256 up. In a short one, the loom gives up height so that the toolbar shows below it, in one row that scrolls sideways. If there still isn't room, the page scrolls.
- **No button covers another,** unless it's in a dialog or popover that you opened. "Back to the loom" goes below the sampler's buttons if it doesn't fit beside them.
- **A double click doesn't go through a button.** When a click or tap takes its own button out of sight, or opens a dialog over it, a second press within half a second and 24 px of it does nothing, whatever lies there. That doesn't apply to the keys, or to a button that stays in sight, such as Undo. A double click outside a dialog closes it, and its second half may reach the loom.

## Undo
- **It takes back your latest stroke or rinse,** and then the one before, as far as your last 20. One that changes no paint isn't counted. A stroke is all that you paint or wash from press to release, though a rinse in the middle makes it two. Each crossing that it changed gets back what it had, however far the warp has moved. There's no redo, and no threading, limit, weft or tracing is taken back.
- **Woven rows stay as they are,** so only the unwoven part of a stroke is taken back.
- **So do a sampler's rows,** since each sample has to be exactly its tracing. Paint that would come back on them is left out for good, so press Stop first if you want it all. Undoing a rinse doesn't restart a sampler that it ended.
- **The apprentice's paint stays** wherever he has put it down since, even in the color that was there. Undoing a rinse brings back his paint with yours. After an Undo he stands back.
- **Each press deals with just one stroke or rinse, your latest.** If that has nothing left to take back, no paint changes and it's forgotten. The caption says why, for ten seconds or until your next Undo or press on the loom, and that comes before any other caption. Only a further press goes on to the one before.
- **The button is dimmed** when none of the 20 has anything left, and while you're pressing on the loom. Undo then does nothing, and forgets nothing.

## Tracings and samplers
- **Trace** makes your next drag along the cloth mark the woven rows from press to release. The tracing is their paint as it was painted, less any bare rows at the ends. If that leaves none, or more than 80, the caption says why, for ten seconds or until your next press, and the earlier tracing stays. Either way, the drag after that moves the view again.
- **Sampler** shows your tracing, and weaves it once for each threading (yours, if you drew it, and then the seven drafts), for 4, 6 and 8 shafts, or for each limit from 2 to 9. The rest stays as you have it.
- **A sampler's rows** follow all the paint that's on the warp, even the apprentice's. It opens with four bare rows that end in a hem. Each sample is a panel of its own: four bare rows, the tracing, and four more that end in its hem. Then a new panel starts with your own threading and limit, which the controls show and the chalk marks all along.
- **On the warp** its rows are hatched in gray-blue. They take no blush and no brush changes them, though you can paint before and after. Starting one counts as choosing a threading, and the apprentice paints nothing until it ends.
- **It ends early** if you press Stop, rinse, move a thread, or use a control that chooses a threading, shafts or a limit, even the one that you have. A press or drag on the shafts, or on the floor past their ends, lets it go on if it leaves your own threading as it was. The apprentice still takes that as your choice. When it ends early, its unwoven paint goes, and yours stays where it is unless you rinsed. If its opening hem was woven, your own panel starts after at most two more rows. The sample that was on the loom is tagged "cut short", even if it lacked only its hem.
- **A sample's tag** gives its number, and then its threading, shafts and limit. If it hasn't room for all of that, what was varied comes first, as in "1 of 8: limit 2, Mirror, 8 shafts". One that's cut short is made long enough to show that much.
- **The sheet** shows the latest sampler's tracing and finished samples, so starting another clears it. *Paint shown* and *Bare raised* are the shares of painted and of bare crossings that are raised in the tracing's rows, with halves rounded up. *Lifts* counts those that keep every weft float within the limit, where any that raise the same threads count once. *Look* goes to the panel, and *Use this* chooses its threading, shafts and limit.

## The rules
A *float* is a stretch where a thread skips over or under several crossings. These are proved of `Loom`, for any paint, threading and order of changes:

- **Threads on the same shaft always rise together.**
- **No float is longer than the chosen limit,** in the warp or the weft, on either face. Warp floats are counted across seams, and each row is held to its own panel's limit.
- **The weft is caught at every turn,** so it never skips more than the limit, even round an edge. A *floating selvedge*, one extra thread on no shaft, runs just outside each edge. A pass goes in over one and out under the other, and the next comes back over that one, also at a hem or a new bobbin. The weft wraps that thread without skipping it, so only the 96 count toward a float.
- **Every pass takes exactly its own length from the shuttle.** That's 485 mm from one selvedge thread to the other, and 1 mm more each time it goes from one face to the other. A bobbin is changed only when it's too short or of another color, and all the yarn is on the shuttle, in the cloth or left on old bobbins.
- **Woven rows never change,** and nor does a panel's threading or limit. A pass adds one row, and rethreading touches none.
- **There's always a sound lift for the next pass,** and choosing one always ends and never panics. So no paint can jam the loom.
- **Each pass is the closest to the paint** of all the sound lifts, and is exact if any of them is. No other mends one of its wrong threads without spoiling a right one. The one exception is the *hem* that ends every panel. It ignores the paint, and takes every thread to the other face so that any threading can follow.

"Closest" is judged a pass at a time, by adding up the weights of the threads that go wrong. The weights were chosen by eye, and are in choice.stet. This much is proved of them, however much of a row is painted:

- Of two threads that were on the same face in the last row, hiding a painted one counts for more than showing a bare one.
- Of two that are both painted or both bare, one that's up already counts for more, since it would be a float and the other a speck. So a bare float can outweigh a painted speck.
- Nothing else sets two threads apart, and floats aside, the smallest motif outweighs all the bare threads of its row.

So a narrow stripe that's washed out of a fully painted warp hardly shows, since the paint on its shafts outweighs it.

### Proved round the loom
- **Only time weaves,** and it only adds to the cloth. The apprentice, the controls, the keys and the pointer all leave the cloth and the shuttle as they were. So must any control that's added later.
- **Only a brush, a rinse or Undo changes the paint.** Time carries each row of it to the loom in order, and a sampler only takes rows that have none. That the apprentice's brush keeps off your paint is only tested.
- **Choices reach the cloth.** A pass weaves the paint that has reached the loom, in the chosen weft. A chosen threading or limit takes over after at most two more rows, which keep their own panel's limit. From then on, only a sample is woven in any other way. The apprentice never changes the limit. Once a control has chosen a threading or a weft, he never changes those either. A change of shafts leaves each thread of a drawn threading where it was, unless its shaft has gone.
- **The brass eyes are those of the pass that's being woven,** and a threading that hasn't taken over yet is chalked on the shafts in blue. What's proved is that the picture is given a threading that fits the pass. Placing the eyes and the chalk is only tested.
- **The shader is given the cloth as it was woven.** Each row in view is charted in its own place, with its own weft, the selvedge thread that it turns round, and each thread's face and paint.
- **The bolt's pixels are the cloth's raised floats, over each row's own weft.** Each piece of the bolt is made from the rows that belong in its place, and is made again whenever a new row could change it.

### Proved of tracings and samplers
- **A tracing is the paint of the rows that it's given,** less bare rows at the ends. It's refused just when that leaves none or more than 80. Which rows a drag gives it is only tested.
- **Every finished sample is a whole panel, woven from exactly the tracing** between four bare rows, with the threading and limit that it names. That holds whatever is painted, chosen or traced meanwhile, and so do all the loom's rules.
- **A sample is finished once its hem is woven,** and one that's cut short never counts. That the finished ones stay on the sheet when a sampler ends early is only tested.
- **Tracing, starting and stopping change no woven row and none of your paint.** A sampler starts after all the paint on the warp, and leaves your own threading and limit as you chose them. The apprentice changes nothing while it's under way.
- **Stop or a rinse ends a sampler, and so does choosing a threading, shafts or a limit.** If a sample was on the loom, a new panel with your choices is then waiting.
- **Nothing else ends one early.** A press or drag on the loom ends it just when it changes your own threading. Which threads a drag moves is only tested.
- **The sheet's pictures and shares are those of the sample's rows in the cloth,** and its lifts are the different sets of threads that can be raised with no weft float over the limit.

### Proved of Undo
- **It changes only crossings that the stroke or rinse changed, and gives each what it had before.** It leaves out woven rows, a sampler's rows and what the apprentice has painted since. It changes no cloth, yarn or choice, and neither time nor your choices alter what it remembers. Where a stroke starts and ends is only tested.
- **One Undo straight after a stray rinse, or a slip along one line, puts all the paint back as it was.** That's if the rinse or slip changed some paint, and no row has been woven since.
- **One press never reaches past your latest stroke or rinse** that changed some paint, and forgets just that one. It gives a reason just when that changes no paint. If none of the last 20 has anything left, or you're pressing on the loom, it changes nothing. Which reason it gives, and how long the caption shows it, is only tested.
- **The apprentice's strokes can't be undone.** Undo also leaves alone any crossing whose color his brush has changed since. That all his painting goes through that brush is only tested, and so is that his paint stays where it matches the color under it.

### Where the proofs stop
- Most of the claims are about what lies behind the controls. That each button or key does its own job, that Undo is dimmed at the right times, and that the page shows the figures that it's given, is only tested.
- Apart from the choice of a lift, the claims are about calls that return. Indexes and sums that aren't proved safe are checked at run time, and the sums that place a sampler's rows are taken not to overflow.
- Any new method of `Loom` or `World` has to keep the woven rows, and the compiler limits who can make a new cloth, loom or world. The page's world can only be changed through bench.stet, and no other file may call a function that's added there. But a task that's added to that file could put back an earlier world, so it needs its own claim. The claims there and in studio.stet rest on Stet's experimental model of a page.
- The selvedge isn't stored in the cloth. Its claims go by which of its two threads each row turns round. That the shuttle goes that way, and that the weft is drawn over and under to match, is only tested.
- The picture's proofs end at the lists of the cloth's crossings and the bolt's pixels that are handed to the GPU. They don't cover the shaders, the colors, or the sums that say which rows are in view and where they lie.

### Only tested
- **The cloth's picture.** Its shader is run on the CPU, and every crossing of four panels is read back from its color. In a browser, about 12,000 crossings on the canvas are compared with the cloth, and so are patches of the bolt, also once it has wound onto its roll and back. The grain has to run on unbroken for 2,200 rows. Woven rows have to keep their pixels while the weft, the threading, the limit and the paint are changed.
- **The selvedge's picture.** The weft is followed through the picture in generated sessions, the way that the shuttle went. Each loop has to be at the edge where the shuttle turned, and the two white threads have to stay free of paint, blush and eyes.
- **Samplers.** Where their rows, hems and tags fall is compared with a plain model, in generated sessions of painting, choosing and stopping. Examples cover which setups each one tries, the hatching, the tags' words, Look and Use this. One sampler is made and read by the keys alone, and again by touch at 390 by 800, where the test sets the limit and scrolls the sheet without a finger.
- **Undo.** Two threads are compared with a plain model, in generated sessions of strokes, rinses, weaving, samplers and the apprentice's paint. On the page, the paint is read back from the canvas after an Undo by pointer, keys and touch. That covers where a stroke starts and ends, and that he stands back. That the loom weaves as it did without Undo rests on the older tests, which pin its figures.
- **A sample's tag.** On a phone, its number and its limit have to be in sight for motifs of 10, 19 and 20 rows, and its shafts for one of 19. A long name such as "Summer and winter" is cut off, and a motif of five rows leaves room for just the number.
- **The controls' places.** In 18 windows from 320 by 256 up, each control has to scroll whole into sight, also in the sheet, the popover and the help, and none may overlap another. In five that are like a phone on its side, the loom and the toolbar have to show together.
- **Double clicks.** Each kind of button that goes out of sight is followed by a second press, by mouse and by finger, and nothing that shows may change. The half second and the 24 px are tried from both sides. That a page which is busy still goes by when you pressed was only tried by hand.
- **That nothing panics** while the weaver and the apprentice work at once, in generated sessions.
- **The rest:** that a stroke lands on the right threads, that a press on the bolt goes to the right row, that the keys reach each part of the scene, the warning before a reload, the drafts, how the apprentice paints and stands back, that he waits for her paint to be woven before he rethreads, that he keeps to a threading that she draws, the figures, the captions and the tune's notes. For the shafts, their eyes, the shuttle, the brushes and the glass, the tests look at a few pixels of each.

Nothing checks how the sound comes out, and the page hasn't been tried on a real GPU.

One thing in the picture may look like a broken rule: a speck in the newest row is redrawn as a float if its thread stays up for the next. It's still on the same face.

## The code
It's all in site/src.

| | |
|-|-|
| The rules | loom.stet is the place to start. It's built from threading, cloth, choice and shuttle. selvedge.stet says how the weft turns |
| The world round them | world, warp, history (what Undo takes back), pose, hand, gaze, bolt, apprentice and motifs. layout.stet says where things are |
| Samplers | tracing, sampler (its plan, which world weaves), findings and miniature (what the sheet says and shows) |
| The picture | draw/, starting with scene.stet. There are no images, since shaders cut out every shape |
| The page | app, bench (its world), studio (the rest of its state), toolbar, heading, tags, tray, sheet, easel, keyboard, double_press, help and sound |

The page uses Stet's look, icons, tooltips, dialog, popover and shortcuts, and extra/gestures for the wheel. It leaves out extra/zoomable, which pans a picture of a fixed size: the bolt keeps growing, and a drag here may paint or rethread instead. It leaves out extra/data_table too, since the sheet is a gallery: a table's rows would show three of the pictures at a time, and the point is to see them side by side. And it leaves out extra/undo, which goes back to a whole earlier value: here the warp has moved on since, and the apprentice's paint has to stay.
