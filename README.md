# Paint Ahead of the Loom

Paint on the 96 bare warp threads of a loom that has only a few shafts, and it weaves the closest sound cloth that it can manage. To show one painted thread, it has to raise all the others on that shaft. So your picture comes out in color, with pale echoes across the cloth.

    stet run     # serves it at http://127.0.0.1:8080, for a browser that has WebGPU
    stet prove   # proves the rules
    stet test    # takes a few minutes, since the page's tests draw in software

## What you can do
- **Paint** on the warp. A faint blush shows which threads share a shaft with your paint.
- **Rethread** with one of seven drafts on 4, 6 or 8 shafts, or drag along the shafts to draw your own. That starts a new panel, and so does changing the longest float.
- **Point at the cloth** to magnify it, and read why that crossing came out as it did.
- **Look back** by dragging the cloth, scrolling, or pressing on the bolt that grows beside the loom.
- **Change the weft or the tempo,** or turn on the sound, which gives each shaft a note.
- **Just watch.** An apprentice paints and rethreads. He stands back while you paint, and keeps to your threading and weft once you've chosen either.

The bolt lasts until the page is closed or reloaded.

## The rules
A *float* is a stretch where a thread skips over or under several crossings. These are proved of `Loom`, for any paint, threading and order of changes:

- **Threads on the same shaft always rise together.**
- **No float is longer than the chosen limit,** in the warp or the weft, on either face. Warp floats are counted across seams, and each row is held to its own panel's limit. Weft floats are counted within a pass, as if the weft were caught at each edge.
- **Every pass takes exactly its own length from the shuttle.** That's 485 mm, and 1 mm more each time it goes from one face to the other. A bobbin is changed only when it's too short or of another color, and all the yarn is on the shuttle, in the cloth or left on old bobbins.
- **Woven rows never change.** A pass adds one row, and rethreading touches none.
- **There's always a sound lift for the next pass,** so no paint can jam the loom.
- **Each pass is the closest to the paint** of all the sound lifts, and is exact if any of them is. The one exception is a panel's last row, its *hem*, which takes every thread to the other face so that any threading can follow.

"Closest" is judged a pass at a time, by weights that were chosen by eye and are in choice.stet. Hiding paint counts for more than showing a bare thread, and a float for more than a speck.

Everything round the loom is only tested: that a stroke lands on the right threads and reaches the loom, that the controls choose what they say, the drafts, the apprentice, the captions, the tune's notes, and that the picture matches the cloth. The page's tests run the shaders and look at a few pixels of each thing. Nothing checks how the sound comes out, and the page hasn't been tried on a real GPU.

## The code
It's all in site/src.

| | |
|-|-|
| The rules | loom.stet is the place to start. It's built from threading, cloth, choice and shuttle |
| The world round them | world, warp, pose, hand, gaze, bolt, apprentice and motifs. layout.stet says where things are |
| The picture | draw/, starting with scene.stet. There are no images, since shaders cut out every shape |
| The page | app, studio (its state), toolbar, heading, tags, help and sound |

The page uses Stet's look, icons, tooltips, dialog and shortcuts, and extra/gestures for the wheel. It leaves out extra/zoomable, which pans a picture of a fixed size: the bolt keeps growing, and a drag here may paint or rethread instead.
