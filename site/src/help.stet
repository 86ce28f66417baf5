// The dialog that explains the loom, and lists the shortcuts.
import widgets/dialog
import ./keyboard { ShortcutList }

var is_open = false

pub fn open() { @is_open = true }

pub view Help() {
  if not @is_open { return }
  <dialog.Dialog class="help" aria-label="How the loom works" on.close={@is_open = false}>
    <h2 tabindex="-1" autofocus>"Why a picture becomes a pattern"</h2>
    <p>
      "The pale threads are the "
      <b>"warp"</b>
      ". For each pass the loom raises some of them, and the shuttle carries the dark "
      <b>"weft"</b> " underneath. Only the raised threads show."
    </p>
    <p>
      "But the loom can't raise one thread by itself. All 96 hang from a few " <b>"shafts"</b>
      ", and the brass eyes show which is on which. To show a thread that you've painted, it has to raise all the others on that shaft. Those are the echoes."
    </p>
    <p>
      "A thread that skips over several crossings is a " <b>"float"</b>
      ", and long floats snag. So the loom ties every thread down in time, even through the middle of your picture."
    </p>
    <p>
      "The white thread at each edge is a " <b>"floating selvedge"</b>
      ". It's on no shaft, and takes no paint. It catches the weft at each turn, which could otherwise pull out."
    </p>
    <p>
      "Try one small mark with each threading, which is chalked on the shafts until its panel starts. Then shorten the longest float, and see what's left of it."
    </p>
    <p>
      "A " <b>"sampler"</b>
      " makes such comparisons for you. Press Trace, and drag along the cloth over a motif of up to 80 rows. Then press Sampler, and choose what to vary. Each sample gets its own panel, after any paint that's on the warp. Stop ends it early, and so does rinsing or choosing a threading, shafts or a limit."
    </p>
    <p>
      "The " <b>"sheet"</b>
      " sets the finished samples beside your tracing. Paint shown is how much of your paint is raised, and Bare raised is how much of the rest is, as echoes or to tie the cloth. Lifts is how many ways of raising the threads keep the weft's floats within the limit. The fewer there are, the less the loom can follow your picture. Look goes to a sample, and Use this sets the loom up as it was."
    </p>
    <p>
      <b>"Undo"</b>
      " takes back your latest stroke or rinse, and then the one before, as far as your last 20. It leaves woven rows as they are, and a sampler's rows, and anything that the apprentice has painted since. If that leaves nothing to take back, the caption says why, and your next press goes on to the one before."
    </p>
    <ShortcutList/>
    <button class="primary" on.click={@is_open = false}>"Back to weaving"</button>
  </dialog.Dialog>
}
