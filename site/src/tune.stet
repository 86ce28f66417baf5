// The loom as a music box, in which each shaft has a note.
import ./cloth { Cloth }
import ./threading { max_shafts }

// These are in hertz. The scale is pentatonic, so any of its notes sound well together.
const scale: [F64; max_shafts] = [220.0, 261.63, 293.66, 329.63, 392.0, 440.0, 523.25, 587.33]

// A shaft sounds when it starts to show paint, so the tune follows the outline of the picture.
pub fn notes_for(cloth: Cloth, row: Size) -> List<F64> {
  var notes = List<F64>()
  for shaft, note in scale {
    was_showing = row > 0 and shows_paint(cloth, row - 1, shaft)
    if shows_paint(cloth, row, shaft) and not was_showing { notes.push(note) }
  }

  notes
}

fn shows_paint(cloth: Cloth, number: Size, shaft: Int) -> Bool {
  row = cloth.rows[number]
  for thread, other in cloth.panels[row.panel].threading.shafts {
    if other == shaft and row.shed[thread] and row.paint[thread] is not none { return true }
  }

  false
}
