// Plays the loom's tune, with a soft thump for each pass.
import browser
import ./bench
import ./studio
import ./tune

pub var is_on = false

// A browser allows sound only after a click or a key press, so this is made when it's turned on.
var audio: AudioContext? = none

pub fn toggle() {
  if @audio is none and window.supports("AudioContext") { @audio = AudioContext() }
  @is_on = not @is_on
}

live newest_row = bench.world.row_count() - 1

task play_pass {
  run while @is_on and @audio is some(context)
  restart on @newest_row

  pluck(context, 73.42, volume: 0.16, seconds: 0.12)
  notes = tune.notes_for(bench.world.loom.cloth, @newest_row)
  for note in notes {
    pluck(context, note, volume: 0.11 / F64(notes.size).sqrt(), seconds: 1.6)
  }
}

fn pluck(context: AudioContext, frequency: F64, volume: F64, seconds: F64) {
  now = context.current_time
  tone = OscillatorNode(context, frequency: frequency, type: :triangle)
  envelope = GainNode(context)
  envelope.gain.set_value_at_time(0.0, now)
  envelope.gain.linear_ramp_to_value_at_time(volume, now + 0.006)
  envelope.gain.exponential_ramp_to_value_at_time(0.0005, now + seconds)
  tone.connect(envelope)
  envelope.connect(context.destination)
  tone.start(now)
  tone.stop(now + seconds)
}
