// The messages that take over the caption for a while, to say what came of something she did.
const time_shown = 10s

// Each topic has at most one message. If both have one, the first of these is shown, while the
// other's time runs on.
pub type Topic = undo | tracing

pub type Deed = press_on_loom | undo | toggle_trace | start_sampler

table clears(deed: Deed, topic: Topic) -> Bool {
  :press_on_loom                  | _        => true
  :undo                           | :undo    => true
  :toggle_trace or :start_sampler | :tracing => true
  else                                       => false
}

data Message { topic: Topic, words: Text, until: MonotonicTime }

// The oldest is first.
var messages: List<Message> = []

pub live shown = @messages.min_by(message => Int(message.topic))?.words

// This is inline so that the proofs of `studio.undo` can see that it changes no other var.
pub inline fn say(topic: Topic, words: Text) {
  @messages.retain(message => message.topic != topic)
  @messages.push(Message { topic, words, until: Clock.monotonic() + time_shown })
}

pub fn clear_after(deed: Deed) { @messages.retain(message => not clears(deed, message.topic)) }

task forget_oldest {
  run while @messages.first() is some(oldest)

  await sleep(oldest.until - Clock.monotonic())
  @messages.retain(message => message != oldest)
}
