// Choosing a threading, shafts or a limit. Each choice ends any sampler.
part of world

// The setup that was last chosen, which may still be waiting for a hem or for a sampler to end.
pub fn World.setup(self) -> Setup { @chosen }

pub fn World.choose(edit self, setup: Setup) {
  claim @setup() == setup and not @is_sampling()

  @stop_sampler()

  // Her own rows never share a sample's panel, even if she sets hers up the same.
  if @labels.has(@loom.cloth.newest_panel()) {
    @loom.end_panel(setup)
  } else {
    @loom.rethread(setup)
  }

  @chosen = setup
}

pub fn World.rethread(edit self, threading: Threading) {
  claim @setup().threading == threading and @setup().limit == old @setup().limit
  claim not @is_sampling()

  @choose(Setup { ..@setup(), threading })
}

pub fn World.use_shafts(edit self, count: ShaftCount) {
  spec before = old @setup().threading
  claim @setup().threading.shaft_count == count and @setup().limit == old @setup().limit
  claim not @is_sampling()

  // If she drew the threading herself, a thread only moves when its shaft is taken away.
  claim if Draft.of(before) is none {
    every thread in 0..thread_count {
      before.shafts[thread] >= count or @setup().threading.shafts[thread] == before.shafts[thread]
    }
  }

  @rethread(drafts.refit(@setup().threading, count))
}

pub fn World.limit_floats(edit self, limit: FloatLimit) {
  claim @setup().limit == limit and @setup().threading == old @setup().threading
  claim not @is_sampling()

  @choose(Setup { ..@setup(), limit })
}
