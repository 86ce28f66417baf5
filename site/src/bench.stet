// The page's one world. Other files can only change it by these two functions, so nothing that
// they do can change a woven row.
import ./world { World }

pub var world = first_world()

fn first_world() -> World { World() }

pub fn step(seconds: F64) {
  claim @world.loom.cloth.continues(old @world.loom.cloth)

  @world.step(seconds)
}

pub fn adjust(change: fn(edit World)) {
  // This is proved of each change that the page passes, so one that's added later needs no claim.
  claim @world.loom.has_rested_since(old @world.loom)

  change(edit @world)
}
