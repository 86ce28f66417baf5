stet 56 sha384:658c0ceddce032c2ec93ad0d6c2df790ca35b82e3f3ce2910de0543e517042ed50e513aa28f6096ac7d51be6bb79e9c1

// The sites that the page may load from or send to. It checks each address against this as it runs (stet doc NEEDS, Pages).
limits site
  may connect to self

  // Putting in another cloth, loom or world would change the woven rows, so each has one maker.
  only site/src/loom may use site/src/cloth.Cloth.new
  only site/src/world may use site/src/loom.Loom.new
  only site/src/bench may use site/src/world.World.new

  // Any other way to change the page's world would go round the claims on `step` and `adjust`.
  only site/src/bench may use site/src/bench.stet except site/src/bench.world, site/src/bench.step, site/src/bench.adjust

ui site/
