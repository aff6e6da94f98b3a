// Random railways with fixed seeds, so that a test can name the ones where something rare happens.
// A seed stands for a railway only while its generator makes the same draws in the same order.

import random
import ./worlds { World, random_circulation, random_corridor, random_world }

// Each is named after its function in worlds.tests.
pub type Generator = corridor | world | circulation

pub fn Generator.draw(self, seed: u64) -> World {
  var rng = random.new(seed)
  match self {
    :corridor => random_corridor(edit rng)
    :world => random_world(edit rng)
    :circulation => random_circulation(edit rng)
  }
}

// Draws a railway from each generator for each seed below `seeds`. Returns the exceptions that they
// have, each after its generator and seed, as in "world 33: t3".
pub fn sweep<E>(
  generators: [Generator],
  seeds: Size,
  exceptions: fn(World) -> List<Text> fails E,
) -> List<Text> {
  var found = List<Text>()
  for seed in 0..seeds {
    for generator in generators {
      for exception in exceptions(generator.draw(u64(seed))) {
        found.push("{generator} {seed}: {exception}")
      }
    }
  }

  found
}
