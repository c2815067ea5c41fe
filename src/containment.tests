import random
import sim

test "work that runs away is stopped" {
  sim.allow_panics(2)  // The helper's task is stopped, and so is the one that waits for it.
  expect contain(() => count_until_a_repeat(1), max_cpu: 100ms) is none
}

fn count_until_a_repeat(seed: Int) -> Int {
  var rng = random.new(seed), count = 0
  first = rng.below(1 << 55)
  while rng.below(1 << 55) != first { count += 1 }
  count
}
