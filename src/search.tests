import random

fn winners(worths: [Size], rivalries: [(Size, Size)]) -> List<Size> {
  var candidates = worths.map(worth => Candidate { worth, rivals: [] })
  for (a, b) in rivalries {
    candidates[a].rivals.push(b)
    candidates[b].rivals.push(a)
  }

  best_set(candidates, List.filled_by(worths.size, at => at))
}

expect best_set([], []) == []

expect best_set([Candidate { worth: 9, rivals: [1] }, Candidate { worth: 1, rivals: [0] }], [1])
  == [1]

test "two small candidates beat one large one only if they're worth more together" {
  expect winners([10, 6, 6], [(0, 1), (0, 2)]) == [1, 2]
  expect winners([13, 6, 6], [(0, 1), (0, 2)]) == [0]
}

test "a tie goes to the larger set, and then to the earlier candidate" {
  expect winners([12, 6, 6], [(0, 1), (0, 2)]) == [1, 2]
  expect winners([5, 5, 0], [(0, 1)]) == [0, 2]
}

test "a long chain of rivals doesn't take exponential time" {
  chain: List<(Size, Size)> = List.filled_by(200, at => (at, at + 1))
  expect winners(List.filled(201, 1), chain) == List.filled_by(101, at => 2 * at)
}

test "matches a trial of every subset" (seed: u32) {
  var rng = random.new(seed), rivalries = List<(Size, Size)>()
  size = rng.below(11)
  density = rng.float()
  worths: List<Size> = List.filled_by(size, _ => rng.below(5))
  for a in 0..size {
    for b in 0..a {
      if rng.chance(density) { rivalries.push((a, b)) }
    }
  }

  // Subsets come in order of preference, so the first of the best ones is the answer.
  var subsets: List<List<Size>> = [[]]
  for at in 0..size {
    subsets = subsets.flat_map(subset => [subset + [at], subset])
  }

  subsets.retain(subset => not rivalries.any(((a, b)) => subset.has(a) and subset.has(b)))
  subsets.sort_by(subset => (-subset.sum(at => worths[at]), -subset.size))
  expect winners(worths, rivalries) == subsets[0]
}
