// Plans the order in which the search decides its candidates. Any order gives the same answer, but
// this one decides first the few that hold a season together, such as the runs around one date.
// What's left then falls into small groups, and the same ones turn up again and are solved once.
import bitset { BitSet }
import ./search { Candidate }

// Returns a stage for each candidate. The search starts with the highest.
//
// This is a minimum-degree elimination order: it keeps setting aside the open candidate with the
// fewest links, and links its neighbors to each other, since they all bear on it.
pub fn plan(candidates: [Candidate], open: [Size]) -> List<Int> {
  is_open = BitSet.of(open)
  var links = candidates.map(one => BitSet.of(one.rivals.filter(rival => is_open.has(rival))))
  var link_counts = links.map(linked => linked.count())
  var stages = List.filled(candidates.size, 0), waiting = copy open, stage = 0, last_count = 0
  while waiting.find_min_by(at => link_counts[at]) is some(position) {
    next = waiting.remove(position)

    // One with fewer links than the last had the same neighbors, so neither need come first. That
    // leaves the search free to choose among tours that cross everywhere.
    if link_counts[next] >= last_count { stage += 1 }
    stages[next] = stage
    last_count = link_counts[next]

    neighbors = replace(edit links[next], BitSet.new())
    for neighbor in neighbors.iter() {
      edit linked = links[neighbor]
      linked.add_all(neighbors)
      linked.remove(neighbor)
      linked.remove(next)
      link_counts[neighbor] = linked.count()
    }
  }

  stages
}
