// Plans the order in which the search decides its candidates. Any order gives the same answer, but
// this one decides first the few that hold a season together, such as the runs around one date.
// What's left then falls into small groups, and the same ones turn up again and are solved once.
import bitset { BitSet }

// Takes each candidate's rivals, and returns its priority. The search starts with the highest.
//
// This is a minimum-degree elimination order: it keeps setting aside the open candidate with the
// fewest links, and links its neighbors to each other, since they all bear on it.
pub fn plan(rivals: [[Size]], open: [Size]) -> List<Int> {
  is_open = BitSet.of(open)
  var links = rivals.map(listed => BitSet.of(listed.filter(rival => is_open.has(rival))))
  var link_counts = links.map(linked => linked.count())
  var priorities = List.filled(rivals.size, 0), waiting = copy open, priority = 0, last_count = 0
  while waiting.find_min_by(at => link_counts[at]) is some(position) {
    next = waiting.remove(position)

    // The last one had the fewest links, so this one can only have fewer by losing its link to that
    // one and gaining none. The two then had the same neighbors, and nothing here says which should
    // go first. Sharing a priority lets the search pick whichever has more rivals left, where an
    // arbitrary order would slow it down on tours that cross everywhere.
    is_twin_of_last = link_counts[next] < last_count
    if not is_twin_of_last { priority += 1 }
    priorities[next] = priority
    last_count = link_counts[next]

    neighbors = replace(edit links[next], BitSet.new())
    for neighbor in neighbors.iter() {
      edit linked = links[neighbor]
      linked.add_all(neighbors)
      linked.remove(neighbor)
      linked.remove(next)
      link_counts[neighbor] = linked.count()
    }
  }

  priorities
}
