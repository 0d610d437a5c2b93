// Why no repeat gets past the comparison of identities.
part of repeats

// Sorting puts the same stops in the same order, however they were listed.
proof fn same_identity(a: Production, b: Production) {
  require is_same_production(a, b)
  claim identity(a) == identity(b)

  ours = a.runs.map(run => (run.place.name, run.opens, run.closes))
  theirs = b.runs.map(run => (run.place.name, run.opens, run.closes))
  prove ours.sorted() == theirs.sorted()
}
