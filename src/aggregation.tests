import ./samples { Sample, chain, net }

// Returns each node's aggregate, or -1.
fn aggregates_of<width>(sample: Sample, fixed_count: Int = 0) -> List<Int> {
  var aggregates = List.filled(sample.matrix().size() / width, F64.nan()), scratch = copy aggregates
  count = aggregate<width>(
    sample.matrix(),
    sample.inverses(fixed_count),
    true,
    edit aggregates,
    edit scratch,
  )
  found = aggregates.map(item => Int(aggregate_in(item) else -1))
  expect Set.of(found + [-1]) == Set.of(List.filled_by(count + 1, number => number - 1))
  found
}

expect aggregates_of<1>(chain(9)) == [0, 0, 1, 1, 1, 2, 2, 2, 2]
expect aggregates_of<1>(chain(7), fixed_count: 2) == [-1, -1, 0, 0, 1, 1, 1]
expect aggregates_of<1>(chain(3, grounding: 9.0)) == [-1, -1, -1]

test "wide nodes are gathered as narrow ones are, unless all of a node is fixed" {
  narrow = aggregates_of<1>(net(7), fixed_count: 1)
  expect narrow.count(aggregate => aggregate < 0) == 1
  expect aggregates_of<3>(net(7, width: 3), fixed_count: 5) == narrow
}

test "aggregates follow the grain" {
  found = aggregates_of<1>(net(9, grain: 100.0))
  for node, aggregate in found { expect aggregate / 3 == node / 9 }
}
