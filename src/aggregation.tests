import ./samples { Sample, chain, dense, net }

// Returns each node's aggregate, or -1.
fn aggregates_of<width>(
  sample: Sample,
  fixed_count: Int = 0,
  style: Style = :along_grain,
) -> List<Int> {
  var aggregates = List.filled(sample.matrix().size() / width, F64.nan()), scratch = copy aggregates
  count = aggregate<width>(
    sample.matrix(),
    sample.inverses(fixed_count),
    style,
    edit aggregates,
    edit scratch,
  )
  found = aggregates.map(item => Int(aggregate_in(item) else -1))
  expect Set.of(found + [-1]) == Set.of(List.filled_by(count + 1, number => number - 1))
  found
}

expect aggregates_of<1>(chain(9)) == [0, 0, 1, 1, 1, 2, 2, 2, 2]
expect aggregates_of<1>(chain(7), fixed_count: 2) == [-1, -1, 0, 0, 1, 1, 1]
expect aggregates_of<1>(chain(3, grounding: 9.0)) == [-1, -1, -1]

test "wide nodes are gathered as narrow ones are, unless all of a node is fixed" {
  narrow = aggregates_of<1>(net(7), fixed_count: 1)
  expect narrow.count(aggregate => aggregate < 0) == 1
  expect aggregates_of<3>(net(7, width: 3), fixed_count: 5) == narrow
}

test "aggregates follow the grain" {
  found = aggregates_of<1>(net(9, grain: 100.0))
  for node, aggregate in found { expect aggregate / 3 == node / 9 }
}

// A main of three junctions, which come last. Each has a branch of two nodes, with its end first.
fn branched_main() -> Sample {
  var rows = List.filled(9, List.filled(9, 0.0))
  for (one, other) in [(0, 1), (2, 3), (4, 5), (1, 6), (3, 7), (5, 8), (6, 7), (7, 8)] {
    for (row, column) in [(one, other), (other, one)] {
      rows[row][row] += 1.0
      rows[row][column] -= 1.0
    }
  }

  dense(rows)
}

test "a junction takes in the branches near it, which would otherwise be aggregates of their own" {
  expect aggregates_of<1>(branched_main()) == [0, 0, 1, 1, 2, 2, 0, 1, 2]
  expect aggregates_of<1>(branched_main(), style: :from_junctions) == List.filled(9, 0)
}
