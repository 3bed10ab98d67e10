import random
import ./aggregation
import ./samples { Sample, chain, net }

// Returns each node's aggregates and their weights.
fn weights_of<width>(sample: Sample, fixed_count: Int = 0) -> List<List<(Int, F64)>> {
  count = sample.matrix().size() / width
  inverses = sample.inverses(fixed_count)
  var aggregates = List.filled(count, F64.nan()), scratch = copy aggregates
  var weights = List.filled(words_per_node(width) * count, F64.nan())
  _ = aggregation.aggregate<width>(
    sample.matrix(),
    inverses,
    :along_grain,
    edit aggregates,
    edit scratch,
  )
  find<width>(sample.matrix(), inverses, aggregates, edit weights)
  List.filled_by(count, node => {
    var found = List<(Int, F64)>()
    each_weight<width>(weights, node, (aggregate, weight) => found.push((aggregate, weight)))
    found
  })
}

test "a line of nodes is interpolated linearly between its roots" {
  for node, weights in weights_of<1>(chain(10)) {
    expect weights
      .sum(((aggregate, weight)) => weight * F64(3 * aggregate))
      .is_near(F64(node), 1e-12)
  }
}

test "a constant is interpolated as itself, whatever the grain" {
  grain = each(1.0, 0.7, 0.01)
  for weights in weights_of<1>(net(8, 1, grain)) + weights_of<2>(net(8, 2, grain)) {
    expect weights.sum(entry => entry.1).is_near(1.0, 1e-15)
  }
}

test "a fixed node takes nothing, and its neighbor takes less" {
  weights = weights_of<1>(chain(6), fixed_count: 1)
  expect weights[0].is_empty() and weights[1] == [(0, 170.0 / 255.0)]
}

test "any coefficients give weights that are positive and add up to 1 at most" (seed: u32) {
  var rng = random.new(seed), sample = net(6)
  for edit value in sample.values {
    if rng.below(4) == 0 {
      value = rng.normal().ldexp([0, 0, 1_020, -1_060][rng.below(4)])
    }
  }

  for weights in weights_of<1>(sample) {
    expect weights.all(entry => entry.1 > 0.0) and weights.sum(entry => entry.1) < 1.0 + 1e-15
  }
}
