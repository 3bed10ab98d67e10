import random
import ./samples { Sample, chain, dense }

test "the renumbered matrix does what the caller's does, in its free rows" (seed: u32) {
  var rng = random.new(seed)
  (size, percent) = (rng.between(1, 40), [3, 20, 90][rng.below(3)])
  sample = dense(List.filled_by(size, row => List.filled_by(size, column => {
    if row == column or rng.below(100) < percent {
      [1.0, 2.5, 1e-20][rng.below(2 + Int(row != column))]
    } else {
      0.0
    }
  })))

  inverses = sample.inverses(fixed_count: rng.below(3))
  var memory = List.filled(size * (size + 3) + 1, F64.nan())
  var scratch = List.filled(2 * size, F64.nan())
  renumbered =
    renumber(sample.matrix(), inverses, edit memory, edit scratch) else panic("there's room")
  expect renumbered.coefficient_count <= most_kept(sample.matrix())

  x = List.filled_by(size, _ => rng.normal())
  var new_x = copy x, new_inverses = copy inverses
  renumbered.to_new(memory, edit new_x, edit scratch[..size])
  renumbered.to_new(memory, edit new_inverses, edit scratch[..size])
  expect new_inverses[..] == renumbered.inverses(memory)

  var found =
    List.filled_by(size, row => nodes.product<1>(renumbered.matrix(memory), row, new_x)[0])
  renumbered.to_old(memory, edit found, edit scratch[..size])
  for row, inverse in inverses {
    expected = if inverse == 0.0 { 0.0 } else { nodes.product<1>(sample.matrix(), row, x)[0] }
    expect (found[row] - expected).abs() < 1e-10
  }

  expect renumber(sample.matrix(), inverses, edit memory[..renumbered.end() - 1], edit scratch)
    is none
}

// Each row has one coefficient, in a column that is far from those of the rows beside it.
fn scattered(size: Int) -> Sample {
  Sample {
    row_starts: List.filled_by(size + 1, row => row),
    columns: List.filled_by(size, row => i32(row * 7_919 % size)),
    values: List.filled(size, 1.0),
  }
}

test "only a large matrix with distant neighbors is scattered" {
  expect is_scattered(scattered(min_size).matrix())
    and not is_scattered(scattered(min_size - 1).matrix())
  expect not is_scattered(chain(min_size).matrix())
}
