import ./samples { chain, net }

test "a net is stretched if its links differ over four times, whichever are the stronger" {
  expect is_stretched(net(12, grain: each(4.5, 1e12, 0.2)).matrix())
  expect not is_stretched(net(12, grain: each(1.0, 3.5, 0.3)).matrix())
}

expect not is_stretched(chain(50).matrix())
