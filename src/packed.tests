import ./nodes

test "the links that are written for each node are read back" {
  given = [[(1, 3.0), (0, 5.0)].list(), [], [(2, -7.0)]]
  var starts = List.filled(7, F64.nan()), values = List.filled(12, F64.nan()), used = 0
  var links = Tally<Link<2>, 8>.new([[0.0; 2]; 2])
  for node, own in given {
    for (neighbor, first) in own {
      links.update(i32(neighbor), (edit link) => { link = [[first, 1.0], [2.0, 4.0]] })
    }

    expect write_node<2, 8>(edit links, mask_for(6), edit values[used..]) and links.count == 0
    starts[1..].chunk(node, 2).fill(word(2 * own.size))
    used += 4 * own.size
  }

  expect lengths_to_starts(edit starts) == 12
  for node, own in given {
    var found = List<(Int, F64)>()
    nodes.each_link<2>(Packed.of(starts, values), node, (neighbor, link) => {
      expect link[0][1] == 1.0 and link[1] == [2.0, 4.0]
      found.push((neighbor, link[0][0].round()))
    })

    expect found == own
  }
}

test "a link that isn't finite is noticed" {
  var links = Tally<Link<1>, 8>.new([[0.0]]), values = List.filled(1, 0.0)
  links.update(1, (edit link) => { link = [[F64.infinity()]] })
  expect not write_node<1, 8>(edit links, mask_for(2), edit values)
}
