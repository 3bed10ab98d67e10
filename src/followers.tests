import ./samples { borrowed, follows, lists_for }

test "each unknown's shares are listed" (drawn: List<List<(u8, i8)>>) {
  owned = List.filled_by(drawn.size, at => {
    follows(5 + at, drawn[at].map(((unknown, weight)) => (Int(unknown % 5), F64(weight))))
  })

  (ties, size) = (borrowed(owned), 5 + owned.size)
  memory = lists_for(ties, size)
  for unknown in 0..size {
    found = Followers.of(memory, size).of_leader(unknown).list()
    expect found.reversed() == owned.flat_map(tie => {
      named = tie.leaders.filter(leader => leader.unknown == unknown)
      named.map(leader => Share { follower: tie.follower, weight: leader.weight })
    })
  }
}
