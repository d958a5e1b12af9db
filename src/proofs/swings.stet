// Lemmas for the proofs of swings.stet.
part of swings

proof fn count_by_swings(swings: [Swing], episode: Episode) {
  claim swings.flat_map(swing => swing.episodes).count_of(episode)
    == swings.sum(swing => swing.episodes.count_of(episode))

  if not swings.is_empty() { count_by_swings(swings[..swings.size - 1], episode) }
}

// Reordering the swings only reorders their episodes.
proof fn reordered(a: [Swing], b: [Swing]) {
  require is_permutation(a, b)
  claim is_permutation(a.flat_map(swing => swing.episodes), b.flat_map(swing => swing.episodes))

  spec ours = a.flat_map(swing => swing.episodes)
  spec theirs = b.flat_map(swing => swing.episodes)
  prove every episode in ours + theirs { ours.count_of(episode) == theirs.count_of(episode) } by {
    // Each count is a sum over the swings.
    count_by_swings(a, episode)
    count_by_swings(b, episode)

    // A sum doesn't depend on their order.
    permutation_sum(a, b, swing => swing.episodes.count_of(episode))
  }
}

// If each swing has its group's episodes, then together they have those of all the groups.
proof fn regrouped(swings: [Swing], groups: [List<Episode>]) {
  require swings.size == groups.size
  require every k, swing in swings { is_permutation(swing.episodes, groups[k]) }
  claim is_permutation(
    swings.flat_map(swing => swing.episodes),
    groups.flat_map(members => members),
  )

  if not swings.is_empty() {
    regrouped(swings[..swings.size - 1], groups[..groups.size - 1])
  }
}

// What's true of a group's episodes is still true of them in the swing's order.
proof fn carried_over(
  swing: Swing,
  members: [Episode],
  found: [Episode],
  greenhouse: Greenhouse,
  tolerance: Tolerance,
) {
  require is_permutation(swing.episodes, members)
  require links.is_whole(members, found, greenhouse, tolerance)
  require links.is_connected(members, greenhouse, tolerance)
  claim swing.is_one_group(found, greenhouse, tolerance)
}

proof fn has_each(swings: [Swing]) {
  claim every swing in swings {
    every episode in swing.episodes { swings.flat_map(each => each.episodes).has(episode) }
  }

  if not swings.is_empty() { has_each(swings[..swings.size - 1]) }
}
