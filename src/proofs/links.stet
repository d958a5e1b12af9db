// Lemmas for the proofs of links.stet.
part of links

// Returns the episodes whose mark is set.
spec fn marked(found: [Episode], marks: [Bool]) -> [Episode] {
  if found.is_empty() or marks.size != found.size { return [] }
  last = found.size - 1
  marked(found[..last], marks[..last]) + if marks[last] { [found[last]] } else { [] }
}

// Says that `placed` has each marked episode once, and no others.
spec fn are_placed(placed: [Episode], found: [Episode], marks: [Bool]) -> Bool {
  is_permutation(placed, marked(found, marks))
}

proof fn mark(found: [Episode], marks: [Bool], at: Int) {
  require marks.size == found.size, 0 <= at < marks.size, not marks[at]
  claim is_permutation(
    marked(found, marks.with_item_at(at, true)),
    marked(found, marks) + [found[at]],
  )

  last = found.size - 1
  if at < last { mark(found[..last], marks[..last], at) }
}

proof fn place(placed: [Episode], found: [Episode], marks: [Bool], at: Int) {
  require marks.size == found.size, 0 <= at < marks.size, not marks[at]
  require are_placed(placed, found, marks)
  claim are_placed(placed + [found[at]], found, marks.with_item_at(at, true))

  mark(found, marks, at)
}

proof fn all_marked(found: [Episode], marks: [Bool]) {
  require marks.size == found.size
  claim if marks.all(is_marked => is_marked) { marked(found, marks) == found }
  claim if marks.all(is_marked => not is_marked) { marked(found, marks).is_empty() }

  if not found.is_empty() { all_marked(found[..found.size - 1], marks[..found.size - 1]) }
}

// Says that no link leads from a marked episode to one that isn't.
spec fn is_closed(marks: [Bool], links: [List<Int>]) -> Bool {
  marks.size == links.size and every i, linked in links {
    every j in linked { 0 <= j < marks.size and (not marks[i] or marks[j]) }
  }
}

// Says that the indexes are just those that have been marked since `before`.
spec fn adds(marks: [Bool], before: [Bool], indexes: [Int]) -> Bool {
  marks.size == before.size
    and (every i in indexes { 0 <= i < marks.size and not before[i] })
    and every i, is_marked in marks { is_marked == (before[i] or indexes.has(i)) }
}
