// Groups the episodes that belong to one swing, because they share a supply and a rhythm.
part proofs/links

import ./clock { Span }
import ./criteria { Tolerance }
import ./episodes { Episode }
import ./greenhouse { Greenhouse }
import ./rhythm { Rhythm, Tempo }

// Returns the time for which the zone may have been swinging. If this left out the cycles that
// didn't count, a follower could be cut off from its starter, and then take the blame.
fn extent(episode: Episode) -> Span {
  Span { start: episode.onset.first_sign, end: episode.last_sign }
}

fn periods_match(a: Duration, b: Duration, tolerance: Tolerance) -> Bool {
  max(a, b) * 100 <= min(a, b) * (100 + tolerance)
}

// Cycles that are large and small by turns have two rhythms, since the large ones keep their own.
fn tempos_match(a: Tempo, b: Tempo, tolerance: Tolerance) -> Bool {
  periods_match(a.period, b.period, tolerance)
    or periods_match(a.large_period, b.period, tolerance)
    or periods_match(a.period, b.large_period, tolerance)
    or periods_match(a.large_period, b.large_period, tolerance)
}

// A rhythm may change as it goes on. A zone that joins late or drops out early then has another
// mean period than the rest, though it kept time with them for as long as it swung.
fn rhythms_match(a: Rhythm, b: Rhythm, tolerance: Tolerance) -> Bool {
  tempos_match(a.tempo(), b.tempo(), tolerance)
    or tempos_match(a.tempo_alongside(b), b.tempo_alongside(a), tolerance)
}

pub spec fn have_one_supply(a: Episode, b: Episode, greenhouse: Greenhouse) -> Bool {
  greenhouse.zones.get(a.zone) is some(one)
    and greenhouse.zones.get(b.zone) is some(other)
    and any supply in one.supplies { other.supplies.has(supply) }
}

// Says that two zones on one supply were swinging at the same time, to the same rhythm.
pub spec fn belong_together(
  a: Episode,
  b: Episode,
  greenhouse: Greenhouse,
  tolerance: Tolerance,
) -> Bool {
  opaque

  a.zone != b.zone
    and have_one_supply(a, b, greenhouse)
    and a.onset.first_sign <= b.last_sign
    and b.onset.first_sign <= a.last_sign
    and rhythms_match(a.rhythm, b.rhythm, tolerance)
}

pub fn are_linked(a: Episode, b: Episode, greenhouse: Greenhouse, tolerance: Tolerance) -> Bool {
  claim result == belong_together(a, b, greenhouse, tolerance)
  claim result == belong_together(b, a, greenhouse, tolerance)

  a.zone != b.zone
    and extent(a).overlaps(extent(b))
    and rhythms_match(a.rhythm, b.rhythm, tolerance)
    and greenhouse.share_a_supply(a.zone, b.zone)
}

// Returns the indexes that each episode is linked to. The episodes are in order of their starts.
fn neighbors(found: [Episode], greenhouse: Greenhouse, tolerance: Tolerance) -> List<List<Int>> {
  proved require every i, earlier in found {
    every j in i..found.size { earlier.onset.first_sign <= found[j].onset.first_sign }
  }

  claim result.size == found.size
  claim every i, linked in result {
    every j in linked {
      0 <= j < found.size and belong_together(found[i], found[j], greenhouse, tolerance)
    }
  }

  claim every i, linked in result {
    every j, other in found {
      if belong_together(found[i], other, greenhouse, tolerance) { linked.has(j) }
    }
  }

  var links = List.filled(found.size, List<Int>())
  for i, episode in found {
    for j in i + 1..found.size {
      invariant every a, linked in links {
        every b, other in found {
          if (min(a, b) < i or (min(a, b) == i and max(a, b) < j))
              and belong_together(found[a], other, greenhouse, tolerance) {
            linked.has(b)
          }
        }
      }

      if extent(found[j]).start > extent(episode).end { break }
      if are_linked(episode, found[j], greenhouse, tolerance) {
        links[i].push(j)
        links[j].push(i)
      }
    }
  }

  links
}

// Says that each episode belongs with one before it, so that pipes and rhythms connect them all.
pub spec fn is_connected(group: [Episode], greenhouse: Greenhouse, tolerance: Tolerance) -> Bool {
  every k in 1..group.size {
    any m in 0..k { belong_together(group[m], group[k], greenhouse, tolerance) }
  }
}

// Says that the group has each of the episodes that belongs with one of its own.
pub spec fn is_whole(
  group: [Episode],
  found: [Episode],
  greenhouse: Greenhouse,
  tolerance: Tolerance,
) -> Bool {
  every member in group {
    every other in found {
      if belong_together(member, other, greenhouse, tolerance) { group.has(other) }
    }
  }
}

spec fn stand_for(indexes: [Int], members: [Episode], found: [Episode]) -> Bool {
  indexes.size == members.size
    and not members.is_empty()
    and every k, index in indexes { 0 <= index < found.size and members[k] == found[index] }
}

// Returns the groups in order of their starts. An episode with no links is a group of its own.
pub fn group(
  unsorted: [Episode],
  greenhouse: Greenhouse,
  tolerance: Tolerance,
) -> List<List<Episode>> {
  claim every members in result {
    not members.is_empty() and is_connected(members, greenhouse, tolerance)
  }

  // No follower is cut off from its starter, to be blamed for a swing of its own.
  claim every members in result { is_whole(members, unsorted, greenhouse, tolerance) }

  // No episode is lost, repeated or made up.
  claim is_permutation(result.flat_map(members => members), unsorted)

  found = unsorted.sorted_by(episode => (extent(episode).start, episode.zone))
  links = neighbors(found, greenhouse, tolerance)
  prove every i, linked in links {
    every j in linked { links[j].has(i) }
  }

  var groups = List<List<Episode>>(), is_placed = List.filled(found.size, false)
  proof all_marked(found, is_placed)
  for first in 0..found.size {
    invariant is_placed.size == found.size and every i in 0..first { is_placed[i] }
    invariant are_placed(groups.flat_map(members => members), found, is_placed)
    invariant is_closed(is_placed, links)
    invariant every members in groups { is_whole(members, found, greenhouse, tolerance) }

    if is_placed[first] { continue }
    spec was_placed = is_placed
    spec done = groups.flat_map(members => members)
    proof place(done, found, is_placed, first)
    is_placed[first] = true
    var indexes: List<Int> = [first], members: List<Episode> = [found[first]], visited = 0
    while visited < indexes.size {
      invariant stand_for(indexes, members, found) and is_connected(members, greenhouse, tolerance)
      invariant is_placed.size == found.size and every i in 0..=first { is_placed[i] }
      invariant are_placed(done + members, found, is_placed)
      invariant adds(is_placed, was_placed, indexes)
      invariant 0 <= visited <= indexes.size and every k in 0..visited {
        every j in links[indexes[k]] { is_placed[j] }
      }

      for neighbor in links[indexes[visited]] {
        invariant is_placed.size == found.size and every i in 0..=first { is_placed[i] }

        if is_placed[neighbor] { continue }
        is_placed[neighbor] = true
        indexes.push(neighbor)
        members.push(found[neighbor])
      }

      visited += 1
    }

    // Links go both ways, and none leaves an earlier group, so none leads from this one into those.
    prove every i in indexes {
      every j in links[i] { not was_placed[j] }
    }

    prove every i in indexes {
      every j in links[i] { indexes.has(j) }
    }

    prove every k, member in members {
      every j, other in found {
        if belong_together(member, other, greenhouse, tolerance) { members.has(other) }
      }
    } by {
      prove if belong_together(member, other, greenhouse, tolerance) { links[indexes[k]].has(j) }
    }

    groups.push(members)
  }

  proof all_marked(found, is_placed)
  groups
}
