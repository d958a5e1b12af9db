// Groups the episodes that belong to one swing, because they share a supply and a rhythm.
part proofs/links

import ./clock { Span }
import ./criteria { Tolerance }
import ./episodes { Episode }
import ./greenhouse { Greenhouse }

// Returns the time for which the zone may have been swinging. If this left out the cycles that
// didn't count, a follower could be cut off from its starter, and then take the blame.
fn extent(episode: Episode) -> Span {
  Span { start: episode.onset.earliest, end: episode.span().end }
}

fn periods_match(a: Duration, b: Duration, tolerance: Tolerance) -> Bool {
  max(a, b) * 100 <= min(a, b) * (100 + tolerance)
}

// A rhythm may change as it goes on. A zone that joins late or drops out early then has another
// mean period than the rest, though it kept time with them for as long as it swung.
fn rhythms_match(a: Episode, b: Episode, tolerance: Tolerance) -> Bool {
  periods_match(a.period, b.period, tolerance)
    or periods_match(a.period_alongside(b), b.period_alongside(a), tolerance)
}

spec fn have_one_supply(a: Episode, b: Episode, greenhouse: Greenhouse) -> Bool {
  greenhouse.zones.get(a.zone) is some(one)
    and greenhouse.zones.get(b.zone) is some(other)
    and any supply in one.supplies { other.supplies.has(supply) }
}

pub fn are_linked(a: Episode, b: Episode, greenhouse: Greenhouse, tolerance: Tolerance) -> Bool {
  claim if result {
    have_one_supply(a, b, greenhouse) and have_one_supply(b, a, greenhouse)
  }

  a.zone != b.zone
    and extent(a).overlaps(extent(b))
    and rhythms_match(a, b, tolerance)
    and greenhouse.share_a_supply(a.zone, b.zone)
}

// Returns the indexes that each episode is linked to. The episodes are in order of their starts.
fn neighbors(found: [Episode], greenhouse: Greenhouse, tolerance: Tolerance) -> List<List<Int>> {
  claim result.size == found.size
  claim every i, linked in result {
    every j in linked {
      0 <= j < found.size and have_one_supply(found[i], found[j], greenhouse)
    }
  }

  var links = List.filled(found.size, List<Int>())
  for i, episode in found {
    for j in i + 1..found.size {
      if extent(found[j]).start > extent(episode).end { break }
      if are_linked(episode, found[j], greenhouse, tolerance) {
        links[i].push(j)
        links[j].push(i)
      }
    }
  }

  links
}

// Says that each episode shares a supply with one before it, so that pipes connect them all.
spec fn is_connected(group: [Episode], greenhouse: Greenhouse) -> Bool {
  every k in 1..group.size {
    any m in 0..k { have_one_supply(group[m], group[k], greenhouse) }
  }
}

spec fn stand_for(indexes: [Int], members: [Episode], found: [Episode]) -> Bool {
  indexes.size == members.size
    and not members.is_empty()
    and every k, index in indexes { 0 <= index < found.size and members[k] == found[index] }
}

// Returns the groups in order of their starts. An episode with no links is a group of its own.
pub fn group(
  unsorted: [Episode],
  greenhouse: Greenhouse,
  tolerance: Tolerance,
) -> List<List<Episode>> {
  claim every members in result { not members.is_empty() and is_connected(members, greenhouse) }

  // No episode is lost, repeated or made up.
  claim is_permutation(result.flat_map(members => members), unsorted)

  found = unsorted.sorted_by(episode => (extent(episode).start, episode.zone))
  links = neighbors(found, greenhouse, tolerance)
  var groups = List<List<Episode>>(), is_placed = List.filled(found.size, false)
  proof all_marked(found, is_placed)
  for first in 0..found.size {
    invariant is_placed.size == found.size and every i in 0..first { is_placed[i] }
    invariant are_placed(groups.flat_map(members => members), found, is_placed)

    if is_placed[first] { continue }
    spec done = groups.flat_map(members => members)
    proof place(done, found, is_placed, first)
    is_placed[first] = true
    var indexes: List<Int> = [first], members: List<Episode> = [found[first]], visited = 0
    while visited < indexes.size {
      invariant stand_for(indexes, members, found) and is_connected(members, greenhouse)
      invariant is_placed.size == found.size and every i in 0..=first { is_placed[i] }
      invariant are_placed(done + members, found, is_placed)

      for neighbor in links[indexes[visited]] {
        invariant is_placed.size == found.size and every i in 0..=first { is_placed[i] }
        invariant are_placed(done + members, found, is_placed)

        if is_placed[neighbor] { continue }
        proof place(done + members, found, is_placed, neighbor)
        is_placed[neighbor] = true
        indexes.push(neighbor)
        members.push(found[neighbor])
      }

      visited += 1
    }

    groups.push(members)
  }

  proof all_marked(found, is_placed)
  groups
}
