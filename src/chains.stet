// Links overlapping downloads into chains, and puts each chain in order.
part proofs/chains

import ./download { Download }
import ./overlaps { Overlap, are_mutual }

// `id` is the download's index. `start` and `end` count readings from a point in the chain, and are
// only for ordering, since copies that disagree may differ in length.
pub data Member { id: Size, start: Int, end: Int }

// The members are in the order that they start, and of two that start together, the longer is
// first.
pub data Chain { members: List<Member> }

pub spec fn Chain.has(self, id: Int) -> Bool {
  any member in @members { member.id == id }
}

// No overlap leads out of the chain.
pub spec fn Chain.is_whole(self, overlaps: [List<Overlap>]) -> Bool {
  every member in @members {
    member.id < overlaps.size and every overlap in overlaps[member.id] { @has(overlap.other) }
  }
}

// Whether `groups`, which has a number for each download, parts no two that overlap.
pub spec fn cuts_no_overlap(groups: [Int], overlaps: [List<Overlap>]) -> Bool {
  every id, own in overlaps {
    every overlap in own { groups.get(id) == groups.get(overlap.other) }
  }
}

// Only overlaps hold the chain together, so it can't be divided without cutting one.
pub spec fn Chain.is_connected(self, overlaps: [List<Overlap>]) -> Bool {
  every groups: List<Int> {
    if cuts_no_overlap(groups, overlaps) {
      every one in @members {
        every other in @members { groups.get(one.id) == groups.get(other.id) }
      }
    }
  }
}

// No download is in two chains.
pub spec fn are_apart(chains: [Chain]) -> Bool {
  every later, chain in chains {
    every member in chain.members {
      every earlier in 0..later { not chains[earlier].has(member.id) }
    }
  }
}

// Returns the chains that hold the downloads in `ids`. Copies that disagree in places are still
// from one gauge, so any overlap is a link.
pub fn find_chains(ids: [Size], downloads: [Download], overlaps: [List<Overlap>]) -> List<Chain> {
  proved require are_mutual(overlaps)
  claim every id in ids {
    any chain in result { chain.has(id) }
  }

  claim every chain in result { chain.is_whole(overlaps) and chain.is_connected(overlaps) }
  claim are_apart(result)

  var chains = List<Chain>(), is_placed = List.filled(downloads.size, false)
  for id in ids {
    invariant every each: Size {
      is_marked(is_placed, each) == any chain in chains { chain.has(each) }
    }

    if not is_placed[id] {
      chains.push(place_chain(id, downloads, overlaps, edit is_placed))
    }
  }

  chains
}

// Follows the overlaps from a download that isn't in a chain yet, and returns its chain.
fn place_chain(
  id: Size,
  downloads: [Download],
  overlaps: [List<Overlap>],
  edit is_placed: List<Bool>,
) -> Chain {
  proved require are_mutual(overlaps)
    and is_closed(is_placed, overlaps)
    and not is_marked(is_placed, id)
  claim is_placed.size == old is_placed.size and is_closed(is_placed, overlaps)
  claim every each: Size {
    is_marked(is_placed, each) == (is_marked(old is_placed, each) or result.has(each))
  }

  claim every member in result.members { not is_marked(old is_placed, member.id) }
  claim result.has(id) and result.is_whole(overlaps)
  claim result.is_connected(overlaps)

  is_placed[id] = true
  var members = List<Member>(), waiting: List<(Size, Int)> = [(id, 0)]
  spec before = old is_placed
  spec var found: List<Int> = [id]
  while waiting.pop() is some((next, start)) {
    invariant are_newly_placed(found, before, is_placed) and are_tied_to(id, found, overlaps)
    invariant are_visited_or_waiting(found, members, waiting)
    invariant lead_only_to(found, members, overlaps)

    members.push(Member { id: next, start, end: start + downloads[next].readings.size })
    for done, overlap in overlaps[next] {
      invariant are_newly_placed(found, before, is_placed) and are_tied_to(id, found, overlaps)
      invariant are_visited_or_waiting(found, members, waiting) and found.has(next)
      invariant lead_only_to(found, members[..members.size - 1], overlaps)
      invariant every link in overlaps[next][..done] { found.has(link.other) }

      if is_placed[overlap.other] { continue }

      is_placed[overlap.other] = true
      spec found = found + [overlap.other]
      stretch = overlap.stretches[0]
      waiting.push((overlap.other, start + stretch.here - stretch.there))
    }
  }

  members.sort_by(member => (member.start, -member.end, member.id))
  Chain { members }
}
