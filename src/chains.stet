// Links overlapping downloads into chains, and puts each chain in order.
import ./download { Download }
import ./overlaps { Overlap }

// `id` is the download's index. `start` and `end` count readings from a point in the chain, and are
// only for ordering, since copies that disagree may differ in length.
pub data Member { id: Size, start: Int, end: Int }

// The members are in the order that they start, and of two that start together, the longer is
// first.
pub data Chain { members: List<Member> }

// Returns the chains that hold the downloads in `ids`. Copies that disagree in places are still
// from one gauge, so any overlap is a link.
pub fn find_chains(ids: [Size], downloads: [Download], overlaps: [List<Overlap>]) -> List<Chain> {
  var chains = List<Chain>(), is_placed = List.filled(downloads.size, false)
  for id in ids {
    if is_placed[id] { continue }

    is_placed[id] = true
    var members = List<Member>(), waiting: List<(Size, Int)> = [(id, 0)]
    while waiting.pop() is some((next, start)) {
      members.push(Member { id: next, start, end: start + downloads[next].readings.size })
      for overlap in overlaps[next] {
        if is_placed[overlap.other] { continue }

        is_placed[overlap.other] = true
        stretch = overlap.stretches[0]
        waiting.push((overlap.other, start + stretch.here - stretch.there))
      }
    }

    members.sort_by(member => (member.start, -member.end, member.id))
    chains.push(Chain { members })
  }

  chains
}
