// What stays true while a chain is followed. `found` has the downloads that it has reached so far.
part of chains

spec fn is_marked(is_placed: [Bool], id: Int) -> Bool { is_placed.get(id) is some(true) }

// Every download that overlaps a placed one is placed too.
spec fn is_closed(is_placed: [Bool], overlaps: [List<Overlap>]) -> Bool {
  every id, own in overlaps {
    every overlap in own {
      is_marked(is_placed, id) == is_marked(is_placed, overlap.other)
    }
  }
}

spec fn are_newly_placed(found: [Int], before: [Bool], is_placed: [Bool]) -> Bool {
  is_placed.size == before.size and found.all(id => not is_marked(before, id)) and every id: Size {
    is_marked(is_placed, id) == (is_marked(before, id) or found.has(id))
  }
}

// None of them can be parted from `first` without cutting an overlap.
spec fn are_tied_to(first: Int, found: [Int], overlaps: [List<Overlap>]) -> Bool {
  found.has(first) and every groups: List<Int> {
    if cuts_no_overlap(groups, overlaps) {
      every id in found { groups.get(id) == groups.get(first) }
    }
  }
}

spec fn are_visited_or_waiting(found: [Int], members: [Member], waiting: [(Size, Int)]) -> Bool {
  waiting.all(item => found.has(item.0)) and every id in found {
    any member in members { member.id == id } or any item in waiting { item.0 == id }
  }
}

spec fn lead_only_to(found: [Int], members: [Member], overlaps: [List<Overlap>]) -> Bool {
  every member in members {
    found.has(member.id)
      and member.id < overlaps.size
      and every overlap in overlaps[member.id] { found.has(overlap.other) }
  }
}
