// Shows that the downloads that are kept hold each chain together. Only claims use this.
import ./chains { Chain, cuts_no_overlap }
import ./download { Download, MinOverlap, more_is_still_long }
import ./handover { are_handed_over, hands_over, takes_over }
import ./overlaps {
  Overlap, Stretch, are_complete, are_confirmed, share_long_stretch, sharing_is_mutual,
}
import ./verdicts { Piece, Verdict, are_justified, covers, is_joined, is_kept_copy, reach }

// The chain's kept downloads can't be divided into groups without parting two that share a long
// stretch. So a survey of the kept downloads alone would find them in one chain.
pub spec fn survives(
  chain: Chain,
  downloads: [Download],
  verdicts: [Verdict],
  min_overlap: Int,
) -> Bool {
  every groups: List<Int> {
    if parts_no_kept_pair(groups, downloads, verdicts, min_overlap) {
      every one in chain.members {
        every other in chain.members {
          if is_kept(verdicts, one.id) and is_kept(verdicts, other.id) {
            groups.get(one.id) == groups.get(other.id)
          }
        }
      }
    }
  }
}

// `groups` has a number for each download.
spec fn parts_no_kept_pair(
  groups: [Int],
  downloads: [Download],
  verdicts: [Verdict],
  min_overlap: Int,
) -> Bool {
  groups.size == downloads.size and every a, here in downloads {
    every b, there in downloads {
      if is_kept(verdicts, a)
          and is_kept(verdicts, b)
          and share_long_stretch(here, there, min_overlap) {
        groups[a] == groups[b]
      }
    }
  }
}

spec fn is_kept(verdicts: [Verdict], id: Int) -> Bool { verdicts.get(id) is some(:keep) }

// Put each redundant download in the group of its first holder. Then no overlap is cut, so the
// whole chain is in one group.
pub proof fn chain_survives(
  chain: Chain,
  downloads: [Download],
  overlaps: [List<Overlap>],
  verdicts: [Verdict],
  min_overlap: MinOverlap,
) {
  require are_confirmed(overlaps, downloads, min_overlap)
  require are_justified(downloads, verdicts, min_overlap), chain.is_connected(overlaps)
  require are_complete(overlaps, downloads, min_overlap),
    are_handed_over(downloads, overlaps, verdicts, min_overlap)
  claim survives(chain, downloads, verdicts, min_overlap)

  prove every groups: List<Int> {
    if parts_no_kept_pair(groups, downloads, verdicts, min_overlap) {
      every one in chain.members {
        every other in chain.members {
          if is_kept(verdicts, one.id) and is_kept(verdicts, other.id) {
            groups.get(one.id) == groups.get(other.id)
          }
        }
      }
    }
  } by {
    no_overlap_is_cut(groups, downloads, overlaps, verdicts, min_overlap)
  }
}

spec fn stand_in(verdicts: [Verdict], id: Int) -> Int {
  if verdicts.get(id) is some(:redundant([first, ..])) { first.holder } else { id }
}

spec fn with_redundant(groups: [Int], verdicts: [Verdict]) -> List<Int> {
  opaque

  claim result.size == groups.size
  claim every id, group in result { group == (groups.get(stand_in(verdicts, id)) else 0) }

  range_list(0, groups.size).map(id => groups.get(stand_in(verdicts, id)) else 0)
}

proof fn no_overlap_is_cut(
  groups: [Int],
  downloads: [Download],
  overlaps: [List<Overlap>],
  verdicts: [Verdict],
  min_overlap: MinOverlap,
) {
  require are_confirmed(overlaps, downloads, min_overlap)
  require are_justified(downloads, verdicts, min_overlap),
    parts_no_kept_pair(groups, downloads, verdicts, min_overlap)
  require are_complete(overlaps, downloads, min_overlap),
    are_handed_over(downloads, overlaps, verdicts, min_overlap)
  claim cuts_no_overlap(with_redundant(groups, verdicts), overlaps)

  prove every id, own in overlaps {
    every overlap in own {
      groups.get(stand_in(verdicts, id)) == groups.get(stand_in(verdicts, overlap.other))
    }
  } by {
    other = overlap.other
    if other != id {
      prove overlap.stretches[0].is_confirmed(downloads[id], downloads[other], min_overlap)
      prove overlap.stretches[0].is_long_match(downloads[id], downloads[other], min_overlap)
      a = kept_sharer(groups, downloads, overlaps, verdicts, id, other, min_overlap)
      sharing_is_mutual(downloads[a], downloads[other], min_overlap)
      b = kept_sharer(groups, downloads, overlaps, verdicts, other, a, min_overlap)
      prove groups[b] == groups[a]
    }
  }
}

// A kept download in this one's group that shares a long stretch with `other`, as this one does.
spec fn kept_sharer(
  groups: [Int],
  downloads: [Download],
  overlaps: [List<Overlap>],
  verdicts: [Verdict],
  id: Int,
  other: Int,
  min_overlap: MinOverlap,
) -> Int {
  require are_justified(downloads, verdicts, min_overlap),
    are_confirmed(overlaps, downloads, min_overlap)
  require are_complete(overlaps, downloads, min_overlap),
    are_handed_over(downloads, overlaps, verdicts, min_overlap)
  require parts_no_kept_pair(groups, downloads, verdicts, min_overlap)
  require 0 <= id < downloads.size, 0 <= other < downloads.size
  require id != other or is_kept(verdicts, id),
    share_long_stretch(downloads[id], downloads[other], min_overlap)
  claim is_kept(verdicts, result) and groups.get(result) == groups.get(stand_in(verdicts, id))
  claim share_long_stretch(downloads[result], downloads[other], min_overlap)

  :redundant(cover) = verdicts[id] else return id
  prove every overlap in overlaps[id] {
    any piece in cover {
      share_long_stretch(downloads[piece.holder], downloads[overlap.other], min_overlap)
    }
  } by {
    some_holder_shares(
      downloads,
      verdicts,
      id,
      cover,
      0,
      overlap.other,
      overlap.stretches[0],
      min_overlap,
    )
  }

  index = cover.find_where(
    piece => share_long_stretch(downloads[piece.holder], downloads[other], min_overlap)
  ) else 0
  holders_are_in_one_group(groups, downloads, overlaps[id], verdicts, id, cover, index, min_overlap)
  cover[index].holder
}

proof fn holders_are_in_one_group(
  groups: [Int],
  downloads: [Download],
  own: [Overlap],
  verdicts: [Verdict],
  id: Int,
  cover: [Piece],
  index: Int,
  min_overlap: MinOverlap,
) {
  require parts_no_kept_pair(groups, downloads, verdicts, min_overlap)
  require 0 <= id < downloads.size,
    covers(downloads, verdicts, downloads[id], cover, min_overlap),
    0 <= index < cover.size
  require hands_over(downloads, id, own, cover, min_overlap)
  decreases index
  claim groups.get(cover[index].holder) == groups.get(cover[0].holder)

  if index > 0 {
    holders_are_in_one_group(groups, downloads, own, verdicts, id, cover, index - 1, min_overlap)
    piece = cover[index]
    holder_shares(
      downloads,
      verdicts,
      id,
      cover[index - 1],
      piece.holder,
      piece.stretch,
      piece.stretch.here,
      reach(cover, index),
      min_overlap,
    )
  }
}

// A stretch that runs past the end of a piece has in it all that the next piece shares with that
// one.
proof fn some_holder_shares(
  downloads: [Download],
  verdicts: [Verdict],
  id: Int,
  cover: [Piece],
  index: Int,
  other: Int,
  stretch: Stretch,
  min_overlap: MinOverlap,
) {
  require 0 <= id < downloads.size, 0 <= other < downloads.size
  require covers(downloads, verdicts, downloads[id], cover, min_overlap)
  require every piece in cover {
    takes_over(downloads, id, piece, other, stretch, min_overlap)
  }

  require stretch.is_long_match(downloads[id], downloads[other], min_overlap)
  require 0 <= index < cover.size, cover[index].stretch.here <= stretch.here
  decreases cover.size - index
  claim any piece in cover {
    share_long_stretch(downloads[piece.holder], downloads[other], min_overlap)
  }

  (end, reached) = (stretch.here + stretch.size, reach(cover, index + 1))
  if end <= reached {
    holder_shares(
      downloads,
      verdicts,
      id,
      cover[index],
      other,
      stretch,
      stretch.here,
      end,
      min_overlap,
    )
  } else if cover[index + 1].stretch.here <= stretch.here {
    some_holder_shares(downloads, verdicts, id, cover, index + 1, other, stretch, min_overlap)
  } else {
    holder_shares(
      downloads,
      verdicts,
      id,
      cover[index],
      other,
      stretch,
      cover[index + 1].stretch.here,
      reached,
      min_overlap,
    )
  }
}

// The readings from `start` up to `end` are long, and are in both the piece and the stretch. So all
// that's in both is long too.
proof fn holder_shares(
  downloads: [Download],
  verdicts: [Verdict],
  id: Int,
  piece: Piece,
  other: Int,
  stretch: Stretch,
  start: Int,
  end: Int,
  min_overlap: MinOverlap,
) {
  require takes_over(downloads, id, piece, other, stretch, min_overlap)
  require is_kept_copy(downloads, verdicts, downloads[id], piece)
  require downloads[id].matches(stretch.here, downloads[other], stretch.there, stretch.size)
  require downloads[id].is_long(start, end, min_overlap)
  require piece.stretch.here <= start and end <= piece.stretch.here + piece.stretch.size
  require stretch.here <= start and end <= stretch.here + stretch.size
  claim share_long_stretch(downloads[piece.holder], downloads[other], min_overlap)

  wide_start = max(piece.stretch.here, stretch.here)
  wide_end = min(piece.stretch.here + piece.stretch.size, stretch.here + stretch.size)
  more_is_still_long(downloads[id], start, end, wide_start, wide_end, min_overlap)
  shared = Stretch {
    here: wide_start - piece.stretch.here + piece.stretch.there,
    there: wide_start - stretch.here + stretch.there,
    size: wide_end - wide_start,
  }

  prove downloads[piece.holder].readings[shared.here..shared.here + shared.size]
    == downloads[id].readings[wide_start..wide_end]
  prove downloads[other].readings[shared.there..shared.there + shared.size]
    == downloads[id].readings[wide_start..wide_end]
  prove shared.is_long_match(downloads[piece.holder], downloads[other], min_overlap)
}
