// Finds the readings at which a chain begins and ends, in downloads that are kept.
import ./chains { Chain }
import ./dates { has_date }
import ./download { Download, Place }
import ./overlaps { Overlap }
import ./verdicts { Verdict }

// One end of the chain with this index. `reading` is the one at `place`.
pub data End { chain: Size, place: Place, reading: [u8] }

pub data Ends { first: End, last: End }

// A download's first or last line may have been cut. Then no other download has that line, and it
// may have lost its date. So both choosing a download and choosing its reading look past this many.
const most_cut_lines = 1

// `index` is the chain's. The other lists have an item for each download.
pub fn find_ends(
  index: Size,
  chain: Chain,
  downloads: [Download],
  overlaps: [List<Overlap>],
  verdicts: [Verdict],
) -> Ends {
  from downloads

  // A download that lacks some readings shifts the `start` and `end` of those beyond it, so the
  // overlaps come first.
  kept = chain.members.filter(member => verdicts[member.id] is :keep)
  earliest = kept.min_by(member => (is_preceded(overlaps[member.id], verdicts), member.start))
    else panic("a chain keeps at least one download")
  latest = kept.max_by(member => {
    (not is_outlasted(member.id, downloads, overlaps[member.id], verdicts), member.end)
  }) else panic("a chain keeps at least one download")

  first = Place { id: earliest.id, at: opening_index(downloads[earliest.id].readings) }
  last = Place { id: latest.id, at: closing_index(downloads[latest.id].readings) }
  Ends {
    first: End { chain: index, place: first, reading: downloads[first.id].readings[first.at] },
    last: End { chain: index, place: last, reading: downloads[last.id].readings[last.at] },
  }
}

// Whether a kept download has the first readings of the one with these overlaps, and more before
// them.
fn is_preceded(own: [Overlap], verdicts: [Verdict]) -> Bool {
  own.any(overlap => {
    stretch = overlap.stretches[0]
    verdicts[overlap.other] is :keep
      and stretch.here <= most_cut_lines
      and stretch.here < stretch.there
  })
}

// Whether a kept download has the last readings of the one with index `id`, and more after them.
fn is_outlasted(id: Size, downloads: [Download], own: [Overlap], verdicts: [Verdict]) -> Bool {
  own.any(overlap => {
    stretch = overlap.stretches[overlap.stretches.size - 1]
    left_here = downloads[id].readings.size - stretch.end_here()
    left_there = downloads[overlap.other].readings.size - stretch.end_there()
    verdicts[overlap.other] is :keep and left_here <= most_cut_lines and left_here < left_there
  })
}

// The first reading that has a date, if only cut lines can be before it. Otherwise the very first.
fn opening_index(readings: [[u8]]) -> Size {
  readings.first_items(most_cut_lines + 1).find_where(reading => has_date(reading)) else 0
}

// The last reading that has a date, if only cut lines can be after it. Otherwise the very last.
fn closing_index(readings: [[u8]]) -> Size {
  tail = readings.last_items(most_cut_lines + 1)
  readings.size
    - tail.size
    + (tail.find_last_where(reading => has_date(reading)) else tail.size - 1)
}
