import ./download { Place }

// Takes each chain's first and last readings. Returns the two chains and the kind of each break.
fn breaks_of(readings: [(Str, Str)]) -> List<(Int, Int, BreakKind)> {
  chains = List.filled_by(readings.size, chain => Ends {
    first: End { chain, place: Place { id: chain, at: 0 }, reading: readings[chain].0 },
    last: End { chain, place: Place { id: chain, at: 1 }, reading: readings[chain].1 },
  })

  find_breaks(chains).map(each => (Int(each.before.chain), Int(each.after.chain), each.kind))
}

test "one chain has no break" {
  expect breaks_of([]).is_empty()
  expect breaks_of([("2026-01-01", "2026-02-01")]).is_empty() and breaks_of([("1", "2")]).is_empty()
}

test "chains are put in order of date, and then of time" {
  expect breaks_of([("01.03.2026", "01.04.2026"), ("20.12.2025", "01.02.2026")]) == [(1, 0, :gap)]
  expect breaks_of([
    ("2026-01-01 12:00", "2026-01-01 13:00"),
    ("2026-01-01 08:00", "2026-01-01 09:00"),
  ]) == [(1, 0, :gap)]
}

test "a gap starts where the record ends, and not at a chain that lies inside another" {
  spans = [("2026-01-01", "2026-12-01"), ("2026-03-01", "2026-04-01"), ("2027-02-01", "2027-03-01")]
  expect breaks_of(spans) == [(0, 1, :same_dates), (0, 2, :gap)]
}

test "8:00 comes before 10:00" {
  expect breaks_of([
    ("01.01.2026 8:00", "01.01.2026 9:00"),
    ("01.01.2026 10:00", "01.01.2026 11:00"),
  ]) == [(0, 1, :gap)]
}

test "of two chains that end on one day, a gap starts at the later" {
  spans = [
    ("2026-01-01 00:00", "2026-01-09 23:00"),
    ("2026-01-05 00:00", "2026-01-09 01:00"),
    ("2026-02-01 00:00", "2026-03-01 00:00"),
  ]
  expect breaks_of(spans) == [(0, 1, :same_dates), (0, 2, :gap)]
}

test "chains with no dates come last, and their order isn't guessed" {
  expect breaks_of([("5", "6"), ("2026-01-01", "2026-02-01"), ("1", "2")])
    == [(1, 0, :undated), (0, 2, :undated)]
}

test "beside an undated chain, a gap isn't sure, and other breaks keep their remarks" {
  expect breaks_of([
    ("2026-01-01", "2026-03-01"),
    ("2026-02-01", "2026-04-01"),
    ("2026-05-01", "5"),
    ("2026-07-01", "2026-08-01"),
  ]) == [(0, 1, :same_dates), (1, 3, :unsure_gap), (3, 2, :undated)]
}

type Spelling = padded | unpadded | twelve_hour | compact

// The line that a logger writes, this many half hours into 2026.
fn line_at(half_hours: Int, spelling: Spelling) -> Text {
  day = (1 + half_hours / 48).zero_pad(2)
  (hour, minute) = (half_hours % 48 / 2, (half_hours % 2 * 30).zero_pad(2))
  match spelling {
    :padded => "2026-01-{day}T{hour.zero_pad(2)}:{minute}Z,1"
    :unpadded => "{day}.01.2026;{hour}:{minute};1"
    :twelve_hour =>
      "\"2026/01/{day} {(hour + 11) % 12 + 1}:{minute}:00 {if hour < 12 { "AM" } else { "pm" }}\",1"
    :compact => "2026-01-{day},{hour * 100 + half_hours % 2 * 30},1"
  }
}

type HalfHours = Int where 0 <= it < 100

test "each break runs from the latest reading so far to the next chain to begin" (
  visits: [(HalfHours, HalfHours); 4],
) {
  spelling = each(Spelling.all)
  times = visits.map(((start, size)) => (Int(start), start + size))
  lines = times.map(((start, end)) => (line_at(start, spelling), line_at(end, spelling)))
  found = breaks_of(lines.map(each => (each.0[..], each.1[..])))
  expect found.map(each => times[each.1].0) == times.map(each => each.0).sorted()[1..]

  for index, (before, _, _) in found {
    var latest = 0
    for chain, (_, end) in times {
      if not found[index..].any(each => each.1 == chain) { latest = max(latest, end) }
    }

    expect times[before].1 == latest
  }
}
