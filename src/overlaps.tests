import random
import ./layouts { Layout }
import ./values { Separator }
import ./samples {
  Level, Reading, Row, Sample, Sensor, Stamps, around, draw_levels, draw_rows, draw_sensed_archive,
  file_of, parsed, parsed_samples, rising, run_count, sample_of, sensed, share_enough, stamped,
}

// Each stretch that the two files share, as where it starts in each and its size.
fn shared_by(here: Str, there: Str, min_overlap: MinOverlap = 32) -> List<(Int, Int, Int)> {
  files: List<Text> = [here, there]
  find_overlaps(parsed(files), min_overlap)[0]
    .flat_map(overlap => overlap.stretches)
    .map(stretch => (Int(stretch.here), Int(stretch.there), Int(stretch.size)))
}

test "one download continues or contains another" {
  expect shared_by(rising(0, 100), rising(60, 150)) == [(60, 0, 40)]
  expect shared_by(rising(60, 150), rising(0, 100)) == [(0, 60, 40)]
  expect shared_by(rising(0, 100), rising(10, 50)) == [(10, 0, 40)]
}

test "an overlap has to be long enough" {
  expect shared_by(rising(0, 100), rising(68, 150)) == [(68, 0, 32)]
  expect shared_by(rising(0, 100), rising(69, 150)).is_empty()
}

test "one different byte ends a stretch" {
  altered = rising(0, 100).replace("\n50\n", "\n50 \n")
  expect shared_by(rising(0, 100), altered) == [(0, 0, 50), (51, 51, 49)]
}

test "readings that one copy lacks or has twice lie between two stretches" {
  expect shared_by(rising(0, 100), rising(0, 40) + rising(45, 100)) == [(0, 0, 40), (45, 40, 55)]
  expect shared_by(rising(0, 100), rising(0, 45) + rising(40, 100)) == [(0, 0, 45), (45, 50, 55)]
}

test "two dry gauges aren't joined, even if their clocks agree" {
  var dry = ""
  for minute in 0..600 { dry.add("2026-08-01 {minute / 60}:{minute % 60},0.00\n") }

  expect shared_by(rising(0, 50) + dry, dry + rising(100, 150), each(2, 32)).is_empty()
  expect shared_by(dry, dry, 2).is_empty()
}

test "two dry gauges aren't joined if the time comes last, and is written as in France" {
  var dry = ""
  for minute in 0..600 {
    dry.add("0,00;01/08/2026;{minute / 60}h{(minute % 60).zero_pad(2)}\n")
  }

  expect shared_by(dry, dry).is_empty()
}

// What a logger may write beside the level.
type Column = date | time | record_number | station_number | voltage | flag | empty

fn cell(column: Column, n: Int) -> Text {
  match column {
    :date => "2026-01-{10 + n}"
    :time => "{n}:15"
    :record_number => "{n + 1}"
    :station_number => "40123"
    :voltage => "12.{n % 3}"
    :flag => if n % 2 == 0 { "ok" } else { "checked" }
    :empty => ""
  }
}

test "two dry gauges aren't joined, whatever other columns each line has" (
  lines: [(List<Column>, List<Column>); 4],
) {
  (level, separator) = (each("0.00", "-1", "NaN"), each("\t", ";", ",", " "))
  var dry = ""
  for n, (before, after) in lines {
    cells = before.map(column => cell(column, n)) + [level] + after.map(column => cell(column, n))
    dry.add("{cells.join(separator)}\n")
  }

  expect shared_by(dry, dry, 2).is_empty()
}

// The ways in which a line can have no value.
type Lack = blank | spaces | no_field | date_alone | date_and_time

// A gauge's lines, each with its level or without one.
fn lacking(lines: [(Level, Lack?)], separator: Str) -> List<Reading> {
  List.filled_by(lines.size, n => {
    (level, lack) = lines[n]
    line = match lack else return Reading { line: "{n}:15{separator}{level}", level } {
      :blank => "{n}:15{separator}"
      :spaces => "{n}:15{separator}  "
      :no_field => "{n}:15"
      :date_alone => "2026-01-31"
      :date_and_time => "2026-01-31T{n}:15"
    }

    Reading { line, level: none }
  })
}

test "only neighboring lines that both have a value help to join two downloads" (
  lines: List<(Level, Lack?)>,
  separator: Separator,
  min_overlap: SmallMinimum,
) {
  readings = lacking(lines, "{Char(separator.byte)}")
  contents = file_of(readings)
  format = Format { separator: each(none, some(separator)), value_field: each(none, some(2)) }
  downloads = List.filled_by(2, _ => Download.parse("file", contents, Layout { format }))
  expect downloads[0].unknown_count == lines.count(line => line.1 is not none)
  expect find_overlaps(downloads, min_overlap)[0].is_empty() == (run_count(readings) < min_overlap)
}

// Checks what's found for two downloads against the slow model.
fn expect_shared_as_in_model(files: [Sample], min_overlap: MinOverlap) {
  stretches =
    find_overlaps(parsed_samples(files), min_overlap)[0].flat_map(overlap => overlap.stretches)
  expect stretches.is_empty() == not share_enough(files[0].readings, files[1].readings, min_overlap)

  var done_here = 0, done_there = 0
  for stretch in stretches {
    here = files[0].readings[stretch.here..stretch.end_here()]
    there = files[1].readings[stretch.there..stretch.end_there()]
    expect stretch.here >= done_here and stretch.there >= done_there
    expect file_of(here) == file_of(there)
    expect run_count(here) >= min_overlap and run_count(there) >= min_overlap
    (done_here, done_there) = (stretch.end_here(), stretch.end_there())
  }
}

type SmallMinimum = Int where 2 <= it <= 7

test "two downloads overlap exactly when they share enough" (
  parts: [List<Level>; 5],
  min_overlap: SmallMinimum,
) {
  stamps = each(Stamps.all)
  here = around(parts[0], parts[1], parts[2], stamps)
  there = around(parts[3], parts[1], parts[4], stamps)
  expect_shared_as_in_model([sample_of(here), sample_of(there)], min_overlap)
}

// Above 32, seeds no longer grow with the minimum.
test "at the default minimum and above, downloads overlap exactly when they share enough" (
  seed: u64,
) {
  var rng = random.new(seed)
  (stamps, min_overlap) = (each(Stamps.all), each(32, 40))
  shared = draw_levels(edit rng, min_overlap + rng.between(-3, 1))
  sides = List.filled_by(4, _ => draw_levels(edit rng, max(rng.between(-5, 15), 0)))
  here = around(sides[0], shared, sides[1], stamps)
  there = around(sides[2], shared, sides[3], stamps)
  expect_shared_as_in_model([sample_of(here), sample_of(there)], min_overlap)
}

test "a repeated stretch doesn't hide that one download continues another" {
  cycle = rising(0, 40)
  earlier = cycle + rising(100, 110) + cycle + rising(200, 210)
  later = cycle + rising(200, 250)
  expect shared_by(earlier, later) == [(50, 0, 50)]
  expect shared_by(later, earlier) == [(0, 50, 50)]
}

// The two downloads share the middle one of three parts of a series.
fn expect_clean(parts: [List<Level>], is_contained: Bool, stamps: Stamps, min_overlap: MinOverlap) {
  (here, there) = if is_contained {
    (around([], parts[1], [], stamps), around(parts[0], parts[1], parts[2], stamps))
  } else {
    (around(parts[0], parts[1], [], stamps), around([], parts[1], parts[2], stamps))
  }

  shared = shared_by(file_of(here), file_of(there), min_overlap)
  expect shared.size == 1
  (i, j, size) = shared[0]
  expect size >= parts[1].size
  expect (i == 0 or j == 0) and (i + size == here.size or j + size == there.size)
}

test "two downloads of one series overlap cleanly, however it repeats" (
  parts: [List<Level>; 3],
  is_contained: Bool,
  min_overlap: SmallMinimum,
) {
  stamps = each(Stamps.all)
  if run_count(stamped(parts[1], stamps)) < min_overlap { return }

  expect_clean(parts, is_contained, stamps, min_overlap)
}

test "two downloads of one series overlap cleanly at the default minimum" (
  seed: u64,
  is_contained: Bool,
) {
  var rng = random.new(seed)
  parts = [rng.below(40), 32 + rng.below(3), rng.below(40)].map(runs => draw_levels(edit rng, runs))
  stamps = each(Stamps.all)

  // Readings with no known value hide some of the changes that were drawn.
  expect_clean(parts, is_contained, stamps, min(run_count(stamped(parts[1], stamps)), 32))
}

// Two downloads with the middle one of five parts in common.
fn sensed_around(parts: [List<Row>], sensors: [Sensor], has_times: Bool) -> List<Sample> {
  List.filled_by(2, id => {
    (before, after) = (parts[3 * id], parts[3 * id + 1])
    sensed(
      before + parts[2] + after,
      sensors[id],
      if has_times { 1000 - before.size } else { none },
    )
  })
}

test "downloads with different values overlap exactly when a stretch is long for both" (
  parts: [List<Row>; 5],
  sensors: [Sensor; 2],
  min_overlap: SmallMinimum,
) {
  expect_shared_as_in_model(sensed_around(parts, sensors, each(false, true)), min_overlap)
}

test "an overlap has to be long for both sensors, though one is still while the other varies" (
  seed: u64,
) {
  var rng = random.new(seed)
  min_overlap = each(3, 8, 32)
  parts =
    [1, 1, 6, 1, 1].map(most => draw_rows(edit rng, rng.below(most * min_overlap), min_overlap))
  expect_shared_as_in_model(sensed_around(parts, [0, 1], each(false, true)), min_overlap)
}

test "downloads overlap if a stretch is long for both, though their sensors never vary at once" {
  var rows = List<Row>()
  for n in 0..40 { rows.push([Level.all[n % 3], :low, :low]) }
  for n in 0..40 { rows.push([:low, Level.all[n % 3], :low]) }

  downloads = parsed_samples([sensed(rows, 0, 0), sensed(rows, 2, 0), sensed(rows, 1, 0)])
  expect find_overlaps(downloads, 32).map(own => own.map(overlap => Int(overlap.other)))
    == [[2], [], [0]]
}

test "each overlap of an archive with several formats is listed once, in order" (seed: u64) {
  min_overlap = each(4, 32)
  files = draw_sensed_archive(seed, each(false, true), min_overlap)
  ids = List.filled_by(files.size, id => id)
  for id, own in find_overlaps(parsed_samples(files), min_overlap) {
    expect own.map(overlap => Int(overlap.other)) == ids.filter(
      other => other != id and share_enough(files[id].readings, files[other].readings, min_overlap)
    )
  }
}

// A slow model of which stretches two downloads are found to share. It tries every start, and then
// every two seeds.
fn model_stretches(here: Download, there: Download, min_overlap: MinOverlap) -> List<Stretch> {
  starts = List.filled_by(here.readings.size, at => (at, 0))
    + List.filled_by(there.readings.size, at => (0, at))
  clean = starts
    .filter_map(((i, j)) => model_stretch(here, i, there, j, min_overlap))
    .filter(stretch => stretch.is_clean(here, there))
  if clean.max_by(stretch => stretch.size) is some(longest) { return [longest] }

  var ours = Seeds.of(here, min_overlap).in_order, theirs = Seeds.of(there, min_overlap).in_order
  twins = ours.sum(seed => theirs.count(twin => twin.hash == seed.hash))
  if here.format != there.format or twins > here.readings.size + there.readings.size {
    ours = Seeds.full(here, there.format, min_overlap).in_order
    theirs = Seeds.full(there, here.format, min_overlap).in_order
  }

  var stretches = List<Stretch>(), done_here = 0, done_there = 0
  for seed in ours {
    for twin in theirs {
      if twin.hash != seed.hash or seed.at <= done_here or twin.at < done_there { continue }

      var i = seed.at, j = twin.at
      while i > done_here and j > done_there and here.readings[i - 1] == there.readings[j - 1] {
        (i, j) = (i - 1, j - 1)
      }

      stretch = model_stretch(here, i, there, j, min_overlap) else continue
      stretches.push(stretch)
      (done_here, done_there) = (stretch.end_here(), stretch.end_there())
    }
  }

  stretches
}

// All that agrees from these two readings on, if that's long.
fn model_stretch(here: Download, i: Size, there: Download, j: Size, least: MinOverlap) -> Stretch? {
  size = here.readings[i..].common_prefix(there.readings[j..]).size
  is_long = here.can_join_by(i, i + size, least) and there.can_join_by(j, j + size, least)
  if is_long { Stretch { here: i, there: j, size } } else { none }
}

test "a record shares with each of its many short downloads what the model finds" (
  seed: u64,
  has_times: Bool,
  sensors: [Sensor; 2],
) {
  var rng = random.new(seed)
  min_overlap = each(3, 8)
  series = draw_rows(edit rng, 100 * min_overlap, min_overlap)

  // Some downloads begin before the record or end after it, and it has corrections.
  var files = List.filled_by(24, _ => {
    start = rng.between(-50, series.size + 50).clamp(0, series.size - 4 * min_overlap)
    rows = series[start..start + rng.between(2 * min_overlap, 4 * min_overlap)]
    sensed(rows, sensors[Int(rng.chance(0.7))], if has_times { start } else { none })
  })

  var rows = series[min_overlap..series.size - min_overlap].list()
  for _ in 0..rng.below(40) { rows[rng.below(rows.size)] = [:mid; 3] }
  record = rng.between(0, files.size)
  files.insert(record, sensed(rows, sensors[0], if has_times { min_overlap } else { none }))

  downloads = parsed_samples(files)
  overlaps = find_overlaps(downloads, min_overlap)
  for id in 0..files.size {
    if id == record { continue }

    (a, b) = (min(id, record), max(id, record))
    expect overlaps[a].filter(overlap => overlap.other == b).flat_map(overlap => overlap.stretches)
      == model_stretches(downloads[a], downloads[b], min_overlap)
  }
}
