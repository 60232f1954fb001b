import random
import ./layouts { Layout }
import ./values { Format }
import ./samples {
  Level, Reading, Row, Sample, Sensor, Stamps, draw_archive, draw_levels, draw_sensed_archive,
  draw_span, file_of, parsed, parsed_samples, rising, run_count, sensed, share_enough, stamped,
}

fn chains_of(files: [Text]) -> List<List<Int>> {
  Survey.of(parsed(files), 32).chains.map(chain => chain.members.map(member => Int(member.id)))
}

test "a chain is in the order of its readings, and not of its names" {
  files = [rising(120, 220), rising(900, 999), rising(0, 100), rising(60, 100), rising(60, 160)]
  expect chains_of(files) == [[2, 4, 3, 0], [1]]
}

test "downloads that only touch are in different chains" {
  expect chains_of([rising(0, 100), rising(100, 200)]) == [[0], [1]]
}

test "copies that disagree in one place are in one chain" {
  expect chains_of([rising(20, 60) + rising(61, 150), rising(0, 100)]) == [[1, 0]]
}

test "a short or empty download is in no chain" {
  files = [rising(0, 100), rising(0, 31), ""]
  expect chains_of(files) == [[0]]
  expect Survey.of(parsed(files), 32).unplaced == [1, 2]
}

// A slow model of the chains that the files in `ids` make. Each is a sorted list, and so is the
// result.
fn model_chains(files: [List<Reading>], ids: [Int], min_overlap: Int) -> List<List<Int>> {
  var chains = List<List<Int>>()
  for id in ids {
    if run_count(files[id]) < min_overlap { continue }

    var merged: List<Int> = [id], others = List<List<Int>>()
    for chain in chains {
      is_joined = chain.any(other => share_enough(files[id], files[other], min_overlap))
      if is_joined { merged.extend(chain) } else { others.push(chain) }
    }

    chains = others + [merged.sorted()]
  }

  chains.sorted()
}

test "an archive's chains are the groups of downloads that long stretches join" (seed: u64) {
  min_overlap = each(4, 32)
  files = draw_archive(seed, each(Stamps.all), min_overlap)
  downloads = parsed(files.map(file_of))
  survey = Survey.of(downloads, min_overlap)

  ids = List.filled_by(files.size, id => id)
  found = survey.chains.map(chain => chain.members.map(member => Int(member.id)).sorted())
  expect found.sorted() == model_chains(files, ids, min_overlap)
  expect survey.unplaced.map(id => Int(id)) == ids.filter(id => run_count(files[id]) < min_overlap)
}

test "no download goes on past either end of its chain, whatever blocks the downloads lack" (
  visits: [(Point, Point, Point); 5],
) {
  // Each download has two blocks, which may be adjacent. Its first and last lines may be cut.
  is_cut = each(false, true)
  blocks = visits.map(((start, gap, size)) => {
    (100 + start, 105 + start, 105 + start + gap, 110 + start + gap + size)
  })

  intact = blocks.map(((a, b, c, d)) => rising(a, b) + rising(c, d))
  var files = List<Text>()
  for id, lines in intact {
    files.push(if is_cut { "cut {id}\n{lines}cut {id}" } else { lines })
  }

  downloads = parsed(files)
  survey = Survey.of(downloads, 3)
  for index, chain in survey.chains {
    ends = find_ends(index, chain, downloads, survey.overlaps, survey.verdicts)
    (first, last) = (ends.first.place, ends.last.place)
    (opening, closing) = (intact[first.id].first_bytes(12), intact[last.id].last_bytes(12))
    for lines in intact {
      if lines.bytes.find_bytes(opening) is some(at) { expect at == 0 }
      if lines.bytes.find_bytes(closing) is some(at) { expect at + closing.size == lines.size }
    }
  }
}

// The number of lines with no date at one end of a download.
type Dateless = Int where 0 <= it <= 2

// The first reading of a month's download is on the 10th, and its last is on the 12th.
fn dated_line(month: Int, day: Int) -> Text { "2026-0{month}-{day},{month}.{day}" }

test "breaks run from month to month, and have a remark if a month can't be placed" (
  seed: u64,
  ends: [(Dateless, Dateless); 4],
) {
  var rng = random.new(seed), months: List<Int> = [1, 2, 3, 4]
  rng.shuffle(edit months)
  cut = each("2026-0", "15,0.7", "2026/1/1,0.7")
  files = months.map(month => {
    (before, after) = ends[month - 1]
    lines = [10, 11, 12].map(day => "{dated_line(month, day)}\n").join("")
    "{cut}\n".repeat(before) + lines + "{cut}\n".repeat(after)
  })

  downloads = parsed(files)
  survey = Survey.of(downloads, 3, station_depth: 0)
  found = survey.breaks()
  expect found.size == 3

  dated = [1, 2, 3, 4].filter(month => ends[month - 1].0 < 2 and ends[month - 1].1 < 2)
  expect found.all(each => (each.kind is :gap) == (dated.size == 4))
  for index in 1..dated.size {
    between = found[index - 1]
    expect survey.reading_at(between.before.place) == dated_line(dated[index - 1], 12).bytes
    expect survey.reading_at(between.after.place) == dated_line(dated[index], 10).bytes
  }
}

fn kept_of(files: [Text], min_overlap: MinOverlap = 32) -> List<Int> {
  var kept = List<Int>()
  for id, verdict in Survey.of(parsed(files), min_overlap).verdicts {
    if verdict is :keep { kept.push(id) }
  }

  kept
}

test "a download inside another is redundant, and so are all but the first of its copies" {
  expect kept_of([rising(10, 50), rising(0, 100), rising(0, 100), rising(0, 100)]) == [1]
}

test "a download that two others hold between them is redundant, unless it's what joins them" {
  expect kept_of([rising(0, 100), rising(30, 130), rising(68, 168)]) == [0, 2]
  expect kept_of([rising(0, 100), rising(30, 130), rising(69, 169)]) == [0, 1, 2]
}

test "one long download is kept in preference to its parts" {
  expect kept_of([rising(0, 70), rising(30, 100), rising(0, 100)]) == [2]
}

test "the same readings in another order aren't redundant" {
  expect kept_of([rising(0, 100), rising(50, 100) + rising(0, 50)]) == [0, 1]
}

test "a good copy is kept beside two that are damaged in different places" {
  good = rising(0, 200)
  expect kept_of([good, good.replace("\n50\n", "\nx\n"), good.replace("\n150\n", "\nx\n")])
    == [0, 1, 2]
}

test "flat, short and empty downloads are kept, even if they have a copy" {
  contents = each("0\n".repeat(99), rising(0, 31), "")
  expect kept_of([contents, contents]) == [0, 1]
}

type Point = Int where 0 <= it <= 20

// A slow model, which tries every set of the spans. Each one has to lie inside a run of chosen
// spans whose overlaps are long.
fn fewest_to_keep(spans: [(Int, Int)], is_long: fn(Int, Int) -> Bool) -> Int {
  var fewest = spans.size
  for choice in 0..1 << spans.size {
    var chosen = List<(Int, Int)>()
    for index, span in spans {
      if ((choice >> index) & 1) == 1 { chosen.push(span) }
    }

    var runs = List<(Int, Int)>()
    for (start, end) in chosen.sorted() {
      if edit runs.last() is some(run) and start < run.1 and is_long(start, run.1) {
        run.1 = max(run.1, end)
      } else {
        runs.push((start, end))
      }
    }

    if spans.all(span => runs.any(run => run.0 <= span.0 and span.1 <= run.1)) {
      fewest = min(fewest, chosen.size)
    }
  }

  fewest
}

test "where all copies agree, no smaller set would do" (visits: [(Point, Point); 7]) {
  spans = visits.map(((start, extra)) => (Int(start), start + 3 + extra / 2))
  files = spans.map(((start, end)) => rising(start, end))
  expect kept_of(files, 3).size == fewest_to_keep(spans, (start, end) => end - start >= 3)
}

test "no smaller set would do at the default minimum, with times and flat stretches" (seed: u64) {
  var rng = random.new(seed)
  series = stamped(draw_levels(edit rng, 4 * 32), :dated)
  spans = List.filled_by(8, _ => draw_span(edit rng, series, 32))
  files = spans.map(((start, end)) => file_of(series[start..end]))

  // The others are always kept.
  placed = spans.filter(((start, end)) => run_count(series[start..end]) >= 32)
  fewest = fewest_to_keep(placed, (start, end) => run_count(series[start..end]) >= 32)
  expect kept_of(files).size == fewest + spans.size - placed.size
}

test "dropping the redundant downloads loses no reading and breaks no chain" (
  series: [Level; 40],
  visits: [(Point, Point, Point?); 6],
) {
  stamps = each(Stamps.all)
  files = visits.map(((start, size, damage)) => {
    var levels = series[start..start + size].list()
    if damage is some(at) and at < levels.size { levels[at] = :low }
    file_of(stamped(levels, stamps, first: start))
  })

  kept = kept_of(files, 3).map(id => files[id])
  expect Survey.of(parsed(kept), 3).chains.size == Survey.of(parsed(files), 3).chains.size

  // Every three readings in a row are still together somewhere.
  for contents in files {
    lines = contents.lines()
    for at in 0..lines.size {
      expect kept.any(each => each.contains(lines[at..].first_items(3).join("\n")))
    }
  }
}

test "what's kept of an archive has the same chains, and every run of readings" (seed: u64) {
  min_overlap = each(4, 32)
  files = draw_archive(seed, each(Stamps.all), min_overlap)
  kept = kept_of(files.map(file_of), min_overlap)

  before = model_chains(files, List.filled_by(files.size, id => id), min_overlap)
  expect model_chains(files, kept, min_overlap)
    == before.map(chain => chain.filter(id => kept.has(id))).sorted()

  contents = kept.map(id => "\n" + file_of(files[id]))
  for readings in files {
    for at in 0..readings.size {
      lines = "\n" + file_of(readings[at..].first_items(min_overlap))
      expect contents.any(each => each.contains(lines))
    }
  }
}

fn kept_by_sensor(files: [Sample], min_overlap: MinOverlap) -> List<Int> {
  downloads = parsed_samples(files)
  survey = Survey.of(downloads, min_overlap)
  List.filled_by(files.size, id => id).filter(id => survey.is_kept(id))
}

// Each visit is a sensor, a start and an end. The first sensor changes at every reading, and the
// second only at these.
fn kept_of_visits(changes: [Int], visits: [(Sensor, Int, Int)]) -> List<Int> {
  rows = List.filled_by(20, n => {
    row: Row = [Level.all[n % 3], Level.all[changes.count(at => at <= n) % 3], :low]
    row
  })

  kept_by_sensor(visits.map(((sensor, start, end)) => sensed(rows[start..end], sensor, start)), 3)
}

test "a download is kept if the one that holds it wouldn't be joined to its neighbor" {
  visits: List<(Sensor, Int, Int)> = [(1, 0, 10), (0, 1, 10), (0, 7, 15)]
  expect kept_of_visits([2, 3], visits) == [0, 1, 2]
  expect kept_of_visits([2, 3, 8, 9], visits) == [0, 2]
}

test "a download is kept if those that hold it between them wouldn't be joined to each other" {
  visits: List<(Sensor, Int, Int)> = [(0, 0, 10), (0, 2, 15), (1, 7, 20)]
  expect kept_of_visits([12, 13], visits) == [0, 1, 2]
  expect kept_of_visits([8, 9], visits) == [0, 2]
}

test "a download is kept if neither holder has enough of its overlap with one in another format" {
  visits: List<(Sensor, Int, Int)> = [(0, 0, 10), (0, 2, 16), (0, 7, 20), (1, 4, 18)]
  expect kept_of_visits([5, 12], visits) == [0, 1, 2, 3]
  expect kept_of_visits([5, 8, 9, 12], visits) == [0, 2]
}

test "what's kept of an archive with several formats has the same chains, and every line" (
  seed: u64,
) {
  min_overlap = each(3, 4, 32)
  files = draw_sensed_archive(seed, each(false, true), min_overlap)
  readings = files.map(file => copy file.readings)
  before = model_chains(readings, List.filled_by(files.size, id => id), min_overlap)
  downloads = parsed_samples(files)
  chains = Survey.of(downloads, min_overlap).chains
  expect chains.map(chain => chain.members.map(member => Int(member.id)).sorted()).sorted()
    == before

  kept = kept_by_sensor(files, min_overlap)
  expect model_chains(readings, kept, min_overlap)
    == before.map(chain => chain.filter(id => kept.has(id))).sorted()
  for file in files {
    for at in 0..file.readings.size {
      lines = file_of(file.readings[at..].first_items(min_overlap))
      expect kept.any(id => files[id].contents.contains(lines))
    }
  }
}

test "formats that pick the same values keep no more than one format would" (
  seed: u64,
  is_named: [Bool; 9],
) {
  min_overlap = each(4, 32)
  files = draw_archive(seed, :dated, min_overlap).map(file_of)
  named = Layout { format: Format { separator: :comma, value_field: 2 } }
  mixed = List.filled_by(files.size, id => {
    Download.parse("file", files[id], if is_named[id] { named } else { Layout {} })
  })

  plain = parsed(files)
  (found, expected) = (Survey.of(mixed, min_overlap), Survey.of(plain, min_overlap))
  expect found.overlaps == expected.overlaps and found.verdicts == expected.verdicts
}

// Whether two downloads with dates have different values for the same moment.
fn contradicts(here: [Reading], there: [Reading]) -> Bool {
  levels = Map.of(there, reading => (copy reading.line.cut(',').0, reading.level))
  here.any(reading => levels.get(reading.line.cut(',').0) is some(level) and level != reading.level)
}

test "each reading that goes is kept in a copy that never contradicts its download" (seed: u64) {
  min_overlap = each(4, 32)
  files = draw_archive(seed, :dated, min_overlap)
  kept = kept_of(files.map(file_of), min_overlap)
  for id, readings in files {
    if kept.has(id) { continue }

    agreeing = kept.filter(holder => not contradicts(readings, files[holder]))
    expect readings.all(reading => agreeing.any(holder => files[holder].has(reading)))
  }
}

// The two readings at each divergence.
fn divergences_of(files: [Text], min_overlap: MinOverlap = 32) -> List<Text> {
  downloads = parsed(files)
  survey = Survey.of(downloads, min_overlap)
  survey.divergences().map(each => {
    "{survey.reading_at(each.here).utf8_lossy()}/{survey.reading_at(each.there).utf8_lossy()}"
  })
}

test "a download that ends hasn't diverged" {
  expect divergences_of([rising(0, 100), rising(60, 160), rising(10, 50)]).is_empty()
}

test "a divergence is found at either end of an overlap, or in its middle" {
  at = each(0, 5, 50, 95, 99)
  expect divergences_of([rising(0, 100), rising(0, at) + "x\n" + rising(at + 1, 100)]) == ["{at}/x"]
}

test "a download that was cut off in a line diverges there" {
  expect divergences_of([rising(0, 100), rising(0, 75) + "7"]) == ["75/7"]
}

test "a divergence is reported once, however many redundant copies show it" {
  files = [rising(0, 100), rising(10, 90), rising(0, 100), rising(0, 50) + rising(700, 800)]
  expect divergences_of(files) == ["50/700"]
}

test "dropping the redundant downloads hides no disagreement" (visits: [(Point, Point, Bool); 6]) {
  files = visits.map(((start, size, is_damaged)) => {
    contents = rising(100 + start, 103 + start + size)
    if is_damaged { contents.replace("115", "x") } else { contents }
  })

  disagree = ["112\n113\n114\n115\n", "112\n113\n114\nx\n"].all(
    version => files.any(each => each.contains(version))
  )
  found = divergences_of(files, 3)
  expect found.all(each => each == "115/x" or each == "x/115")
  if disagree { expect not found.is_empty() }
}
