// Downloads for the tests to share.
import random
import ./download { Download }
import ./layouts { Layout }
import ./values { Format }

// With so few values, generated downloads are full of flat stretches and repeats.
pub type Level = low | mid | high

// What a logger writes beside each value. With dates, no two lines of a gauge are alike, even where
// it's flat. With only a time of day, lines can repeat from one day to the next. A battery
// voltage comes after every seventh dated reading, whose value then isn't known.
pub type Stamps = absent | dated | time_of_day | with_voltage

// A reading as the slow models see it, so that they needn't pick the value out of a line.
pub data Reading { line: Text, level: Level? }

// A reading every six hours. `first` is the number of readings since the clock was set.
pub fn stamped(levels: [Level], stamps: Stamps, first: Int = 0) -> List<Reading> {
  List.filled_by(levels.size, index => {
    level = levels[index]
    hours = 6 * (first + index)
    line = match stamps {
      :absent => "{level}"
      :dated | :with_voltage => "{Moment.from_seconds(1_767_225_600 + 3600 * hours)},{level}"
      :time_of_day => "{level};{hours.floor_mod(24)}:00"
    }

    has_voltage = stamps is :with_voltage and (first + index).floor_mod(7) == 2
    if has_voltage { Reading { line: "{line},12.6", level: none } } else { Reading { line, level } }
  })
}

// A download with `shared` in it. Every such download has the same times for that part.
pub fn around(before: [Level], shared: [Level], after: [Level], stamps: Stamps) -> List<Reading> {
  stamped(before + shared + after, stamps, first: -before.size)
}

pub fn file_of(readings: [Reading]) -> Text { readings.map(each => "{each.line}\n").join("") }

// The index of the first reading, and of each whose value is known to differ from its neighbor's.
fn run_starts(readings: [Reading]) -> List<Int> {
  List.filled_by(readings.size, at => at).filter(at => {
    at == 0
      or (readings[at - 1].level is some(before)
        and readings[at].level is some(after)
        and before != after)
  })
}

// What a stretch counts for, which is one more than its changes of value.
pub fn run_count(readings: [Reading]) -> Int { run_starts(readings).size }

// A slow model of an overlap, which tries every two places to start. The same lines have to be
// long as each side reads them.
pub fn share_enough(here: [Reading], there: [Reading], min_overlap: Int) -> Bool {
  for i in 0..here.size {
    for j in 0..there.size {
      var size = 0
      while i + size < here.size
          and j + size < there.size
          and here[i + size].line == there[j + size].line {
        size += 1
      }

      if size >= min_overlap
          and run_count(here[i..i + size]) >= min_overlap
          and run_count(there[j..j + size]) >= min_overlap {
        return true
      }
    }
  }

  false
}

// Levels that make exactly `runs` runs. Generated lists are too short for the default minimum. Some
// runs are dry spells that are longer than that minimum, and some series only flicker.
pub fn draw_levels(edit rng: random.Rng, runs: Int) -> List<Level> {
  choices = if rng.chance(0.2) { 2 } else { 3 }
  var levels = List<Level>(), level = rng.below(choices)
  for _ in 0..runs {
    level = (level + rng.between(1, choices - 1)) % choices
    size = if rng.chance(0.02) { 40 } else if rng.chance(0.2) { 2 } else { 1 }
    levels.grow_by(size, Level.all[level])
  }

  levels
}

// The start and end of one visit's download. Both are near a multiple of half the minimum, in runs,
// so that many overlaps are just long enough or just too short.
pub fn draw_span(edit rng: random.Rng, series: [Reading], min_overlap: Int) -> (Int, Int) {
  starts = run_starts(series)
  step = min_overlap / 2
  first = step * rng.below(starts.size / step)
  ends = [first, first + step * rng.between(2, 5)].map(count => {
    ((starts.get(count) else series.size) + rng.between(-2, 2)).clamp(0, series.size)
  })

  (ends[0], ends[1])
}

// Nine downloads from two gauges, in no order. The gauges' clocks agree, and they share a dry
// spell. Some downloads are damaged.
pub fn draw_archive(seed: u64, stamps: Stamps, min_overlap: Int) -> List<List<Reading>> {
  var rng = random.new(seed)
  gauges = List.filled_by(2, _ => {
    var levels = draw_levels(edit rng, 4 * min_overlap)
    for edit level in levels[min_overlap..2 * min_overlap + 2] { level = :low }
    levels
  })

  List.filled_by(9, _ => {
    levels = gauges[Int(rng.chance(0.3))]
    series = stamped(levels, stamps)
    (start, end) = draw_span(edit rng, series, min_overlap)
    if start >= end { return [] }

    at = rng.between(start, end - 1)
    middle = match rng.below(12) {
      0 => List<Reading>()
      1 => series[at..at + 1] + series[at..at + 1]
      2 | 3 => stamped([Level.all[(Int(levels[at]) + 1) % 3]], stamps, first: at)
      else => series[at..at + 1].list()
    }

    series[start..at] + middle + series[at + 1..end]
  })
}

// The readings from `start` up to `end` of a gauge that never repeats a value.
pub fn rising(start: Int, end: Int) -> Text {
  var lines = ""
  for value in start..end { lines.add("{value}\n") }
  lines
}

// The readings from `start` up to `end` of a gauge that's read every quarter of an hour, where
// reading 0 is at `hour`. `rest` gives what follows the time, and `date` is all that's before it.
pub fn logged(
  start: Int,
  end: Int,
  rest: fn(Int) -> Text,
  date: Str = "2026-01-31 ",
  hour: Int = 8,
) -> Text {
  var lines = ""
  for n in start..end {
    lines.add("{date}{(hour + n / 4).zero_pad(2)}:{(n % 4 * 15).zero_pad(2)}{rest(n)}\n")
  }

  lines
}

// Such readings with just a level, which is `first` hundredths at reading 0, and rises by `step`.
pub fn logged_levels(
  start: Int,
  end: Int,
  first: Int = 51,
  step: Int = 1,
  date: Str = "2026-01-31 ",
  hour: Int = 8,
) -> Text {
  logged(start, end, n => ",{in_units(first + step * n)}", date, hour)
}

fn in_units(hundredths: Int) -> Text { "{hundredths / 100}.{(hundredths % 100).zero_pad(2)}" }

pub fn parsed(files: [Text]) -> List<Download> {
  files.map(contents => Download.parse("file", contents, Layout {}))
}

// A file, the format that it's read in, and what the slow models see of it.
pub data Sample { contents: Text, format: Format, readings: List<Reading> }

pub fn sample_of(readings: [Reading], format: Format = Format {}) -> Sample {
  Sample { contents: file_of(readings), format, readings }
}

pub fn parsed_samples(files: [Sample]) -> List<Download> {
  files.map(file => Download.parse("file", file.contents, Layout { format: file.format }))
}

// A logger with three sensors writes a level for each. A download's value is one of them.
pub type Row = [Level; 3]
pub type Sensor = Int where 0 <= it <= 2

// A file of such rows. With `first`, each line ends with a time, as in `stamped`.
pub fn sensed(rows: [Row], sensor: Sensor, first: Int?) -> Sample {
  readings = List.filled_by(rows.size, index => {
    row = rows[index]
    time = if first is some(count) { "{count + index}:00" } else { "" }
    Reading { line: "{row[0]},{row[1]},{row[2]},{time}", level: row[sensor] }
  })

  sample_of(readings, Format { value_field: sensor + 1 })
}

// Each sensor is lively for a while and then still, whatever the others are doing.
pub fn draw_rows(edit rng: random.Rng, size: Int, min_overlap: Int) -> List<Row> {
  var rows = List<Row>(), row: Row = [:low; 3], is_lively = [true; 3]
  for _ in 0..size {
    for sensor in 0..3 {
      if rng.below(2 * min_overlap) == 0 { is_lively[sensor] = rng.chance(0.6) }
      if is_lively[sensor] { row[sensor] = Level.all[rng.below(3)] }
    }

    rows.push(row)
  }

  rows
}

// Eight downloads from one logger, of which about half take their values from its first sensor.
// Some are damaged.
pub fn draw_sensed_archive(seed: u64, has_times: Bool, min_overlap: Int) -> List<Sample> {
  var rng = random.new(seed)
  series = draw_rows(edit rng, 8 * min_overlap, min_overlap)
  List.filled_by(8, _ => {
    start = rng.below(6 * min_overlap)
    var rows = series[start..].first_items(rng.between(min_overlap, 6 * min_overlap)).list()
    if rng.chance(0.2) { rows[rng.below(rows.size)] = [:mid; 3] }

    sensor = if rng.chance(0.3) { 0 } else { rng.below(3) }
    sensed(rows, sensor, if has_times { start } else { none })
  })
}
