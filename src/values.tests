fn value(reading: Str, field: Field? = none) -> Text? {
  value_of(reading, Format { value_field: field }).map(bytes => bytes.utf8_lossy())
}

test "the value is the one field that isn't a date or a time" {
  expect value("1.25") == "1.25"
  expect value("2026-01-31T08:15Z, -0.25") == "-0.25"
  expect value("31.01.2026;08:15;1,25") == "1,25"
  expect value("01/31/2026 08:15\t1,25") == "1,25"
  expect value("2026-031 08:15   1.5e-3") == "1.5e-3"
  expect value("0.123456789,1769847300") == "0.123456789"
  expect value("1.25;31.01.2026;08:15") == "1.25"
  expect value("1.25 31-Jan-2026") == "1.25"
}

test "a clock is never taken for a missing value" {
  expect value("2026-01-31 08:15") is none
  expect value("08:15,") is none
  expect value("08:15,NaN") == "NaN"
}

test "the value isn't known if several fields could be it, even empty or equal ones" {
  reading = each(
    "2026 031 0815   1.5e-3",
    "17,",
    "17,NaN",
    "avon,08:15,1.25",
    "08:15,1.25,",
    "08:15,,",
    "08:15;0;0",
  )
  expect value(reading) is none
}

test "the user can choose the field" {
  expect value("2026-01-31 08:15,1.25,good", 2) == "1.25"
  expect value("2026-01-31 08:15,1.25,good", 4) is none
}

test "a mark is a value, and so is whatever the chosen field holds" {
  mark = each("NaN", "-", "\"\"")
  expect value("08:15,{mark}", each(none, some(2))) == mark
  expect value("08:15,-99999999", 2) == "-99999999"
}

// The ways in which loggers write the same reading.
fn lines_at(day: Int, hour: Int, level: Str) -> List<Text> {
  (dd, hh) = (day.zero_pad(2), hour.zero_pad(2))
  clock = "{(hour + 11) % 12 + 1}:00 {if hour < 12 { "AM" } else { "PM" }}"
  [
    "2026-01-{dd}T{hh}:00Z,{level}",
    "{dd}.01.2026;{hh}:00;{level}",
    "202601{dd}{hh}00 {level}",
    "1/{day}/2026 {clock}\t{level}",
    "1/{day}/2026 {clock} {level}",
    "{level},2026/01/{dd},{hh}:00",
    "{level};{day} janv. 2026",
    "{level}\t\"Jan {day}, 2026\"",
    "{level},{dd}JAN2026",
    "{level} 1/{day}/2026 {clock.lower_ascii()}",
  ]
}

test "the value is the same at any time, even if it's missing" {
  level = each("0.00", "-1.5", "NaN", "", "1234.5678", "2026", "E9999")
  expected: Text? = if level == "" { none } else { level }
  for day in 1..=31 {
    for hour in 0..24 {
      for line in lines_at(day, hour, level) { expect value(line) == expected }
    }
  }
}

// What people put between the numbers of a date or a time.
const joiners: List<Text> = [
  " ",
  "-",
  "/",
  ":",
  "_",
  "T",
  "h",
  " h ",
  "-W",
  "年",
  "時",
  "시 ",
  " de mayo de ",
  ". ",
  "\u{a0}",
]

type Joiner = Int where 0 <= it < joiners.size
type Part = Int where 0 <= it < 60

test "a stamp of several numbers is never the value, however they're joined" (
  first: Part,
  rest: List<(Joiner, Part)>,
) {
  if rest.is_empty() { return }

  (year, width) = (each(0, 2000), each(1, 2))
  var stamp = (year + first).zero_pad(width)
  for (joiner, part) in rest { stamp.add(joiners[joiner] + part.zero_pad(width)) }

  expect value("0,00;{stamp}{each("", "Z", "分")}") == "0,00"
}

test "one number is the value, however it's written" {
  level = each(
    "1,25",
    "1.234,5",
    "1,234.5",
    "1 234,5",
    "1\u{a0}234\u{a0}567",
    "1\u{202f}234",
    "1'234.5",
    "1.5e-3",
    "15E+02",
    "1e3",
    "125 cm",
    "12 m3",
    "<0.01",
  )
  expect value("08:15;{level}") == level
}

// What a spreadsheet might have in the cells beside the value.
const awkward_cells: List<Text> = [
  "Jan 31, 2026 08:15", "2026-01-31 08:15", "dry; checked", "a\tb", "\"a\", she said", "", "ok",
]

type Cell = Int where 0 <= it < awkward_cells.size

// Quotes a cell as a spreadsheet does, which is always or only where it has to.
fn written(cell: Str, quotes_all: Bool) -> Text {
  is_plain = not cell.is_empty() and cell.find_in(ascii_set("\t;, \"")) is none
  if is_plain and not quotes_all { cell } else { "\"{cell.replace("\"", "\"\"")}\"" }
}

test "the chosen field is the value, whatever is quoted in the line" (
  before: List<Cell>,
  after: List<Cell>,
  quotes_all: Bool,
) {
  if before.is_empty() and after.is_empty() { return }

  level = written(each("0.00", "1,25", "NaN", ""), quotes_all)
  cells = before.map(cell => written(awkward_cells[cell], quotes_all))
    + [level]
    + after.map(cell => written(awkward_cells[cell], quotes_all))
  expect value(cells.join(each("\t", ";", ",", ", ", " ", "  ")), before.size + 1) == level
}

test "a quote that isn't around a field hides no separator" {
  expect value("12\",08:15,3\"", 1) == "12\""
  expect value("\"08:15,1.25", 2) == "1.25"
  expect value("\"08:15;1.25;ok\"", 2) == "1.25"
}

fn value_at(separator: Separator, reading: Str, field: Field? = none) -> Text? {
  value_of(reading, Format { separator, value_field: field }).map(bytes => bytes.utf8_lossy())
}

test "a named separator is the only one, whether or not the field is chosen" {
  expect value_at(:space, "2026-01-31T08:15 0,25") == "0,25"
  expect value_at(:space, "2026-01-31T08:15 0,25 34") is none
  expect value_at(:space, "a\tb;c 0,25", 2) == "0,25"
  expect value_at(:comma, "08:15;a\tb, 0.25") == "0.25"
  expect value_at(:semicolon, "08:15,0.25 ok", 2) is none
  expect value_at(:tab, "1 234,5") == "1 234,5"
}

test "spaces in a row are one separator, and others in a row have empty fields between them" {
  expect value_at(:space, "  08:15   0,25 ") == "0,25"
  expect value_at(:space, "  \"Jan 31\"   0,25 ", 2) == "0,25"
  expect value_at(:tab, "08:15\t\t0,25", 3) == "0,25"
  expect value_at(:tab, "08:15\t\t0,25") is none
}

test "quotes hide a named separator, unless they're around the whole line" {
  expect value_at(:comma, "\"Jan 31, 2026\",0.25", 2) == "0.25"
  expect value_at(:comma, "08:15 \"0,25\"", 2) is none
  expect value_at(:space, "\"08:15  0,25 34\"", 2) == "0,25"
  expect value_at(:comma, "12\",0.25,3\"", 2) == "0.25"
}

test "spaces outside the quotes don't keep a line from being wholly quoted" {
  expect value("  \"08:15,0.25,ok\" ", 2) == "0.25"
  expect value_at(:comma, "  \"08:15,0.25,ok\" ", 2) == "0.25"
}

test "a CR or a form feed is a space only if spaces are guessed, and no quotes are heeded" {
  gap = each("\r", "\u{c}")
  expect value("08:15{gap}0.25", 2) == "0.25"
  expect value("\"08:15{gap}0.25 ok\"", 2) == "0.25"
  expect value("\"Jan 31\" 08:15{gap}0.25", 3) is none
  expect value_at(:space, "08:15{gap}0.25", 2) is none
}
