import ./values { Format }

test "every setting is read, and those that are left out have their defaults" {
  text = """
    # Our German loggers
    [pegel]
    marker Datum;Zeit
    header-lines 2
    footer-prefix ENDE
    \t
    marker Wert
    footer-prefix Anzahl:
    header-prefix #
    header-prefix [
    separator semicolon
    value-field 3
    [Diver-2]
    marker Diver
    """
  layout = Layout {
    header_lines: 2,
    header_prefixes: ["#".bytes, "[".bytes],
    footer_prefixes: ["ENDE".bytes, "Anzahl:".bytes],
    format: Format { separator: :semicolon, value_field: 3 },
  }

  expect parse(each("", "\u{feff}") + text.replace("\n", each("\n", "\r\n"))) == [
    Named { name: "pegel", markers: ["Datum;Zeit".bytes, "Wert".bytes], layout },
    Named { name: "Diver-2", markers: ["Diver".bytes], layout: Layout {} },
  ]
}

test "a file may have no layouts, and names that differ only in case" {
  expect parse(each("", "\n# None yet\n")).is_empty()
  expect parse("[a]\nmarker x\n[A]\nmarker x\n").size == 2
}

test "a value is exactly the rest of its line" (value: List<u8>) {
  if value.is_empty() or value.has('\n') { return }

  expect parse(concat(["[a]\nmarker ", value, "\r\n"]))[0].markers == [value]
  expect parse("[a]\nmarker  \"x\" # y \n")[0].markers == [" \"x\" # y ".bytes]
}

// The mistake in some lines that follow three good ones.
fn mistake_in(lines: Str) -> Mistake? {
  _ = parse("[a]\n\nmarker x\n{lines}\n") catch mistake { return mistake }
  none
}

test "a line has to be a name or a known setting" {
  line = each(
    "colour red",
    "Marker x",
    " marker x",
    "marker\tx",
    "min-overlap 3",
    " # x",
    "[b",
    "[b] ",
    "[",
    "header_lines 1",
  )
  expect mistake_in(line) == Mistake { line: 4, problem: :unknown_line }
}

test "a name has letters, digits and hyphens, and is used once" {
  expect mistake_in(each("[]", "[no layout]", "[a_b]", "[é]", "[[b]]"))
    == Mistake { line: 4, problem: :bad_name }
  expect mistake_in("[b]\nmarker y\n[a]\nmarker z") == Mistake { line: 6, problem: :repeated_name }
}

test "a setting needs a name before it, and a value" {
  word = each(Setting.all).word
  expect parse("# x\n{word} 1\n[a]\nmarker x") fails Mistake { line: 2, problem: :no_name }
  expect mistake_in("{word}{each("", " ")}") == Mistake { line: 4, problem: :empty_value }
}

test "a value is refused if its option would refuse it" {
  number = each("-1", "x", "1.0", " 1", "1 ", "9223372036854775808")
  expect mistake_in("header-lines {number}") == Mistake { line: 4, problem: :bad_count }
  expect mistake_in("value-field {number}") == Mistake { line: 4, problem: :bad_field }
  expect mistake_in("value-field 0") == Mistake { line: 4, problem: :bad_field }
  expect mistake_in("separator {each("Tab", ",", "tab ")}")
    == Mistake { line: 4, problem: :bad_separator }
  expect mistake_in("header-lines 0\nvalue-field +01") is none
}

test "only markers and prefixes can be repeated within a layout" {
  line = each("header-lines 0", "separator tab", "value-field 1")
  expect mistake_in("{line}\nmarker y\n{line}") == Mistake { line: 6, problem: :repeated_setting }
  expect mistake_in("{line}\n[b]\nmarker x\n{line}") is none
}

test "a layout with no marker is refused at its name" {
  expect mistake_in("[b]\nheader-lines 1" + each("", "\n[c]\nmarker y"))
    == Mistake { line: 4, problem: :no_marker }
}

test "a file in UTF-16 is refused, and isn't taken for an empty one" {
  contents: [u8; 4] = each([0xff, 0xfe, '[', 0], [0xfe, 0xff, 0, '['])
  expect parse(contents) fails Mistake { line: 1, problem: :in_utf16 }
}

test "a NUL is an ordinary byte in a layouts file, though a download with one isn't read" {
  expect parse("#\u{0}\n[a]\nmarker x\u{0}\n")[0].markers == ["x\u{0}".bytes]
}

test "any bytes are either read, or refused at one of their lines" (contents: List<u8>) {
  _ = parse(contents) catch mistake {
    expect 1 <= mistake.line <= contents.lines().size
    return
  }
}
