// Reads the text that --layouts names. It's taken as bytes, so that a marker or a prefix can be in
// whatever encoding its logger writes.
import ./layouts { Layout, Named }
import ./text_file { kind_of, split_lines }
import ./values { Field, Separator }

pub table Problem  | message: Literal {
  in_utf16         | "this file is in UTF-16, which isn't read"
  unknown_line     | "expected [NAME], or marker, header-lines, header-prefix, footer-prefix, separator or value-field"
  bad_name         | "a name has to be ASCII letters, digits and hyphens"
  no_name          | "this setting comes before any [NAME]"
  empty_value      | "the value can't be empty"
  bad_count        | "header-lines has to be an integer that's at least 0, and not too large"
  bad_separator    | "separator has to be one of tab, semicolon, comma, space"
  bad_field        | "value-field has to be an integer that's at least 1, and not too large"
  repeated_name    | "this name is already used"
  repeated_setting | "this setting can't be repeated"
  no_marker        | "this layout has no marker"
}

// `line` counts from 1.
pub data Mistake { line: Int, problem: Problem }

table Setting   | word: Str       | can_repeat: Bool {
  marker        | "marker"        | true
  header_lines  | "header-lines"  | false
  header_prefix | "header-prefix" | true
  footer_prefix | "footer-prefix" | true
  separator     | "separator"     | false
  value_field   | "value-field"   | false
}

// Returns the layouts in order, or fails with the first mistake that it meets.
pub fn parse(contents: [u8]) -> List<Named> {
  if kind_of(contents) is :utf16 { fail Mistake { line: 1, problem: :in_utf16 } }

  var named = List<Named>(), names = Set<Text>(), draft: Draft? = none
  for index, line in split_lines(contents) {
    if line.trim().is_empty() or line.starts_with("#") { continue }

    number = index + 1
    if line.starts_with("[") and line.ends_with("]") {
      if draft.take() is some(done) { named.push(done.finish()) }

      name = name_of(line[1..line.size - 1]) else fail Mistake { line: number, problem: :bad_name }
      if names.has(name) { fail Mistake { line: number, problem: :repeated_name } }
      names.add(name)
      draft = Draft { name, line: number }
    } else {
      add_setting(edit draft, line) catch problem { fail Mistake { line: number, problem } }
    }
  }

  if draft.take() is some(done) { named.push(done.finish()) }
  named
}

fn name_of(bytes: [u8]) -> Str? {
  is_name =
    not bytes.is_empty() and bytes.all(byte => byte is 'a'..='z' | 'A'..='Z' | '0'..='9' | '-')
  if is_name { bytes.utf8() } else { none }
}

// A layout whose settings are still being read. `line` is that of its name.
type Draft {
  name: Text,
  line: Int,
  markers: List<List<u8>> = [],
  layout: Layout = Layout {},
  given: List<Setting> = [],
}

fn add_setting(edit current: Draft?, line: [u8]) {
  (word, rest) = line.cut(' ')
  setting = Setting.all.first_where(each => each.word.bytes == word) else fail Problem.unknown_line
  edit draft = current else fail Problem.no_name
  value = rest else []
  if value.is_empty() { fail Problem.empty_value }
  if draft.given.has(setting) and not setting.can_repeat { fail Problem.repeated_setting }

  draft.given.push_unique(setting)
  draft.set(setting, value)
}

fn Draft.set(edit self, setting: Setting, value: [u8]) {
  match setting {
    :marker => @markers.push(value)
    :header_prefix => @layout.header_prefixes.push(value)
    :footer_prefix => @layout.footer_prefixes.push(value)
    :header_lines => {
      count = value.to_int() else fail Problem.bad_count
      @layout.header_lines = Size.of(count) else fail Problem.bad_count
    }
    :separator => {
      separator = Separator.from_name(value.utf8_lossy()) else fail Problem.bad_separator
      @layout.format.separator = separator
    }
    :value_field => {
      number = value.to_int() else fail Problem.bad_field
      field = Field.of(number) else fail Problem.bad_field
      @layout.format.value_field = field
    }
  }
}

fn Draft.finish(self) -> Named {
  if @markers.is_empty() { fail Mistake { line: @line, problem: :no_marker } }

  Named { name: @name, markers: @markers, layout: @layout }
}
