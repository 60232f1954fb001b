// Words the survey's findings for a person to read.
import codec
import system
import ./archive { Skipped }
import ./download { Download, MinOverlap }

pub fn report(downloads: [Download], min_overlap: MinOverlap, skipped: [Skipped]) -> Text {
  total = downloads.sum(download => download.readings.size)
  var out = "{download_count(downloads.size)} with {reading_count(total)}\n"
  unplaced = downloads.filter_map(download => {
    if download.can_be_joined(min_overlap) { none } else { unplaced_line(download) }
  })

  add_section(edit out, unplaced_title, unplaced)
  add_section(edit out, "Not surveyed", skipped.map(skipped_line))
  out
}

fn download_count(count: Int) -> Text { count.with_noun("download", "downloads") }
fn reading_count(count: Int) -> Text { count.with_noun("reading", "readings") }

// A section with nothing in it is left out.
fn add_section(edit out: Text, title: Str, lines: [Text]) {
  if lines.is_empty() { return }

  out.add("\n{title}\n")
  for line in lines { out.add("  {line}\n") }
}

const unplaced_title = "Kept, but too short or too flat to place (see --min-overlap, --value-field)"

fn unplaced_line(download: Download) -> Text {
  changes = download.changes.size.with_noun("change", "changes")
  "{shown_name(download.name)}: {reading_count(download.readings.size)}, {changes} of value"
}

fn skipped_line(skipped: Skipped) -> Text {
  reason: Text = match skipped.reason {
    :hidden => "hidden"
    :link => "a symbolic link"
    :special => "not a regular file"
    :same_file_as(name) => "another name for {shown_name(name)}"
    :unreadable(why) => "can't be read: {why}"
  }

  "{shown_name(skipped.name)}: {reason}"
}

fn shown_name(name: Str) -> Text { shown(system.raw_name_bytes(name)) }

// Escapes what could forge a line of the report or control the terminal.
fn shown(bytes: [u8]) -> Text {
  if bytes.utf8() is some(text) and not text.char_list().any(c => c.is_unsafe_to_print()) {
    return text
  }

  codec.escape_bytes(bytes)
}
