// Words the survey's findings for a person to read.
import codec
import system
import ./archive { Skipped }
import ./download { Download }

pub fn report(downloads: [Download], skipped: [Skipped]) -> Text {
  total = downloads.sum(download => download.readings.size)
  var out = "{download_count(downloads.size)} with {reading_count(total)}\n"
  add_section(edit out, "Not surveyed", skipped.map(skipped_line))
  out
}

fn download_count(count: Int) -> Text { count.with_noun("download", "downloads") }
fn reading_count(count: Int) -> Text { count.with_noun("reading", "readings") }

// A section with nothing in it is left out.
fn add_section(edit out: Text, title: Str, lines: [Text]) {
  if lines.is_empty() { return }

  out.add("\n{title}\n")
  for line in lines { out.add("  {line}\n") }
}

fn skipped_line(skipped: Skipped) -> Text {
  reason: Text = match skipped.reason {
    :hidden => "hidden"
    :link => "a symbolic link"
    :special => "not a regular file"
    :same_file_as(name) => "another name for {shown_name(name)}"
    :unreadable(why) => "can't be read: {why}"
  }

  "{shown_name(skipped.name)}: {reason}"
}

fn shown_name(name: Str) -> Text { shown(system.raw_name_bytes(name)) }

// Escapes what could forge a line of the report or control the terminal.
fn shown(bytes: [u8]) -> Text {
  if bytes.utf8() is some(text) and not text.char_list().any(c => c.is_unsafe_to_print()) {
    return text
  }

  codec.escape_bytes(bytes)
}
