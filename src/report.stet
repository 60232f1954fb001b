// Words the survey's findings for a person to read.
import codec
import system
import ./archive { Skipped }
import ./breaks { Break }
import ./divergences { Divergence }
import ./download { Download, Place }
import ./layouts { Choices }
import ./stations { Home }
import ./survey { Survey }
import ./text_file { FileKind }

// Without `choices`, there's no section on layouts.
pub fn report(survey: Survey, choices: Choices?, skipped: [Skipped]) -> Text {
  var out = summary(survey)
  if choices is some(made) { add_section(edit out, "Layouts", layout_lines(survey, made)) }

  for index, chain in survey.chains {
    lines = chain.members.map(member => member_line(survey, member.id))
    add_section(edit out, "Chain {index + 1}: {home_name(survey.homes[index])}", lines)
  }

  add_section(edit out, "Breaks", survey.breaks().flat_map(each => break_lines(survey, each)))
  add_section(edit out, "Shelved under the wrong station", misfiled_lines(survey))

  divergences = survey.divergences().flat_map(each => divergence_lines(survey, each))
  add_section(edit out, "Copies that diverge", divergences)

  unplaced = survey.unplaced.filter(id => survey.downloads[id].kind is :text)
  add_section(edit out, unplaced_title, unplaced.map(id => unplaced_line(survey.downloads[id])))

  add_section(edit out, "Kept, but in UTF-16, which isn't read", unread_names(survey, :utf16))
  add_section(edit out, "Kept, but not text, so not read", unread_names(survey, :binary))
  add_section(edit out, "Not surveyed", skipped.map(skipped_line))
  out
}

fn summary(survey: Survey) -> Text {
  downloads = download_count(survey.downloads.size)
  readings = reading_count(survey.downloads.sum(download => download.readings.size))
  kept = survey.verdicts.count(verdict => verdict is :keep)
  """
    {downloads} with {readings}, in {survey.chains.size.with_noun("chain", "chains")}
    {kept.with_commas()} to keep, {(survey.verdicts.size - kept).with_commas()} redundant

    """
}

fn layout_lines(survey: Survey, choices: Choices) -> List<Text> {
  named = choices.named
  var groups = List.filled(named.size + 1, List<Size>())
  for id, choice in choices.by_download { groups[choice else named.size].push(id) }

  names = named.map(each => copy each.name) + ["no layout"]
  List.filled_by(groups.size, index => {
    line = "{names[index]}: {download_count(groups[index].size)}"
    if groups[index].first() is some(id) { "{line}, first {name_of(survey, id)}" } else { line }
  })
}

fn member_line(survey: Survey, id: Size) -> Text {
  download = "{name_of(survey, id)}: {reading_count(survey.downloads[id].readings.size)}"
  if survey.verdicts[id] is :redundant(cover) {
    holders = cover.map(piece => name_of(survey, piece.holder))
    return "redundant  {download}, contained in {holders.join(" + ")}"
  }

  earlier = survey.predecessor(id) else return "keep       {download}"
  shared = earlier.stretches[0].size.with_commas()
  "keep       {download}, continues {name_of(survey, earlier.other)} ({shared} shared)"
}

fn home_name(home: Home) -> Text {
  match home {
    :station(name, _) => shown_name(name)
    :tied(names) => names.map(name => shown_name(name)).join(" or ")
    :unshelved => "no station"
  }
}

fn break_lines(survey: Survey, found: Break) -> List<Text> {
  remark = match found.kind {
    :gap => ""
    :unsure_gap => ", and an undated chain may lie between them"
    :same_dates => ", though they cover some of the same days"
    :undated => ", and their order isn't known"
  }

  station = home_name(survey.homes[found.before.chain])
  (before, after) = (found.before, found.after)
  [
    "{station}: nothing joins chain {before.chain + 1} to chain {after.chain + 1}{remark}",
    "  ends    {quote(survey, before.place)}",
    "  begins  {quote(survey, after.place)}",
  ]
}

fn misfiled_lines(survey: Survey) -> List<Text> {
  var lines = List<Text>()
  for index, chain in survey.chains {
    home = survey.homes[index]
    match home {
      :station(_, count) => for member in chain.members {
        if not survey.misfiled.has(member.id) { continue }

        evidence = "which has {count} of the {chain.members.size} downloads in chain {index + 1}"
        lines.push("{name_of(survey, member.id)} belongs under {home_name(home)}, {evidence}")
      }
      :tied(_) =>
        lines.push("chain {index + 1} is evenly split, and may belong under {home_name(home)}")
      :unshelved => {}
    }
  }

  lines
}

fn divergence_lines(survey: Survey, divergence: Divergence) -> List<Text> {
  names = "{name_of(survey, divergence.here.id)} and {name_of(survey, divergence.there.id)}"
  heading = match divergence.kind {
    :after(agreed, _) => "{names} agree for {reading_count(agreed)}, and then differ"
    :before(agreed) => "{names} differ, and then agree for {reading_count(agreed)}"
  }

  var lines: List<Text> = [heading]
  for place in [divergence.here, divergence.there] { lines.push("  {quote(survey, place)}") }
  if divergence.kind is :after(_, some((here, there))) {
    lines.push("  they agree again from {location(survey, here)} and {location(survey, there)}")
  }

  lines
}

fn quote(survey: Survey, place: Place) -> Text {
  "{location(survey, place)}: {shown(survey.reading_at(place))}"
}

// A file and a line in it, as an editor would take them.
fn location(survey: Survey, place: Place) -> Text {
  "{name_of(survey, place.id)}:{survey.downloads[place.id].line_number(place.at)}"
}

fn name_of(survey: Survey, id: Size) -> Text { shown_name(survey.downloads[id].name) }
fn download_count(count: Int) -> Text { count.with_noun("download", "downloads") }
fn reading_count(count: Int) -> Text { count.with_noun("reading", "readings") }

// A section with nothing in it is left out.
fn add_section(edit out: Text, title: Str, lines: [Text]) {
  if lines.is_empty() { return }

  out.add("\n{title}\n")
  for line in lines { out.add("  {line}\n") }
}

const unplaced_title = "Kept, but too short or too flat to place (see --min-overlap, --value-field)"

fn unplaced_line(download: Download) -> Text {
  changes = download.changes.size.with_noun("change", "changes")
  line = "{shown_name(download.name)}: {reading_count(download.readings.size)}, {changes} of value"
  if download.unknown_count == 0 { return line }

  "{line}, {download.unknown_count.with_commas()} with no known value"
}

fn unread_names(survey: Survey, kind: FileKind) -> List<Text> {
  survey.unplaced.filter(id => survey.downloads[id].kind == kind).map(id => name_of(survey, id))
}

pub fn skipped_line(skipped: Skipped) -> Text {
  reason: Text = match skipped.reason {
    :layouts_file => "the layouts file"
    :hidden => "hidden"
    :recycle_bin => "a recycle bin"
    :link => "a symbolic link"
    :special => "not a regular file"
    :same_file_as(name) => "another name for {shown_name(name)}"
    :unreadable(why) => "can't be read: {why}"
  }

  "{shown_name(skipped.name)}: {reason}"
}

fn shown_name(name: Str) -> Text { shown(system.raw_name_bytes(name)) }

// Escapes what could forge a line of the report or control the terminal.
fn shown(bytes: [u8]) -> Text {
  if bytes.utf8() is some(text) and not text.char_list().any(c => c.is_unsafe_to_print()) {
    return text
  }

  codec.escape_bytes(bytes)
}
