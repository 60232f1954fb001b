// Finds a file's header and footer by its layout. The spec functions come first, and each whose
// name ends in `_spec` checks the code that has the rest of that name.
part of layouts

pub spec fn is_blank(line: [u8]) -> Bool { line.trim().size == 0 }

// Whether the user has declared a line like this one, at this index, to be part of a header.
pub spec fn Layout.declares_spec(self, index: Int, line: [u8]) -> Bool {
  index < @header_lines or any prefix in @header_prefixes { line.starts_with(prefix) }
}

pub spec fn Layout.may_be_footer(self, line: [u8]) -> Bool {
  is_blank(line) or any prefix in @footer_prefixes { line.starts_with(prefix) }
}

// The footer begins after the last line that can't be part of one.
spec fn Layout.footer_start_spec(self, lines: [List<u8>]) -> Int {
  opaque

  claim 0 <= result <= lines.size
  claim every index in result..lines.size { @may_be_footer(lines[index]) }
  claim result == 0 or not @may_be_footer(lines[result - 1])

  if lines.find_last_where(line => not @may_be_footer(line)) is some(last) { last + 1 } else { 0 }
}

// Two lines look alike if they have the same shape, in which each run of digits is one 0.
pub spec fn shape_of_spec(line: [u8]) -> List<u8> {
  decreases line.size
  claim result.all(byte => byte.is_space()) == line.all(byte => byte.is_space())

  last = line.last() else return []
  before = line[..line.size - 1]
  if not last.is_digit() { return shape_of_spec(before) + [last] }
  if before.last() is some('0'..='9') {
    shape_of_spec(before)
  } else {
    shape_of_spec(before) + ['0']
  }
}

// The declared header ends at the first line that's neither declared nor blank.
spec fn Layout.declared_size(self, lines: [List<u8>]) -> Int {
  opaque

  claim 0 <= result <= lines.size
  claim every index in 0..result {
    @declares_spec(index, lines[index]) or is_blank(lines[index])
  }

  claim if lines.get(result) is some(line) {
    not @declares_spec(result, line) and not is_blank(line)
  }

  range_list(0, lines.size)
      .find_where(index => not @declares_spec(index, lines[index]) and not is_blank(lines[index]))
    else lines.size
}

// If any counted lines look like the line after the declared header, the earliest ends the header.
spec fn Layout.header_size_spec(self, lines: [List<u8>]) -> Int {
  claim 0 <= result <= @declared_size(lines)
  claim if lines.get(result) is some(start) {
    not is_blank(start) and every index in 0..min(result, @header_lines) {
      shape_of_spec(lines[index]) != shape_of_spec(start)
    }
  }

  declared = @declared_size(lines)
  first = lines.get(declared) else return declared
  lines[..@header_lines].find_where(line => shape_of_spec(line) == shape_of_spec(first))
    else declared
}

// The rule. The readings are the lines between the header and the footer that aren't blank, in
// order.
pub spec fn readings_in(contents: [u8], layout: Layout) -> List<List<u8>> {
  opaque

  claim if not is_text(contents) { result.size == 0 }

  lines = lines_of_spec(contents)[..layout.footer_start_spec(lines_of_spec(contents))]
  lines[layout.header_size_spec(lines)..].filter(line => not is_blank(line))
}

// Returns the index of the footer's first line, or the number of lines if there's no footer.
pub fn Layout.footer_start(self, lines: [[u8]]) -> Int {
  claim result == @footer_start_spec(lines)

  for index, line in reverse lines {
    if line.trim().is_empty() or @footer_prefixes.any(prefix => line.starts_with(prefix)) {
      continue
    }

    return index + 1
  }

  0
}

// Returns the index of the first line that's a reading, or the number of lines if none is.
pub fn Layout.header_size(self, lines: [[u8]]) -> Int {
  claim result == @header_size_spec(lines)

  for index, line in lines {
    if @declares(index, line) or line.trim().is_empty() { continue }

    // The count is for every file, and this one's header may be shorter.
    shape = shape_of(line)
    return lines[..@header_lines].find_where(counted => shape_of(counted) == shape) else index
  }

  lines.size
}

fn shape_of(line: [u8]) -> List<u8> {
  claim result == shape_of_spec(line)

  var shape = List<u8>()
  for at, byte in line {
    if not byte.is_digit() {
      shape.push(byte)
    } else if at == 0 or not line[at - 1].is_digit() {
      shape.push('0')
    }
  }

  shape
}

fn Layout.declares(self, index: Int, line: [u8]) -> Bool {
  claim result == @declares_spec(index, line)

  index < @header_lines or @header_prefixes.any(prefix => line.starts_with(prefix))
}
