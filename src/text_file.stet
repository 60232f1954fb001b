// Tells text from other files, and divides it into lines.

// What a file's first bytes show it to be. Only text is read. Any other file may be a backup, which
// would seem to hold the downloads that are in it.
pub type FileKind = text | utf16 | binary

const byte_order_mark = "\u{feff}"

// Whether the file begins with UTF-16's byte order mark, in either order.
spec fn is_in_utf16(contents: [u8]) -> Bool { contents is [0xff, 0xfe, ..] | [0xfe, 0xff, ..] }

// Whether the file is text that can be read: it isn't in UTF-16, and has no NUL among its first 512
// bytes.
pub spec fn is_text(contents: [u8]) -> Bool {
  not is_in_utf16(contents) and every at, byte in contents { at >= 512 or byte != 0 }
}

// A file that isn't text isn't read, so it has none.
pub spec fn lines_of_spec(contents: [u8]) -> List<List<u8>> {
  if not is_text(contents) { return [] }

  (contents.strip_prefix(byte_order_mark.bytes) else contents).line_list()
}

const bytes_checked_for_nul = 512

pub fn kind_of(contents: [u8]) -> FileKind {
  claim (result is :text) == is_text(contents) and (result is :utf16) == is_in_utf16(contents)

  if contents is [0xff, 0xfe, ..] | [0xfe, 0xff, ..] { return :utf16 }
  if contents.first_items(bytes_checked_for_nul).has(0) { :binary } else { :text }
}

pub fn lines_of(contents: [u8]) -> List<[u8]> {
  claim result == lines_of_spec(contents)

  if kind_of(contents) is :text { split_lines(contents) } else { [] }
}

pub fn split_lines(contents: [u8]) -> List<[u8]> {
  (contents.strip_prefix(byte_order_mark) else contents).lines()
}
