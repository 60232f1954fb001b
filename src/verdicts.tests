import ./samples { parsed, rising }

fn piece(holder: Size, here: Size, there: Size, size: Size) -> Piece {
  Piece { holder, stretch: Stretch { here, there, size } }
}

// Whether the cover shows that the middle one of three downloads is redundant.
fn accepts(cover: [Piece], last: Verdict = :keep) -> Bool {
  files = [rising(0, 10), rising(5, 15), rising(8, 20)]
  is_sound(parsed(files), [:keep, :redundant(cover.list()), last])
}

test "a cover may have several pieces" { expect accepts([piece(0, 0, 5, 5), piece(2, 3, 0, 7)]) }

test "a cover can't leave out a reading, or change their order" {
  expect not accepts([])
  expect not accepts([piece(0, 1, 6, 4), piece(2, 3, 0, 7)])
  expect not accepts([piece(0, 0, 5, 2), piece(2, 3, 0, 7)])
  expect not accepts([piece(0, 0, 5, 5), piece(2, 3, 0, 6)])
  expect not accepts([piece(2, 3, 0, 7), piece(0, 0, 5, 5)])
}

test "a piece has to match a download that's kept" {
  expect not accepts([piece(2, 0, 0, 10)])
  expect not accepts([piece(0, 0, 5, 10)])
  expect not accepts([piece(1, 0, 0, 10)])
  expect not accepts([piece(3, 0, 0, 10)])
  expect not accepts([piece(0, 0, 5, 5), piece(2, 3, 0, 7)], last: :redundant([]))
}
