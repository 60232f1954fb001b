import ./samples { parsed, rising }

fn piece(holder: Size, here: Size, there: Size, size: Size) -> Piece {
  Piece { holder, stretch: Stretch { here, there, size } }
}

// Whether the cover shows that the middle one of three downloads is redundant.
fn accepts(cover: [Piece], last: Verdict = :keep, min_overlap: MinOverlap = 2) -> Bool {
  files = [rising(0, 10), rising(5, 15), rising(8, 20)]
  is_sound(parsed(files), [:keep, :redundant(cover.list()), last], min_overlap)
}

test "a cover may have several pieces" { expect accepts([piece(0, 0, 5, 5), piece(2, 3, 0, 7)]) }

test "a cover can't leave out a reading, or change their order" {
  expect not accepts([])
  expect not accepts([piece(0, 1, 6, 4), piece(2, 3, 0, 7)])
  expect not accepts([piece(0, 0, 5, 2), piece(2, 3, 0, 7)])
  expect not accepts([piece(0, 0, 5, 5), piece(2, 3, 0, 6)])
  expect not accepts([piece(2, 3, 0, 7), piece(0, 0, 5, 5)])
}

test "a piece has to match a download that's kept" {
  expect not accepts([piece(2, 0, 0, 10)])
  expect not accepts([piece(0, 0, 5, 10)])
  expect not accepts([piece(1, 0, 0, 10)])
  expect not accepts([piece(3, 0, 0, 10)])
  expect not accepts([piece(0, 0, 5, 5), piece(2, 3, 0, 7)], last: :redundant([]))
}

// Whether the cover shows that the first download is redundant, when all the others are kept.
fn accepts_first(files: [Text], cover: [Piece]) -> Bool {
  var verdicts = List.filled(files.size, Verdict.keep)
  verdicts[0] = :redundant(cover.list())
  is_sound(parsed(files), verdicts, 2)
}

test "pieces have to share enough to be joined" {
  expect not accepts([piece(0, 0, 5, 5), piece(2, 3, 0, 7)], min_overlap: 3)

  touching = [rising(0, 10), rising(0, 5), rising(5, 10)]
  expect not accepts_first(touching, [piece(1, 0, 0, 5), piece(2, 5, 0, 5)])

  dry = "08:00,0\n09:00,0\n10:00,0\n"
  files = ["07:00,1\n{dry}11:00,2\n", "07:00,1\n{dry}", "{dry}11:00,2\n"]
  expect not accepts_first(files, [piece(1, 0, 0, 4), piece(2, 1, 0, 4)])
}

test "a holder can't disagree with the download outside its piece" {
  good = rising(0, 10)
  cover = [piece(1, 0, 0, 7), piece(2, 3, 3, 7)]
  (early, late) = (good.replace("2", "x"), good.replace("7", "x"))
  expect not accepts_first([good, late, early], cover)
  expect not accepts_first([good, late, rising(3, 10)], [piece(1, 0, 0, 7), piece(2, 3, 0, 7)])
  expect not accepts_first([good, rising(0, 7), early], cover)
  expect accepts_first([good, rising(0, 7), rising(3, 10)], [piece(1, 0, 0, 7), piece(2, 3, 0, 7)])
}

test "an empty or flat download has no cover, even in an exact copy" {
  expect not accepts_first(["", ""], [])
  expect not accepts_first(["0\n0\n", "0\n0\n"], [piece(1, 0, 0, 2)])
}
