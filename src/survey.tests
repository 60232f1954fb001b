import ./samples { parsed, rising }

fn chains_of(files: [Text]) -> List<List<Int>> {
  Survey.of(parsed(files), 32).chains.map(chain => chain.members.map(member => Int(member.id)))
}

test "a chain is in the order of its readings, and not of its names" {
  files = [rising(120, 220), rising(900, 999), rising(0, 100), rising(60, 100), rising(60, 160)]
  expect chains_of(files) == [[2, 4, 3, 0], [1]]
}

test "downloads that only touch are in different chains" {
  expect chains_of([rising(0, 100), rising(100, 200)]) == [[0], [1]]
}

test "copies that disagree in one place are in one chain" {
  expect chains_of([rising(20, 60) + rising(61, 150), rising(0, 100)]) == [[1, 0]]
}

test "a short or empty download is in no chain" {
  files = [rising(0, 100), rising(0, 31), ""]
  expect chains_of(files) == [[0]]
  expect Survey.of(parsed(files), 32).unplaced == [1, 2]
}
