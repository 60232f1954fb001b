fn marked_by(markers: [List<Text>]) -> Layouts {
  Layouts {
    named: markers.map(own => Named {
      name: "make",
      markers: own.map(marker => copy marker.bytes),
      layout: Layout {},
    }),
  }
}

test "the first layout that has all its markers is chosen" {
  layouts = marked_by([["TOA5", "BattV"], ["TOA5"], ["BattV"]])
  expect layouts.choose("\"TOA5\"\nTime,BattV\n") == 0
  expect layouts.choose("BattV TOA5") == 0
  expect layouts.choose("TOA5\nTime\n") == 1
  expect layouts.choose("toa5 BattV\n") == 2
  expect layouts.choose(each("", "TOA 5\n")) is none
}

test "a marker has to be in the first 50 lines, counting blank ones" {
  (layouts, filler) = (marked_by([["Pegel"]]), each("\n", "\r\n", "1\n"))
  expect layouts.choose("{filler.repeat(49)}Pegel{each("", "\n1\n")}") == 0
  expect layouts.choose("{filler.repeat(50)}Pegel\n") is none
}

test "a marker lies within a line, without its ending or a byte order mark" {
  expect marked_by([["ab"]]).choose("a\nb\n") is none
  expect marked_by([["a\r"]]).choose("a\r\n") is none
  expect marked_by([["\u{feff}a"]]).choose("\u{feff}a\n") is none
  expect marked_by([["a "]]).choose("a\na \n") == 0
}

test "no layout matches a file in UTF-16" {
  contents: [u8; 4] = each([0xff, 0xfe, 'a', 0], [0xfe, 0xff, 0, 'a'])
  expect marked_by([["a"]]).choose(contents) is none
}

test "lines look alike if only their runs of digits differ" {
  expect shape_of("2026-01-31 8:00,10.25") == "0-0-0 0:0,0.0".bytes
  expect shape_of("-0 m3, \u{663}") == "-0 m0, \u{663}".bytes
  expect shape_of("").is_empty()
}
