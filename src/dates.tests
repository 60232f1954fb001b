test "only dates that mean the same everywhere are read" {
  expect date_of(each("2026-01-31T08:15Z,1", "\"2026/01/31\",1", "31.01.2026;1"))
    == Date.of(2026, 1, 31)
  expect date_of(each("01/02/2026,1", "2026-02-30,1", "1.25", "")) is none
}
