fn value(reading: Str, field: Field? = none) -> Text { value_of(reading, field).utf8_lossy() }

test "the value is the last field that isn't a date or a time" {
  expect value("1.25") == "1.25"
  expect value("2026-01-31T08:15Z, -0.25") == "-0.25"
  expect value("31.01.2026;08:15;1,25") == "1,25"
  expect value("01/31/2026 08:15\t1,25") == "1,25"
  expect value("2026 031 0815   1.5e-3") == "1.5e-3"
  expect value("0.123456789,1769847300") == "0.123456789"
  expect value("1.25;31.01.2026;08:15") == "1.25"
  expect value("1.25 31-Jan-2026") == "1.25"
}

test "a clock is never taken for a missing value" {
  expect value("2026-01-31 08:15") == ""
  expect value("17,") == ""
  expect value("17,NaN") == "NaN"
}

test "the user can choose the field" {
  expect value("2026-01-31 08:15,1.25,good", 2) == "1.25"
  expect value("2026-01-31 08:15,1.25,good", 4) == ""
}
