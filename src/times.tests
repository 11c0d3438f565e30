test "a limit is a whole number and a unit, up to 365 days" {
  expect parse("1s") == 1s and parse("90m") == 5400s and parse("2h") == 7200s
  expect parse(each("365d", "8760h", "525600m", "31536000s")) == 8760h
}

test "anything else is refused" {
  expect parse(each("", "s", "0s", "90", "1.5h", "1h30m", "-1s", "+1s", "1 s", "5ms", "1M")) is none
  expect parse(each("366d", "8761h", "525601m", "31536001s")) is none
  expect parse(each("9223372036854775807d", "18446744073710s", "18446744073709551617s")) is none
}

test "a time is written as hours, minutes and seconds, rounded down" {
  expect format(0s) == "0:00:00" and format(59_999ms) == "0:00:59" and format(65s) == "0:01:05"
  expect format(90m) == "1:30:00" and format(8760h) == "8760:00:00"
}
