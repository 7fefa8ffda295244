test "a load is a whole number from 1 to 100,000" {
  expect ["1", "100000", "100,000"].map(text => parse_load(text)) == [1, 100_000, 100_000]
  expect parse_load(each("", "0", "-5", "100001", "1.5", "5,0", ",", "9".repeat(30))) is none
}
