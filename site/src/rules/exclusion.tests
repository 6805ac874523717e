test "a cap is a whole number of up to nine digits, or a blank" {
  expect read_cap(each("", " ", "0", "000000000")) == 0
  expect read_cap(each("343", " 343 ", "0343")) == 343
  expect read_cap("999999999") == 999_999_999
}

test "anything else is no cap" {
  written =
    each("-1", "-0", "+1", "2.5", "ten", "1e3", "1,000", "1 0", "٣", "1000000000", "0000000001")
  expect read_cap(written) is none
}
