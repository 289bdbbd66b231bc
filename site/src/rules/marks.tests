test "case and punctuation don't matter" {
  expect Mark("h-3").could_be(Mark("H 3"))
  expect not Mark("H3").could_be(Mark("H4"))
  expect not Mark("H1").could_be(Mark("H10"))
}

test "a question mark stands for one character" {
  expect Mark("?3").could_be(Mark("H3")) and Mark("H?").could_be(Mark("H3"))
  expect not Mark("H?").could_be(Mark("D3")) and not Mark("H?").could_be(Mark("H10"))
  expect Mark("H3").is_whole() and not Mark("H?").is_whole()
}

test "a casting shows no mark, one or two" {
  expect marks_in(each("", "?", "??", "-")).is_empty()
  expect marks_in("H3 + h?") == [Mark("H3"), Mark("H?")]
  expect says_joined("H3 + ?") and not says_joined("H3") and not says_joined("H3+")
}
