test "a list of names has each one isolated" {
  dana = isolate("דנה")
  expect listed(["דנה"]) == dana and listed(["Ann", "דנה", "Cy"]) == "Ann, {dana} and Cy"
  expect with_commas(["Ann", "דנה"]) == "Ann, {dana}"
  expect you_or_name(false, "דנה") == dana and you_or_name(true, "דנה") == "You"
}

test "numbers count from 1" {
  expect (spelled(1), ordinal(1), spelled_ordinal(1)) == ("one", "1st", "first")
  expect (spelled(7), ordinal(7), spelled_ordinal(7)) == ("seven", "7th", "seventh")
}
