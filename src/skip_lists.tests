test "order and repeats don't matter, and every list counts" {
  expect parse_skip_lists(["6,2,6", "02", "1"], 6) == Set.of([1, 2, 6])
  expect parse_skip_lists([], 0).is_empty()
}

test "a list has only numbers, with one comma between each two" {
  list = each("1,x", "1,", ",1", "1,,2", "1, 2", "1 2", "1-2", "-1", "+1", "1.")
  expect parse_skip_lists(["1", list], 6) fails BadList {
    message: "'{list}' isn't a list of findings' numbers, such as 2,6",
  }
}

test "an empty list is refused, even beside another" {
  expect parse_skip_lists(["1", ""], 6) fails BadList { message: "the list is empty" }
}

test "a number that the report doesn't have is named" {
  number = each("0", "7", "99999999999999999999")
  expect parse_skip_lists(["1,{number}"], 6) fails BadList {
    message: "the report has no finding {number}",
  }
}
