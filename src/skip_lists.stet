// Reads the lists of findings that are given to --skip, such as "2,6".
pub data BadList { message: Text }

// Returns the numbers in all of the lists. Each has to be one that the report has.
pub fn parse_skip_lists(lists: [Text], fault_count: Int) -> Set<Int> {
  claim if succeeds {
    every number in result { 1 <= number <= fault_count }
  }

  claim if lists.is_empty() { succeeds and result.is_empty() }

  var numbers = Set<Int>()
  for list in lists {
    if list.is_empty() { fail BadList { message: "the list is empty" } }
    for word in list.split(',') {
      if word.is_empty() or not word.bytes.all(byte => byte.is_digit()) {
        fail BadList { message: "'{list}' isn't a list of findings' numbers, such as 2,6" }
      }

      match word.parse_digits(10) {
        some(number) if 1 <= number <= fault_count => numbers.add(number)
        else => fail BadList { message: "the report has no finding {word}" }
      }
    }
  }

  numbers
}
