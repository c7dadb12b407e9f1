test "groups are counted from the left, and the last size repeats" {
  expect in_groups("0012345678", [4]) == "0012 3456 78".bytes
  expect in_groups("0012345678", [1, 3, 2]) == "0 012 34 56 78".bytes
}

test "no space is left at the end" {
  expect in_groups("00123456", [4]) == "0012 3456".bytes
  expect in_groups("001", [3, 5, 5]) == "001".bytes
}
