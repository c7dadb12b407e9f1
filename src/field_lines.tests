import ../tests/helpers { refusal }

test "a faulty field is refused" {
  expect refusal("field") == "2: expected the field's name"
  expect refusal("field a 2") == "2: expected the field's characters, such as `digits`"
  expect refusal("field a 0 digits") == "2: `0` isn't a length such as 4, 6-10 or 6+"
  expect refusal("field a 2 hex").starts_with("2: `hex` isn't `digits`")
  expect refusal("field a is vl") == "2: `vl` may only have digits and capital letters"
  expect refusal("field a is V L") == "2: didn't expect `L`"
  expect refusal("field a is V\nfield a is L") == "3: there's already a field `a`"
  expect refusal("field a 1+ digits\nfield b 1-2 digits") == "3: only one field may vary in length"
  expect refusal("field a {Size.largest()} digits\nfield b is V")
    == "3: the fields are too long to fit in memory"
}

test parse_length {
  "4"                    => some((4, 0))
  "6-10"                 => some((6, 4))
  "6+"                   => some((6, Size.largest()))
  "10-6"                 => none
  "0-6"                  => none
  "6-"                   => none
  "+"                    => none
  "99999999999999999999" => none
}

test "characters are named singly or by range" {
  expect parse_characters("digits") == copy "0123456789".bytes
  expect parse_characters("X-Z") == copy "XYZ".bytes
  expect parse_characters("X") == copy "X".bytes
  expect parse_characters(each("0-Z", "Z-A", "a", "AB", "A-BC", "-", "?")) is none
}

test "faulty groups are refused" {
  expect refusal("groups") == "2: expected the groups' sizes"
  expect refusal("groups 4 0") == "2: `0` isn't a group's size"
  expect refusal("groups 4\ngroups 3") == "3: there's already a `groups` line"
}
