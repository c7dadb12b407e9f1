import ../tests/helpers { refusal }
import ./description { compile }

test "letters count up through a range" {
  expect compile("country A\nfield a is A\nletters A-C=8 X=0").letters
    == Map.of_pairs([('A', 8), ('B', 9), ('C', 10), ('X', 0)])
}

test "faulty letter values are refused" {
  expect refusal("letters A") == "2: expected `=` in `A`"
  expect refusal("letters a=1") == "2: `a` isn't a letter or a range"
  expect refusal("letters A=-1") == "2: `-1` isn't a whole number of up to 18 digits"
  expect refusal("letters 1=2") == "2: a digit's value can't be changed"
  expect refusal("letters A-C=1 B=5") == "2: B already has a value"
  expect refusal("letters A-B={"9".repeat(18)}").ends_with("passes 18 digits")
}

test "characters are alike in both directions, but only if one line has both" {
  alike = compile("alike 1 7\ncountry A\nfield a is A\nalike I 1\nalike 7 1").lookalikes
  expect alike.like('1').sorted() == copy "17I".bytes
  expect alike.like('7').sorted() == copy "17".bytes
  expect alike.like('I').sorted() == copy "1I".bytes
  expect alike.like('A').is_empty()
}

test "faulty lookalikes are refused" {
  expect refusal("alike") == "2: expected characters that look alike, such as 1 7"
  expect refusal("alike 1") == "2: expected at least two characters"
  expect refusal("alike 1 7 1") == "2: `1` is named twice"

  word = each("17", "o", "0-9", "A-A", "digits", "?", "Ö")
  expect refusal("alike 0 {word} 4") == "2: `{word}` isn't one digit or capital letter"
}
