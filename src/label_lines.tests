import ../tests/helpers { refusal }
import ./description { compile }

test "a label's words are run together, and its line may come anywhere or twice" {
  scheme = compile("label KTO\ncountry A\nfield a is A\nlabel ACCOUNT \tNO # ours\nlabel KTO")
  expect scheme.labels == ["KTO", "ACCOUNTNO", "KTO"]
}

test "a faulty label is refused" {
  expect refusal(each("label", "label # IBAN")) == "2: expected a label, such as IBAN"

  word = each("no", "NO1", "NO:", "NO.", "A-Z", "@", "[", "Ö")
  expect refusal("label ACCOUNT {word} X") == "2: `{word}` may only have the capital letters A to Z"
}
