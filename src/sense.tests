test "numbers are understood in digits or in words" {
  expect of(each("24", " 24? ", "twenty-four", "Twenty four")) == :number(24)
  expect of(each("12", "twelve", "a dozen")) == :number(12)
  expect of("sixty") == :number(60)
}

test "a known word is found in a phrase" {
  expect of(each("oil", "OIL?", "2 jars of oil")) == :goods(:oil)
  expect of("the potter's") == :person(:potter)
  expect of(each("less", "-", "spoiled goods")) == :less
}

test "anything unclear has no sense" {
  expect of(each("", "?", "toil", "oil or honey", "from the potter", "é", "1.5")) is none
  expect of(each("twenty twelve", "4 or 5", "99999999999999999999")) is none
}

test "guesses agree if they read alike or mean the same" {
  expect agree("4", "Four?") and agree("Goat", "goat?") and agree("grain", "barley")
  expect not agree("4", "5") and not agree("goat", "sheep") and not agree("oil", "goat")
}

test "a guess restates a number, one known word or a part of itself, and nothing longer" {
  expect restates("54", each("Fifty-four?", "fifty four", "+54")) and restates("-4", "-04")
  expect restates("minus", "-") and restates("a dozen", "12") and restates("12", "a dozen")
  expect restates("bales of wool", each("fleece", " Wool? ", "of wool?"))
  expect not restates("bales of wool", each("90 wool", "90wool", "wool!", "bales of fleece"))
  expect not restates("six", each("-six", "six -")) and not restates("", each("?", " "))
}

test "any text agrees with itself, whichever comes first" (a: Text, b: Text) {
  expect agree(a, a) and agree(a, b) == agree(b, a)
}
