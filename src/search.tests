fn restates(guess: Str, words: Str) -> Bool {
  Sought(words).fit(guess) is some(fit) and fit is not :part
}

test "a guess restates a number, one known word or a part of itself, and nothing longer" {
  expect restates("54", each("Fifty-four?", "fifty four", "+54")) and restates("-4", "-04")
  expect restates("minus", "-") and restates("a dozen", "12") and restates("12", "a dozen")
  expect restates("bales of wool", each("fleece", " Wool? ", "of wool?"))
  expect not restates("bales of wool", each("90 wool", "90wool", "wool!", "bales of fleece"))
  expect not restates("six", each("-six", "six -")) and not restates("", each("?", " "))
}

test "a guess fits by its text, its words, its meaning or a part of it" {
  sought = Sought("wool")
  expect ["WOOL", "wo?ol", "bales of wool", "Wool?", "fleece", "woolly"].map(
    guess => sought.fit(guess)
  ) == [:same_text, :respelled, :containing, :containing, :synonym, :part]
  expect sought.fit(each("salt", "lambswool")) is none
}
