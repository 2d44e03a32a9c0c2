fn lengths(body: Str) -> List<Int> { cut(body).map(part => part.char_count()) }

test "plain text has 160 characters alone, and 153 in a part" {
  expect lengths("a".repeat(160)) == [160]
  expect lengths("a".repeat(161)) == [153, 8]
  expect lengths("é".repeat(306)) == [153, 153]
  expect lengths("a".repeat(307)) == [153, 153, 1]
}

test "an escaped character counts twice, and isn't split" {
  expect lengths("€".repeat(80)) == [80]
  expect lengths("a".repeat(152) + "[" + "a".repeat(7)) == [152, 8]
}

test "one character outside the GSM alphabet leaves 70 alone, and 67 in a part" {
  expect lengths("ũ" + "a".repeat(69)) == [70]
  expect lengths("ũ" + "a".repeat(70)) == [67, 4]
}

test "an emoji counts twice, and isn't split" {
  expect lengths("🙂".repeat(35)) == [35]
  expect lengths("🙂".repeat(36)) == [33, 3]
}

expect gsm_plain.size == 127 and gsm_escaped.size == 10

test "the parts spell the text" (phrase: Text, repeats: u8) {
  body = phrase.repeat(repeats)
  expect cut(body).join("") == body
}
