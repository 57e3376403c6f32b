test "the equal parts of a beat add up to one beat" {
  for parts in List.filled_by(36, i => i + 1) + [48, 64, 128] {
    expect parse("1/{parts}") * parts == parse("1")
    for count in 1..=2 * parts {
      expect parse("{count}/{parts}") == count * parse("1/{parts}")
    }
  }
}

expect parse("1/3") + parse("1/6") == parse("1/2")
expect fraction(parse("1/3") + parse("1/5") + parse("1/128")) == "1039/1920"
expect fraction(parse("37/74")) == "1/2"

test "a length reads back as it was written" (length: Length) {
  expect parse(fraction(length)) == length
}

expect parse("1/37") fails :inexact(1, 37)
expect parse("333/1000") fails :inexact(333, 1000)

test "a length is a positive whole number or fraction" {
  expect parse(
    each("", "0", "0/3", "1/0", "-1", "+1", "0.33", "1/", "/2", "1/2/3")
  ) fails :bad_length
}

expect parse("5000") == 5_000 * beat
expect parse("10001/2") fails :over_limit(_, _)
expect parse("18446744073709551615") fails :over_limit(_, _)

expect ["2/3", "1", "7/2", "8"].map(word => in_words(parse(word)))
  == ["2/3 beat", "1 beat", "3 1/2 beats", "8 beats"]

expect in_words(0) == "0 beats"
