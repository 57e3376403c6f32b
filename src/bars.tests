fn position(meter: Meter, from: Str, time: Str) -> Text {
  parse_count(from, meter).position_after(beats.parse(time))
}

expect ["1/4", "1/3", "1/2", "2/3", "3/4", "6/5", "4", "21/2"].map(time => position(4, "1", time))
  == ["1:1e", "1:1trip", "1:1&", "1:1let", "1:1a", "1:2+1/5", "2:1", "3:3&"]

expect position(3, "1", "3") == "2:1"
expect position(4, "4let", "1/3") == "2:1"
expect position(4, "4let", "1/4") == "1:4+11/12"
expect position(64, "64a", "5000") == "80:8a"

test "a count reads back as it was written" (meter: Meter, time: Ticks) {
  (_, count) = Count { meter, offset: 0 }.advance(time)
  expect parse_count(count.spoken(), meter) == count
}

test "a count has to be inside the bar" {
  word = each("", "0", "5", "&", "1x", "1é", "4+1", "-1", "99999999999999999999")
  expect parse_count(word, 4) fails :bad_count
}
