import ./fixtures { span }

fn position(meter: Meter, from: Str, time: Str) -> Text {
  parse_count(from, meter).position_after(beats.parse(time)).written()
}

expect ["1/4", "1/3", "1/2", "2/3", "3/4", "6/5", "4", "21/2"].map(time => position(4, "1", time))
  == ["1:1e", "1:1trip", "1:1&", "1:1let", "1:1a", "1:2+1/5", "2:1", "3:3&"]

expect position(3, "1", "3") == "2:1"
expect position(4, "4let", "1/3") == "2:1"
expect position(4, "4let", "1/4") == "1:4+11/12"
expect position(64, "64a", "5000") == "80:8a"

test "a count reads back as it was written" (meter: Meter, time: Ticks) {
  (_, count) = Count { meter, offset: 0 }.advance(time)
  expect parse_count(count.spoken(), meter) == count
}

test "a count has to be inside the bar" {
  word = each("", "0", "5", "&", "1x", "1é", "4+1", "-1", "99999999999999999999")
  expect parse_count(word, 4) fails :bad_count
}

// ## Positions

test "a position reads back as it was listed, and is reached at no other time" (
  meter: Meter,
  pickup: Ticks,
  time: Ticks,
  other: Ticks,
) {
  (_, start) = Count { meter, offset: 0 }.advance(pickup)
  listed = parse_position(start.position_after(time).written())
  expect listed == start.position_after(time)
  expect listed.is_reached(start, time) and listed.is_reached(start, other) == (other == time)
}

expect parse_position(each("2:1+1/2", "2:1+2/4", "02:01&")) == parse_position("2:1&")
expect parse_position(each("2", ":1", "0:1", "-1:1", "+1:1", "x:1", "1é:1")) fails :bad_position
expect parse_position(each("2:", "2:0", "2:65", "2:1:1", "2:1+1", "2:1+5001")) fails :bad_count
expect parse_position("2:1+1/37") fails :inexact(1, 37)

test "a span can't run backward, however large its bars are" {
  huge = "9".repeat(30)
  rising: List<Text> = ["1:4", "2:1", "2:1e", "2:1trip", "9:4", "10:1", "{huge}:2", "1{huge}:1"]
  first = each(0..rising.size)
  last = each(0..rising.size)
  if last < first {
    expect span(rising[first], rising[last]).check(4) fails :backward_span
  } else {
    expect span(rising[first], rising[last]).check(4) succeeds
  }
}

expect span("1:3a", "2:3a").check(3) succeeds
expect span("1:4", "2:1").check(3) fails :bad_count
expect span("1:1", "2:4").check(3) fails :bad_count
