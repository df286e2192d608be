test "a rate is read in the ways that people write one" {
  expect read_rate("4") == 40
  expect read_rate(" +4.5 ") == 45
  expect read_rate("-0.5") == -5
  expect read_rate("-.5") == -5
  expect read_rate("−12,5") == -125
  expect read_rate("+007") == 70
  expect read_rate("999.9") == 9999
}

test "anything else isn't taken for a rate" {
  expect read_rate(each("", "-", "fast", "4.55", "+-4", "1000", "1,000", "1e2", "4 5")) is none
}

test "an amplitude is a whole number of degrees, within one turn" {
  expect read_amplitude(" 275° ") == 275
  expect read_amplitude("360") == 360
  expect read_amplitude(each("", "0", "361", "-270", "27.5")) is none
}

test "a rate of less than a second keeps its sign" {
  expect [signed(-5), signed(0), signed(125)] == ["−0.5", "0.0", "+12.5"]
}

test "a rate reads back as it was written" (rate: Rate) { expect read_rate(signed(rate)) == rate }

test "the sign can be changed before or after the digits are typed" {
  expect ["", "4", "+4", "-4", "−4"].map(typed => flip_sign(typed)) == ["−", "−4", "−4", "+4", "+4"]
}

test "a countdown rounds up" {
  expect [1ms, 30s, 59_001ms, 605s].map(countdown) == ["0:01", "0:30", "1:00", "10:05"]
}
