import ./printing

fn rounded(exact: Str, step: Str, slack: Str = "1000") -> Text {
  figure = round(number(exact), number(step), number(slack))
  (if figure.digits.negative { "-" } else { "" }) + printing.unsigned(figure)
}

fn number(text: Str) -> Ratio { Ratio.parse(text) else panic("not a number") }

test "the last digit is at the place closest to the step" {
  expect rounded("16.09344", "1.609344") == "16"
  expect rounded("160.9344", "16.09344") == "160"
  expect rounded("16.09344", "0.1609344") == "16.1"
  expect rounded("-0.0254", "0.001") == "-0.025"
  expect rounded("21.11", "5/9") == "21"
}

test "a digit is added to stay within half a step" {
  expect rounded("21.67", "5/9") == "21.7"
  expect rounded("2.5", "1") == "2.5"
}

test "a digit is added to stay within the slack" {
  expect rounded("1.609344", "1.609344") == "2"
  expect rounded("1.609344", "1.609344", slack: "0.08") == "1.6"
}

test "zero has no sign, and no padding" {
  expect rounded("-0.1", "1") == "0"
  expect rounded("0", "100", slack: "0") == "0"
}

type Positive = Int where 1 <= it <= 1_000_000

test "the printed number is within half a step" (top: i32, bottom: Positive, step: Positive) {
  printed = number(rounded("{top}/{bottom}", "{step}/1000"))
  expect printed.distance_to(Ratio(top, bottom)).is_below(Ratio(step, 2000))
}
