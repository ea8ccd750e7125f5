import ../testing/answers
import ../testing/helpers { tied }

fn alone(millimeters: Size) -> Reading {
  Reading { millimeters, tenths: tape.nearest_tenth(millimeters) }
}

test "inches are rounded to a tenth, and keep their zero" {
  expect [0, 1, 2, 252, 253, 254, 294, 1050].map(length => inches(alone(length)))
    == ["0.0", "0.0", "0.1", "9.9", "10.0", "10.0", "11.6", "41.3"].map(n => "{n}\u{a0}in")
}

test "both units agree with floating point, to twice the longest journey" {
  for length in 0..=2100 {
    expect in_both_units(alone(length)) == tied(answers.both(length))
  }
}
