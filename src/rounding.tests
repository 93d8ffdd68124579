import ./fraction { ratio, whole }

// Rounds thousandths to hundredths in every mode.
fn in_each_mode(thousandths: Int) -> Text {
  Mode.all
    .map(mode => Rounding { step: ratio(1, 100), mode }.apply(ratio(thousandths, 1000)).text(2))
    .join(" ")
}

test "up, down, half up, half down and half even" {
  expect in_each_mode(1020) == "1.02 1.02 1.02 1.02 1.02"
  expect in_each_mode(1024) == "1.03 1.02 1.02 1.02 1.02"
  expect in_each_mode(1025) == "1.03 1.02 1.03 1.02 1.02"
  expect in_each_mode(1035) == "1.04 1.03 1.04 1.03 1.04"
  expect in_each_mode(1026) == "1.03 1.02 1.03 1.03 1.03"
  expect in_each_mode(-1025) == "-1.03 -1.02 -1.03 -1.02 -1.02"
}

test "a step needn't be a power of ten" {
  expect Rounding { step: whole(250), mode: :up }.apply(whole(48_001)) == whole(48_250)
  expect Rounding { step: ratio(5, 100), mode: :half_up }.apply(ratio(1, 3)) == ratio(35, 100)
}
