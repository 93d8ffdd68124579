fn percent(n: Int) -> Fraction { fraction.ratio(n, 100) }

const one_to_four = Collar { floor: percent(1), cap: percent(4), excess: :carry }

// Gives the change applied at each review, and the excess that's left after it.
fn in_turn(collar: Collar, changes: [Int]) -> Text {
  var carried = whole(0), steps = List<Text>()
  for change in changes {
    outcome = collar.apply(percent(change), carried)
    carried = outcome.carried
    steps.push("{outcome.applied.percent_text()}/{carried.percent_text()}")
  }

  steps.join(" ")
}

test "excess fills later room, and is then gone" {
  expect in_turn(one_to_four, [9, 3, 4, 5, 2, 1, 2]) == "4%/5% 4%/4% 4%/4% 4%/5% 4%/3% 4%/0% 2%/0%"
}

test "excess isn't spent on reaching the floor" {
  expect in_turn(one_to_four, [6, -1, -1]) == "4%/2% 3%/0% 1%/0%"
}

test "without carrying, the excess is dropped" {
  excess: ExcessRule? = each(none, :keep, :clear)
  expect in_turn(Collar { ..one_to_four, excess }, [9, 2]) == "4%/0% 2%/0%"
}

test "a floor that equals the cap leaves no room" {
  expect in_turn(Collar { ..one_to_four, floor: percent(4) }, [6, 0]) == "4%/2% 4%/2%"
}

test "with no floor, excess offsets a fall" {
  expect in_turn(Collar { ..one_to_four, floor: none }, [6, -5]) == "4%/2% -3%/0%"
}
