// The kinds of value, and how they may be combined. Percentages and money are kinds of their own,
// so that slips such as `cap 4` or `rent + 3%` are refused instead of being billed.

pub table Kind | noun: Str            | is_numeric: Bool {
  number       | "a number"           | true
  percentage   | "a percentage"       | true
  money        | "an amount of money" | true
  condition    | "a condition"        | false
  date         | "a date"             | false
  month        | "a month"            | false
  span         | "a length of time"   | false
}

pub type Level = either | both | comparison | sum | product

pub table Operator | text: Str | level: Level {
  either           | "or"      | :either
  both             | "and"     | :both
  equal            | "="       | :comparison
  unequal          | "<>"      | :comparison
  below            | "<"       | :comparison
  at_most          | "<="      | :comparison
  above            | ">"       | :comparison
  at_least         | ">="      | :comparison
  plus             | "+"       | :sum
  minus            | "-"       | :sum
  times            | "*"       | :product
  over             | "/"       | :product
}

// The kind that covers both, if there's one. A plain number can stand for money.
pub fn common(a: Kind, b: Kind) -> Kind? {
  match (a, b) {
    (:number, :money) | (:money, :number) => :money
    else => if a == b { a } else { none }
  }
}

pub fn Kind.is_ordered(self) -> Bool { @is_numeric or self is :date | :month }

// Returns none if the operator makes no sense for these kinds.
pub fn Operator.result_kind(self, left: Kind, right: Kind) -> Kind? {
  match @level {
    :either | :both => if left == :condition and right == :condition { :condition } else { none }
    :comparison => if (try common(left, right)).is_ordered() { :condition } else { none }
    :sum if left is :date | :month and right == :span => left
    :sum => if left.is_numeric { common(left, right) } else { none }
    :product if not left.is_numeric or not right.is_numeric => none
    :product => if self == :times { product_kind(left, right) } else { quotient_kind(left, right) }
  }
}

table product_kind(left: Kind, right: Kind) -> Kind? {
  :money      | :money      => none
  :money      | _           => :money
  _           | :money      => :money
  :percentage | _           => :percentage
  _           | :percentage => :percentage
  _           | _           => :number
}

table quotient_kind(left: Kind, right: Kind) -> Kind {
  :percentage | :number => :percentage
  _           | :money  => :number
  :money      | _       => :money
  _           | _       => :number
}

test "a percentage isn't added to, or compared with, anything else" {
  other = each(Kind.number, Kind.money)
  operator = each(Operator.plus, Operator.minus, Operator.above)
  expect operator.result_kind(:percentage, other) is none
  expect operator.result_kind(other, :percentage) is none
}

test "products and quotients" {
  expect Operator.times.result_kind(:money, :percentage) == :money
  expect Operator.times.result_kind(:number, :percentage) == :percentage
  expect Operator.times.result_kind(:money, :money) is none
  expect Operator.over.result_kind(:money, :money) == :number
  expect Operator.over.result_kind(:percentage, :number) == :percentage
}

test "a month moves only by a length of time" {
  expect Operator.minus.result_kind(:month, :span) == :month
  expect Operator.minus.result_kind(:month, each(Kind.number, Kind.month)) is none
  expect Operator.below.result_kind(:month, :date) is none
}
