// A position in a lease's tokens, and the small phrases that statements and formulas share.
import time { Date }
import ./fraction { Fraction }
import ./lexer { Token }
import ./problem { Problem }
import ./rounding { Mode, Rounding }

pub type Tokens { items: List<Token>, pub readonly position: Size = 0 }

pub type MonthCount = Size

pub fn Tokens.new(source: Str) -> Tokens { Tokens { items: lexer.split(source) } }

// Past the end, this is the token for the end of the file.
pub fn Tokens.peek(self, ahead: Size = 0) -> read Token {
  @items[min(@position + ahead, @items.size - 1)]
}

pub fn Tokens.advance(edit self) { @position += 1 }

pub fn Tokens.is_at_end(self) -> Bool { @peek().meaning is :end_of_file }

// Consumes a symbol, a word or several words if they come next.
pub fn Tokens.eat(edit self, phrase: Str) -> Bool {
  words = phrase.words().list()
  for ahead, word in words {
    if @peek(ahead).text != word { return false }
  }

  @position += words.size
  true
}

pub fn Tokens.need(edit self, phrase: Str) {
  if not @eat(phrase) { fail @expected("'{phrase}'") }
}

// Returns the first of the choices whose phrase comes next.
pub fn Tokens.choose<T: Copy>(edit self, choices: [T], phrase_of: fn(T) -> Text) -> T {
  for choice in choices {
    if @eat(phrase_of(choice)) { return choice }
  }

  fail @expected(choices.map(choice => "'{phrase_of(choice)}'").join(" or "))
}

pub fn Tokens.expected(self, what: Str) -> Problem {
  found = if @is_at_end() { "the end of the file" } else { "'{@peek().text}'" }
  Problem(@peek().at, "expected {what}, but found {found}")
}

// Whether the next token begins where the last one ended.
pub fn Tokens.has_no_space_next(self) -> Bool {
  last = @items[@position - 1]
  last.at + last.text.size == @peek().at
}

pub fn Tokens.since(self, start: Size) -> [Token] { @items[start..@position] }

// Returns what's been consumed since that position, on one line and without its comments.
pub fn Tokens.text_since(self, start: Size) -> Text {
  var text = "", previous_end = @items[start].at
  for token in @since(start) {
    if token.at > previous_end { text.push(' ') }
    text.add(token.text)
    previous_end = token.at + token.text.size
  }

  text
}

pub fn Tokens.eat_quoted(edit self) -> Text? {
  :quoted(text) = copy @peek().meaning else return none
  @advance()
  text
}

pub fn Tokens.date(edit self) -> Date {
  :date(date) = @peek().meaning else fail @expected("a date such as 2025-03-25")
  @advance()
  date
}

pub fn Tokens.positive_number(edit self, example: Str) -> Fraction {
  meaning = copy @peek().meaning
  if meaning is not :number(number) or not number.is_positive() {
    fail @expected("a number above zero such as {example}")
  }

  @advance()
  number
}

pub fn Tokens.positive_percentage(edit self, example: Str) -> Fraction {
  meaning = copy @peek().meaning
  if meaning is not :percentage(number) or not number.is_positive() {
    fail @expected("a percentage above zero such as {example}")
  }

  @advance()
  number
}

// Reads a length of time, such as "2 months" or "1 year", if one comes next.
pub fn Tokens.eat_months(edit self) -> MonthCount? {
  if @peek().meaning is not :number(_) { return none }
  months_each = match @peek(1).text {
    "month" | "months" => 1
    "year" | "years" => 12
    else => return none
  }

  count =
    @peek().text.replace(",", "").to_int() else fail @expected("a whole number of months or years")
  months = MonthCount.of(i128(count) * months_each)
    else fail Problem(@peek().at, "that's longer than the calendar")
  @position += 2
  months
}

// Reads a phrase such as "to 0.01 half up".
pub fn Tokens.money_rounding(edit self) -> Rounding {
  @need("to")
  step = @positive_number("0.01")
  @rounding_to(step)
}

// Reads the mode that follows a step, such as "half up".
pub fn Tokens.rounding_to(edit self, step: Fraction) -> Rounding {
  mode = @choose(Mode.all, each_mode => Text(each_mode.words))

  // allow(slow-guard): it's one comparison for each rounding that a lease names.
  Rounding { step, mode }
}
