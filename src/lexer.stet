// Splits a lease into tokens. Line breaks count as spaces, and # starts a comment.
import scan { Scanner }
import time { Date, YearMonth }
import ./fraction { Fraction }
import ./problem { Problem }

pub type Meaning =
  | word
  | symbol
  | quoted(Text)
  | number(Fraction)
  | percentage(Fraction)
  | date(Date)
  | month(YearMonth)
  | end_of_file

pub data Token { at: Size, text: Text, meaning: Meaning }

// 50,950 could be 50 and 950, but nobody would write 50,000 for 50 and 0.
pub fn Token.could_be_several_numbers(self) -> Bool {
  @meaning is :number(_) | :percentage(_)
    and @text.split(',').list()[1..].any(group => not group.starts_with("0"))
}

const word_bytes = ascii_set_where(c => c is 'a'..='z' | 'A'..='Z' | '0'..='9' | '_')
const digits = ascii_set("0123456789")
const date_bytes = ascii_set("0123456789-")
const quote_ends = ascii_set("\"\r\n")

// A symbol comes before any that it begins with.
const symbols: List<Text> = [
  "<=", ">=", "<>", "<", ">", "=", "+", "-", "*", "/", "(", ")", "[", "]", ",",
]

// An editor may start a new line at any of these, but only LF ends a comment.
const unusual_breaks: List<Text> = ["\r", "\u{b}", "\u{c}", "\u{85}", "\u{2028}", "\u{2029}"]

// The last token is always the end of the file.
pub fn split(source: Str) -> List<Token> {
  var input = scan.new(source, scan.Comments { line: "#" }), tokens = List<Token>()
  while skip_to_token(edit input) is some(first) {
    at = input.offset()
    meaning = read_token(edit input, first)
    tokens.push(Token { at, text: input.text_since(at), meaning })
  }

  tokens.push(Token { at: source.trim_end().size, text: "", meaning: :end_of_file })
  tokens
}

// Skips spaces and comments, and returns the next token's first byte.
fn skip_to_token(edit input: Scanner) -> u8? {
  var at = input.offset()
  first = input.skip_to_token()
  for line in input.text_since(at).split('\n') {
    if line.find('#') is some(start) { check_comment(line[start..], at + start) }
    at += line.size + 1
  }

  first
}

// Otherwise a cap or a whole clause could be on the screen, and yet be left out of the schedule.
fn check_comment(comment: Str, at: Size) {
  for line_break in unusual_breaks {
    (shown, hidden) = comment.cut_text(line_break)
    if hidden is some(rest) and not rest.is_blank() {
      fail Problem(
        at + shown.size,
        "this comment ends with an unusual line break, which would hide what follows; save the file with LF or CR LF",
      )
    }
  }
}

fn read_token(edit input: Scanner, first: u8) -> Meaning {
  if first.is_digit() {
    return if starts_like_a_date(input.rest) {
      read_date(edit input)
    } else {
      read_number(edit input)
    }
  }

  if first == '"' { return read_quoted(edit input) }
  if not input.eat_while(word_bytes).is_empty() { return :word }
  for symbol in symbols {
    if input.eat(symbol) { return :symbol }
  }

  stray = input.peek() else panic("there's a token here")
  fail Problem(
    input.offset(),
    "unexpected character '{stray}' (U+{Int(stray).hex(4).upper_ascii()})",
  )
}

fn starts_like_a_date(text: [u8]) -> Bool {
  text.size > 5 and text.skip(0, digits) == 4 and text[4] == '-' and text[5].is_digit()
}

fn read_date(edit input: Scanner) -> Meaning {
  at = input.offset()
  text = input.eat_while(date_bytes)
  if Date.parse(text) is some(date) { return :date(date) }
  if YearMonth.parse(text) is some(month) { return :month(month) }
  fail Problem(at, "{text} isn't a real date or month; to subtract, put spaces around the minus")
}

// A comma between digits always separates thousands. Otherwise max(rent, 50,000) could be taken
// for the largest of three values.
fn read_number(edit input: Scanner) -> Meaning {
  at = input.offset()
  input.skip_while(digits)
  while input.rest.bytes is [',' | '.', next, ..] and next.is_digit() {
    _ = input.next()
    input.skip_while(digits)
  }

  text = input.text_since(at)
  if not has_tidy_commas(text) {
    fail Problem(
      at,
      "the commas in {text} don't mark thousands; use a point for decimals, or a space after a comma in a list",
    )
  }

  value = fraction.read(text.replace(",", "")) else fail Problem(at, "can't read the number {text}")
  if input.eat("%") { :percentage(value.times(fraction.ratio(1, 100))) } else { :number(value) }
}

fn has_tidy_commas(number: Str) -> Bool {
  if not number.has(',') { return true }
  (units, decimals) = number.cut('.')
  groups = units.split(',').list()
  not (decimals else "").has(',')
    and not units.starts_with("0")
    and groups[0].size <= 3
    and groups[1..].all(group => group.size == 3)
}

fn read_quoted(edit input: Scanner) -> Meaning {
  at = input.offset()
  _ = input.eat("\"")
  text = input.eat_until_one_of(quote_ends)
  if not input.eat("\"") { fail Problem(at, "this quote isn't closed on its line") }
  if text.char_list().any(c => c.is_unsafe_to_print()) {
    fail Problem(at, "a name in quotes can't hold a control character")
  }

  :quoted(text)
}
