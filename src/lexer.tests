import ./fraction { ratio, whole }
import ./helpers { date, month }

fn meanings(source: Str) -> List<Meaning> {
  tokens = split(source)
  tokens[..tokens.size - 1].map(token => token.meaning)
}

fn refusal(source: Str) -> Text {
  _ = split(source) catch e { return e.located(source) }
  "accepted"
}

test "each kind of token" {
  expect meanings("cap 2.5% # a comment\n 1,200.50 2024-02-29,2024-02 <= \"Unit #4\"") == [
    :word,
    :percentage(ratio(1, 40)),
    :number(ratio(2401, 2)),
    :date(date("2024-02-29")),
    :symbol,
    :month(month("2024-02")),
    :symbol,
    :quoted("Unit #4"),
  ]
}

test "a comma separates thousands unless a space follows it" {
  expect meanings("50,000") == [:number(whole(50_000))]
  expect meanings("50, 100") == [:number(whole(50)), :symbol, :number(whole(100))]
  expect refusal(each("2,5%", "0,125", "1234,567", "1,0000", "1.000,500"))
    .starts_with("1:1: the commas in")
}

test "a bad token is refused where it stands" {
  expect refusal("\n  2023-02-29").starts_with("2:3: 2023-02-29 isn't a real date or month")
  expect refusal("1.2.3") == "1:1: can't read the number 1.2.3"
  expect refusal("rent £5") == "1:6: unexpected character '£' (U+00A3)"
  expect refusal("\"a\nb\"") == "1:1: this quote isn't closed on its line"
  expect refusal("\"a\u{1b}\"") == "1:1: a name in quotes can't hold a control character"
}

test "a comment can't hide what an editor shows on the next line" {
  line_break = each("\r", "\u{b}", "\u{c}", "\u{85}", "\u{2028}", "\u{2029}")
  expect refusal("change 9%\n  # agreed{line_break}cap 5%{each("", "\nend")}")
    == "2:11: this comment ends with an unusual line break, which would hide what follows; save the file with LF or CR LF"

  expect meanings("# one\r\n\r1 # two{line_break} \n2\r3 # three{line_break}").size == 3
}

test "a number may have 5,000 digits" {
  expect refusal("0.{"1".repeat(4999)} {"9".repeat(5000)}") == "accepted"
  expect refusal("9".repeat(5001)).starts_with("1:1: can't read the number")
}
