import ./helpers { assuming, date, month }

const header = "index,month,value,published\n"

fn refusal(text: Str) -> Text {
  _ = read(text) catch e { return "{e.line}: {e.message}" }
  "accepted"
}

test "a figure can be used from the day that it's published" {
  figures = read("{header}RPI,2024-01,378.0,2024-02-14\nCPI,2024-01,131.5,2024-02-15\n")
  january = month("2024-01")
  expect figures.for_review("RPI", january, date("2024-02-14")).value == fraction.whole(378)
  expect figures.for_review("CPI", january, date("2024-02-14")) fails :too_late(_)
  expect figures.for_review("RPI", january, date("2023-12-31")) fails :too_late(_)
  expect figures.for_review("RPI", month("2024-02"), date("2030-01-01")) fails :missing
}

test "a spreadsheet's export is read" {
  figures = read(
    "\u{feff}Published, Index ,Note,Month,Value\r\n2024-02-14, RPI,\"a, b\",2024-01, 378\r\n,,,,\r\n"
  )
  expect figures.for_review("RPI", month("2024-01"), date("2024-03-01")).value.text() == "378"
}

test "a bad row is refused with its line" {
  expect refusal(each("", "index,month,value\n"))
    == "1: the first line must be index,month,value,published"
  expect refusal("{header},2024-01,1,2024-02-14") == "2: the index has no name"
  expect refusal("{header}\nRPI,2024-13,1,2024-02-14")
    == "3: in the month column, expected a month such as 2024-01, but found '2024-13'"
  expect refusal("{header}RPI,2024-01,1,2024-02-30").starts_with("2: in the published column")
  expect refusal("{header}RPI,2024-01,{each("0", "-1", "", "n/a")},2024-02-14")
    .starts_with("2: in the value column")
  expect refusal("{header}RPI,2024-01,1,2023-02-14")
    == "2: RPI for 2024-01 can't have been published on 2023-02-14, before that month"
  expect refusal("{header}RPI,2024-01,1,2024-02-14\nRPI,2024-01,2,2024-02-14")
    == "3: RPI for 2024-01 is given twice with the publication date 2024-02-14"
  expect refusal("{header}RPI,2024-01,{each("1", "1,020.5,2024-02-14")}")
    == "2: a row has a different number of cells than the header"
}

test "an index's name must match exactly" {
  figures = read("{header}RPI,2024-01,378,2024-02-14")
  expect figures.for_review(
    each("rpi", "RP", "RPIX"),
    month("2024-01"),
    date("2024-03-01"),
  ) fails :missing
}

test "a figure may be published on its month's first day, but no sooner" {
  expect refusal("{header}RPI,2024-01,1,2024-01-01") == "accepted"
  expect refusal("{header}RPI,2024-01,1,2023-12-31").ends_with("before that month")
}

test "a second column of publication dates is refused, so neither is picked" {
  expect refusal("index,month,value,published, Published\n") == "1: two columns have the same name"
}

test "extra columns are ignored, even if they have the same name" {
  expect refusal(
    "index,month,value,% change,% change,published\nRPI,2024-01,378,-0.3,4.9,2024-02-14"
  ) == "accepted"
}

type ExtraHeading = note | capital_note | blank | near_miss

data ExtraColumn { heading: ExtraHeading, place: u8 }

test "extra columns make no difference to the figure, wherever they are" (
  extras: List<ExtraColumn>,
) {
  var names: List<Text> = ["index", "month", "value", "published"]
  var cells: List<Text> = ["RPI", "2024-01", "378", "2024-02-14"]
  for extra in extras {
    at = Int(extra.place) % (names.size + 1)
    cells.insert(at, "1")
    names.insert(at, match extra.heading {
      :note => "note"
      :capital_note => " Note"
      :blank => ""
      :near_miss => "values"
    })
  }

  figures = read("{names.join(",")}\n{cells.join(",")}\n")
  expect figures.for_review("RPI", month("2024-01"), date("2024-02-14")) == Figure {
    index: "RPI",
    month: month("2024-01"),
    value: fraction.whole(378),
    published: date("2024-02-14"),
  }
}

// RPI's latest month is neither its last row nor the last to be published.
const to_december = """
  index,month,value,published
  RPI,2023-12,200,2024-01-31
  RPI,2023-10,190,2024-06-01
  CPI,2024-05,130,2024-06-19
  """

fn estimated(index: Str, measured: Str, review: Str) -> Estimate? {
  assuming(to_december, ["RPI=6%"]).estimate_for_review(index, month(measured), date(review))
}

test "an estimate starts from its own index's latest month" {
  expect estimated("RPI", "2025-03", "2030-01-01") == Estimate {
    month: month("2025-03"),
    value: fraction.ratio(21_518, 100),
    expected: date("2025-04-30"),
    latest: read(to_december).for_review("RPI", month("2023-12"), date("2024-01-31")),
  }
}

test "nothing is estimated up to the latest month, or with no assumption" {
  expect estimated("RPI", each("2023-09", "2023-10", "2023-11", "2023-12"), "2030-01-01") is none
  expect estimated(each("CPI", "rpi"), "2025-03", "2030-01-01") is none
}

test "an estimate can be used from the day that it's expected" {
  expect estimated("RPI", "2024-01", "2024-02-29")?.expected == date("2024-02-29")
  expect estimated("RPI", "2024-01", "2024-02-28") fails Unavailable.expected_too_late(
    date("2024-02-29")
  )

  // A short month on the way doesn't pull the later dates forward.
  expect estimated("RPI", "2024-02", "2024-03-30") fails Unavailable.expected_too_late(
    date("2024-03-31")
  )
  expect estimated("RPI", "9999-12", "9998-12-31") fails Unavailable.expected_too_late(none)
}

test "an index needs a figure to have an assumption" {
  expect assuming(to_december, ["RPI=3%", "RIP=3%"]) fails UnknownIndex { index: "RIP" }
}

const revised_twice = """
  index,month,value,published
  RPI,2024-01,202,2024-04-10
  RPI,2024-01,205,2024-06-12
  RPI,2023-12,199,2024-07-01
  RPI,2024-01,200,2024-02-14

  """

test "a review uses the newest publication by its date" {
  (review, value, published) = each(
    ("2024-02-14", 200, "2024-02-14"),
    ("2024-04-09", 200, "2024-02-14"),
    ("2024-04-10", 202, "2024-04-10"),
    ("2024-06-11", 202, "2024-04-10"),
    ("2024-06-12", 205, "2024-06-12"),
    ("9998-12-31", 205, "2024-06-12"),
  )

  figure = read(revised_twice).for_review("RPI", month("2024-01"), date(review))
  expect figure.value == fraction.whole(value) and figure.published == date(published)
}

test "if every publication is late, the first is the one that's named" {
  expect read(revised_twice)
    .for_review("RPI", month("2024-01"), date("2024-02-13")) fails Unavailable.too_late(
      date("2024-02-14")
    )
}

test "a second row with the same publication date is refused, even if it agrees" {
  published = each("2024-02-14", "2024-04-10", "2024-06-12")
  expect refusal("{revised_twice}RPI,2024-01,{each(200, 202, 205)},{published}")
    == "6: RPI for 2024-01 is given twice with the publication date {published}"
  expect refusal("{revised_twice}{each("CPI,2024-01", "RPI,2023-12")},1,{published}") == "accepted"
}

test "a revision is checked like any other row" {
  expect refusal("{revised_twice}RPI,2024-01,0,2024-03-01").starts_with("6: in the value column")
  expect refusal("{revised_twice}RPI,2024-01,1,2023-12-31").ends_with("before that month")
}

test "an estimate starts from the newest value by its review, and is due as if unrevised" {
  (review, value) = each(("2024-03-14", "201"), ("2024-04-10", "203.01"), ("2025-01-01", "206.025"))
  estimate =
    assuming(revised_twice, ["RPI=6%"]).estimate_for_review("RPI", month("2024-02"), date(review))
  expect estimate?.value == fraction.read(value)
  expect estimate?.expected == date("2024-03-14")
}

// Pieces of an index's name, and what each counts as when two names are compared.
table Piece      | text: Str | counts_as: Str {
  capital        | "R"       | "r"
  small          | "r"       | "r"
  space          | " "       | ""
  no_break_space | "\u{a0}"  | ""
  hyphen         | "-"       | "-"
  capital_accent | "À"       | "À"
  small_accent   | "à"       | "à"  // Its last byte is also a no-break space's.
}

test "the first row whose name is another spelling of an earlier one is refused" (
  drawn: List<[Piece; 3]>,
) {
  var text = Text(header), earlier = List<(Text, Text)>(), expected = "accepted"
  for at, pieces in drawn.filter(pieces => pieces.any(piece => piece != :space)) {
    written = pieces.map(piece => piece.text).join("")
    name = written.trim()
    counts_as = pieces.map(piece => piece.counts_as).join("")
    text.add("{written},{(at + 1).zero_pad(4)}-01,1,9999-01-01\n")
    if expected == "accepted"
        and earlier.first_where(one => one.0 != name and one.1 == counts_as) is some((other, _)) {
      expected = "{at + 2}: the index '{name}' differs from the earlier '{other}' only in capitals, spaces or no-break spaces"
    }

    earlier.push((Text(name), counts_as))
  }

  expect refusal(text) == expected
}
