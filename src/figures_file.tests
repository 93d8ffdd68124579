import ./figures { Figure }
import ./helpers { date, header, month, revised_twice }

fn refusal(text: Str) -> Text {
  _ = read(text) catch e { return "{e.line}: {e.message}" }
  "accepted"
}

test "a spreadsheet's export is read" {
  figures = read(
    "\u{feff}Published, Index ,Note,Month,Value\r\n2024-02-14, RPI,\"a, b\",2024-01, 378\r\n,,,,\r\n"
  )
  expect figures.for_review("RPI", month("2024-01"), date("2024-03-01")).value.text() == "378"
}

test "a bad row is refused with its line" {
  expect refusal(each("", "index,month,value\n"))
    == "1: the first line must be index,month,value,published"
  expect refusal("{header},2024-01,1,2024-02-14") == "2: the index has no name"
  expect refusal("{header}\nRPI,2024-13,1,2024-02-14")
    == "3: in the month column, expected a month such as 2024-01, but found '2024-13'"
  expect refusal("{header}RPI,2024-01,1,2024-02-30").starts_with("2: in the published column")
  expect refusal("{header}RPI,2024-01,{each("0", "-1", "", "n/a")},2024-02-14")
    .starts_with("2: in the value column")
  expect refusal("{header}RPI,2024-01,1,2023-02-14")
    == "2: RPI for 2024-01 can't have been published on 2023-02-14, before that month"
  expect refusal("{header}RPI,2024-01,1,2024-02-14\nRPI,2024-01,2,2024-02-14")
    == "3: RPI for 2024-01 is given twice with the publication date 2024-02-14"
  expect refusal("{header}RPI,2024-01,{each("1", "1,020.5,2024-02-14")}")
    == "2: a row has a different number of cells than the header"
}

test "a figure may be published on its month's first day, but no sooner" {
  expect refusal("{header}RPI,2024-01,1,2024-01-01") == "accepted"
  expect refusal("{header}RPI,2024-01,1,2023-12-31").ends_with("before that month")
}

test "a second column of publication dates is refused, so neither is picked" {
  expect refusal("index,month,value,published, Published\n") == "1: two columns have the same name"
}

test "extra columns are ignored, even if they have the same name" {
  expect refusal(
    "index,month,value,% change,% change,published\nRPI,2024-01,378,-0.3,4.9,2024-02-14"
  ) == "accepted"
}

type ExtraHeading = note | capital_note | blank | near_miss

data ExtraColumn { heading: ExtraHeading, place: u8 }

test "extra columns make no difference to the figure, wherever they are" (
  extras: List<ExtraColumn>,
) {
  var names: List<Text> = ["index", "month", "value", "published"]
  var cells: List<Text> = ["RPI", "2024-01", "378", "2024-02-14"]
  for extra in extras {
    at = Int(extra.place) % (names.size + 1)
    cells.insert(at, "1")
    names.insert(at, match extra.heading {
      :note => "note"
      :capital_note => " Note"
      :blank => ""
      :near_miss => "values"
    })
  }

  figures = read("{names.join(",")}\n{cells.join(",")}\n")
  expect figures.for_review("RPI", month("2024-01"), date("2024-02-14")) == Figure {
    index: "RPI",
    month: month("2024-01"),
    value: fraction.whole(378),
    published: date("2024-02-14"),
  }
}

test "a second row with the same publication date is refused, even if it agrees" {
  published = each("2024-02-14", "2024-04-10", "2024-06-12")
  expect refusal("{revised_twice}RPI,2024-01,{each(200, 202, 205)},{published}")
    == "6: RPI for 2024-01 is given twice with the publication date {published}"
  expect refusal("{revised_twice}{each("CPI,2024-01", "RPI,2023-12")},1,{published}") == "accepted"
}

test "a revision is checked like any other row" {
  expect refusal("{revised_twice}RPI,2024-01,0,2024-03-01").starts_with("6: in the value column")
  expect refusal("{revised_twice}RPI,2024-01,1,2023-12-31").ends_with("before that month")
}

// Pieces of an index's name, and what each counts as when two names are compared.
table Piece      | text: Str | counts_as: Str {
  capital        | "R"       | "r"
  small          | "r"       | "r"
  space          | " "       | ""
  no_break_space | "\u{a0}"  | ""
  hyphen         | "-"       | "-"
  capital_accent | "À"       | "À"
  small_accent   | "à"       | "à"  // Its last byte is also a no-break space's.
}

test "the first row whose name is another spelling of an earlier one is refused" (
  drawn: List<[Piece; 3]>,
) {
  var text = Text(header), earlier = List<(Text, Text)>(), expected = "accepted"
  for at, pieces in drawn.filter(pieces => pieces.any(piece => piece != :space)) {
    written = pieces.map(piece => piece.text).join("")
    name = written.trim()
    counts_as = pieces.map(piece => piece.counts_as).join("")
    text.add("{written},{(at + 1).zero_pad(4)}-01,1,9999-01-01\n")
    if expected == "accepted"
        and earlier.first_where(one => one.0 != name and one.1 == counts_as) is some((other, _)) {
      expected = "{at + 2}: the index '{name}' differs from the earlier '{other}' only in capitals, spaces or no-break spaces"
    }

    earlier.push((Text(name), counts_as))
  }

  expect refusal(text) == expected
}
