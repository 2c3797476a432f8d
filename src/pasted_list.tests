// Lists that are written out by hand. generated_lists.tests has the generated ones.

pub fn summary(text: Str) -> List<Text> {
  read(text).map(it => {
    Details { rim, context, tray, description } = it.details
    "{it.number}|{rim}|{context}|{tray}|{description}"
  })
}

// What holds for any list.

test "a row that's wrong is named" {
  (second_row, start) = each(
    ("2", "give a number and then a rim"),
    ("0,5", "a sherd number is"),
    ("2a,5", "a sherd number is"),
    ("2,100.1", "a rim is"),
    ("2,-1", "a rim is"),
    ("2,1.25", "a rim is"),
    ("2,%", "a rim is"),
    ("2,5,a,b,c,d", "there are more than 5"),
    ("2,5,\"a", "a quotation mark"),
    ("01,5", "sherd 1 is listed twice"),
  )
  expect read("1,5\n{second_row}") fails e and e.message.starts_with("Row 2: {start}")
}

test "of several faults, one in punctuation is named first, and a quotation mark before a comma" {
  (list, start) = each(
    ("1, 200\n2, 5, \"", "Row 2: a quotation mark stands alone"),
    ("1, 5\n\n2, 200", "Row 3: a rim is"),
    (`1, 12,5, ‘Pit 4, north’, "`, "Row 1: a quotation mark stands alone"),
    ("1, 12,5, ‘Pit 4, north’", "Row 1: a quotation mark closes in a later cell"),
    (`1, 12,5, 3" bowl`, "Row 1: a quotation mark is out of place"),
  )
  expect read(list) fails e and e.message.starts_with(start)
}

test "a place has up to 60 characters, and a description up to 500" {
  (place, words) = ("é".repeat(60), "é".repeat(500))
  expect summary("1, 5, {place}, {place}, {words}") == ["1|5.0|{place}|{place}|{words}"]
  expect read(each("1, 5, é{place}, {place}", "1, 5, {place}, é{place}")) fails e
    and e.message.contains("keep where it was found and where it's kept to 60 characters each")
  expect read("1, 5, , , é{words}") fails e
    and e.message.contains("keep the description to 500 characters")
}

test "only blank cells may follow the fifth" {
  expect summary("1, 5, a, b, c, , ,") == ["1|5.0|a|b|c"]
  expect read("1, 5, a, b, c, , d") fails e and e.message.contains("more than 5 columns")
}

expect read(" \n") fails e and e.message == "Paste at least one sherd."

test "a mistyped first row isn't taken for a heading" {
  expect read(each("1a,5\n2,5", "l,5\n2,5")) fails e and e.message.starts_with("Row 1:")
}

test "a first row that has lost its number, or has other digits, isn't taken for a heading" {
  first_row = each("\t\tPit 4", "l\t\tPit 4", "１\t５")
  expect read("{first_row}\n2\t5") fails e and e.message.starts_with("Row 1:")
}

// Rows that are copied from a spreadsheet.

test "a spreadsheet's rows are read, without its heading or its blank rows" {
  pasted =
    "Sherd\tRim\tContext\r\n007\t12,5 %\tPit 4\tTray A\tRed, burnished\r\n\t\t\r\n8\t\tPit 5\r\n"
  expect summary(pasted) == ["7|12.5|Pit 4|Tray A|Red, burnished", "8|0.0|Pit 5||"]
}

expect summary("1\t5\t\t\t\"Red\nslip\"\n2\t6") == ["1|5.0|||Red\nslip", "2|6.0|||"]

test "two ditto marks don't swallow what's between them" {
  dittos = each("2\t6\tPit 4\tTray A\t\"\n3\t7\tPit 4\tTray A\t\"", "2\t6\t\"\t\"\tGray")
  expect read("1\t5\tPit 4\tTray A\tRed\n{dittos}\n4\t8") fails e
    and e.message.starts_with("Row 2: a quotation mark")
}

// Typed rows, and their straight double quotation marks.

test "typed rows have commas, and quotes around a cell that has one" {
  expect summary("1, 100\n\n2,0,,,\"Gray, sandy\"") == ["1|100.0|||", "2|0.0|||Gray, sandy"]
}

test "spaces around a quoted cell are ignored" {
  expect summary(`17, 5, Pit, Tray, "red, burnished"`) == ["17|5.0|Pit|Tray|red, burnished"]
  expect summary(`17, 5, "Pit 4, north" , Tray A, "red, burnished"`)
    == ["17|5.0|Pit 4, north|Tray A|red, burnished"]
}

expect summary(`1,5,"Pit 4,",", left"`) == ["1|5.0|Pit 4,|, left|"]

test "a typed ditto mark is refused, even if two look like one quoted cell" {
  second_row = each(`19, 5, ", ", grey`, `19, 5, ", Tray B, "`, `19, 5, "`, `19,5,",",grey`)
  expect read("18, 5, Pit 4, Tray A\n{second_row}") fails e
    and e.message.starts_with("Row 2: a quotation mark")
}

// Lines that end as on an old Mac aren't read as one row, or cut short.
expect read(each("1, 5\r2, 6", "1, 5,\r\"2\", 6")) fails e and e.message.starts_with("Row 1:")

test "a row may end with one or two carriage returns" {
  expect summary(`1, 5, "Pit 4"` + each("\r", "\r\r", "\r\r\n")) == ["1|5.0|Pit 4||"]
}

// Other quotation marks in a typed row.

test "curly quotation marks around a comma don't split a cell in two" {
  expect read("17, 5, “Pit 4, north”, Tray A") fails e
    and e.message.starts_with("Row 1: a quotation mark")
  expect summary("17, 5, “Old” pit, Tray A, 5” wide") == ["17|5.0|“Old” pit|Tray A|5” wide"]
}

test "a quotation around a comma is refused, whichever marks it has" {
  quoted = each(
    "‘Pit 4, layer 2’",
    "„Pit 4, layer 2“",
    "”Pit 4, layer 2”",
    "«Pit 4, layer 2»",
    "« Pit 4, layer 2 »",
    "Pit “4, layer 2”",
    "'Pit 4, layer 2'",
    "“Pit ‘4’, layer 2”",
  )
  expect read("100, 5\n101, 10, {quoted}, Tray A") fails e
    and e.message.starts_with("Row 2: a quotation mark")
    and e.message.contains("put straight double ones")
}

test summary {
  "101, 10, Potter’s field, Tray A, potters’ mark" => ["101|10.0|Potter’s field|Tray A|potters’ mark"]
  "102, 10, Trench '98, Box '98"                   => ["102|10.0|Trench '98|Box '98|"]
  "103, 10, ‘Pit 4’, Tray A, stamped «OF VITA»"    => ["103|10.0|‘Pit 4’|Tray A|stamped «OF VITA»"]
  `104, 10, "‘Pit 4, layer 2’", Tray A`            => ["104|10.0|‘Pit 4, layer 2’|Tray A|"]
  "105\t10\t‘Pit 4\tlayer 2’"                      => ["105|10.0|‘Pit 4|layer 2’|"]
}

test "an apostrophe can be mistaken for a quotation mark, unless straight double ones hold its cell" {
  expect read("1, 5, Trench '98, potters’ tray") fails e and e.message.contains("an apostrophe")
  expect summary(`1, 5, "Trench '98", "potters’ tray"`) == ["1|5.0|Trench '98|potters’ tray|"]
  expect summary("1, 5, “potters’ field, north”") == ["1|5.0|“potters’ field|north”|"]
  expect summary(`1, 5, "“potters’ field, north”"`) == ["1|5.0|“potters’ field, north”||"]
}

// Commas inside a typed number.

test "a context may be a number, whether or not the commas have spaces" {
  expect summary(each("101, 12, 5", "101,12,5")) == ["101|12.0|5||"]
}

test "a comma inside a typed number doesn't start a new cell" {
  expect read(each("101, 12,5, Pit 4", "101, 12,5", "1,001, 12.5, Pit 4")) fails e
    and e.message.starts_with("Row 1: a comma")
}

test "quotes neither hide a comma inside a number nor make one up" {
  expect read(each(`1,001, "12.5", "Pit 4"`, `101,12,5, "Pit 4, north"`)) fails e
    and e.message.starts_with("Row 1: a comma")
  expect summary(each(`101, 100, "4, north"`, `101,100,"4, north"`)) == ["101|100.0|4, north||"]
}

test "no-break spaces neither hide a comma inside a number nor get a quoted cell refused" {
  space = each("\u{a0}", "\u{202f}", "\u{2009}", "\u{3000}")
  for row in ["103,␣12,5,␣Pit 4", "777,010,␣12.5"] {
    expect read(row.replace("␣", space)) fails e
      and e.message.starts_with("Row 1: a comma is inside a number")
  }

  expect summary(`103,␣12.5,␣"Pit 4, layer 2",␣Tray␣A`.replace("␣", space))
    == ["103|12.5|Pit 4, layer 2|Tray{space}A|"]
}

test "a space after a number doesn't hide its thousands comma" {
  expect read(each("777,010 , 12.5", "777,010\u{a0}, 12.5")) fails e
    and e.message.starts_with("Row 1: a comma is inside a number")
}
