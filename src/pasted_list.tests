fn summary(text: Str) -> List<Text> {
  read(text).map(it => {
    Details { rim, context, tray, description } = it.details
    "{it.number}|{rim}|{context}|{tray}|{description}"
  })
}

test "a spreadsheet's rows are read, without its heading or its blank rows" {
  pasted =
    "Sherd\tRim\tContext\r\n007\t12,5 %\tPit 4\tTray A\tRed, burnished\r\n\t\t\r\n8\t\tPit 5\r\n"
  expect summary(pasted) == ["7|12.5|Pit 4|Tray A|Red, burnished", "8|0.0|Pit 5||"]
}

test "typed rows have commas, and quotes around a cell that has one" {
  expect summary("1, 100\n\n2,0,,,\"Gray, sandy\"") == ["1|100.0|||", "2|0.0|||Gray, sandy"]
}

test "spaces around a quoted cell are ignored" {
  expect summary(`17, 5, Pit, Tray, "red, burnished"`) == ["17|5.0|Pit|Tray|red, burnished"]
  expect summary(`17, 5, "Pit 4, north" , Tray A, "red, burnished"`)
    == ["17|5.0|Pit 4, north|Tray A|red, burnished"]
}

test "a typed ditto mark is refused, even if two look like one quoted cell" {
  second_row = each(`19, 5, ", ", grey`, `19, 5, ", Tray B, "`, `19, 5, "`, `19,5,",",grey`)
  expect read("18, 5, Pit 4, Tray A\n{second_row}") fails e
    and e.message.starts_with("Row 2: a quotation mark")
}

test "quotes neither hide a comma inside a number nor make one up" {
  expect read(each(`1,001, "12.5", "Pit 4"`, `101,12,5, "Pit 4, north"`)) fails e
    and e.message.starts_with("Row 1: a comma")
  expect summary(each(`101, 100, "4, north"`, `101,100,"4, north"`)) == ["101|100.0|4, north||"]
}

expect summary(`1,5,"Pit 4,",", left"`) == ["1|5.0|Pit 4,|, left|"]

// Lines that end as on an old Mac aren't read as one row, or cut short.
expect read(each("1, 5\r2, 6", "1, 5,\r\"2\", 6")) fails e and e.message.starts_with("Row 1:")

test "curly quotation marks around a comma don't split a cell in two" {
  expect read("17, 5, “Pit 4, north”, Tray A") fails e
    and e.message.starts_with("Row 1: a quotation mark")
  expect summary("17, 5, “Old” pit, Tray A, 5” wide") == ["17|5.0|“Old” pit|Tray A|5” wide"]
}

test "a row that's wrong is named" {
  (second_row, start) = each(
    ("2", "give a number and then a rim"),
    ("0,5", "a sherd number is"),
    ("2a,5", "a sherd number is"),
    ("2,100.1", "a rim is"),
    ("2,-1", "a rim is"),
    ("2,1.25", "a rim is"),
    ("2,%", "a rim is"),
    ("2,5,a,b,c,d", "there are more than 5"),
    ("2,5,\"a", "a quotation mark"),
    ("01,5", "sherd 1 is listed twice"),
  )
  expect read("1,5\n{second_row}") fails e and e.message.starts_with("Row 2: {start}")
}

test "a mistyped first row isn't taken for a heading" {
  expect read(each("1a,5\n2,5", "l,5\n2,5")) fails e and e.message.starts_with("Row 1:")
}

test "a first row that has lost its number, or has other digits, isn't taken for a heading" {
  first_row = each("\t\tPit 4", "l\t\tPit 4", "１\t５")
  expect read("{first_row}\n2\t5") fails e and e.message.starts_with("Row 1:")
}

test "two ditto marks don't swallow what's between them" {
  dittos = each("2\t6\tPit 4\tTray A\t\"\n3\t7\tPit 4\tTray A\t\"", "2\t6\t\"\t\"\tGray")
  expect read("1\t5\tPit 4\tTray A\tRed\n{dittos}\n4\t8") fails e
    and e.message.starts_with("Row 2: a quotation mark")
}

expect summary("1\t5\t\t\t\"Red\nslip\"\n2\t6") == ["1|5.0|||Red\nslip", "2|6.0|||"]

test "a context may be a number, whether or not the commas have spaces" {
  expect summary(each("101, 12, 5", "101,12,5")) == ["101|12.0|5||"]
}

test "a comma inside a typed number doesn't start a new cell" {
  expect read(each("101, 12,5, Pit 4", "101, 12,5", "1,001, 12.5, Pit 4")) fails e
    and e.message.starts_with("Row 1: a comma")
}

expect read(" \n") fails e and e.message == "Paste at least one sherd."

test "no text makes it panic" (text: Text) {
  _ = read(text) catch _ { return }
}

// What people put in a cell of words. A spreadsheet copies a quotation mark just as it is.
table Words | text: Str {
  plain     | "Pit 4"
  blank     | ""
  numbered  | "5"
  ditto     | "\""
  opening   | "\"Samian"
  closing   | "wide 5\""
  quoting   | "\"Samian\" ware"
}

type NumberStyle = plain | padded | with_commas | mistyped | missing
type RimStyle = plain | with_comma | with_sign | blank

data Written { number: NumberStyle, rim: Rim, rim_style: RimStyle, words: [Words; 3] }

type Sheet = List<Written> where 1 <= it.size <= 4

fn Written.meant_rim(self) -> Rim {
  if @rim_style is :blank { 0 } else { @rim }
}

fn Written.cells(self, number: Int) -> List<Text> {
  number_cell: Text = match @number {
    :plain => "{number}"
    :padded => number.zero_pad(6)
    :with_commas => number.with_commas()
    :mistyped => "l"
    :missing => ""
  }

  rim_cell: Text = match @rim_style {
    :plain => "{@rim}"
    :with_comma => "{@rim}".replace(".", ",")
    :with_sign => "{@rim}%"
    :blank => ""
  }

  [number_cell, rim_cell] + @words.map(it => Text(it.text))
}

// Typed, `"Samian, wide 5"` is one quoted cell, just as `"red, burnished"` is.
fn Written.meant_words(self, is_typed: Bool) -> List<Text> {
  texts = @words.map(it => Text(it.text))
  if is_typed
      and @words.find(:opening) is some(first)
      and @words[first..].find(:closing) is some(more) {
    quoted = texts[first..=first + more].join(", ").replace("\"", "")
    return texts[..first] + [quoted] + texts[first + more + 1..] + List<Text>.filled(more, "")
  }

  texts
}

fn Written.is_clear(self) -> Bool {
  @number is :plain | :padded
    and @rim_style is not :with_comma
    and not @words.any(it => it.text.has('"'))
}

test "a list is read just as it was meant or is refused, and a clear one isn't refused" (
  sheet: Sheet,
  is_typed: Bool,
) {
  var lines = List<Text>(), meant = List<Text>()
  for i, row in sheet {
    cells = row.cells(1001 + i)
    lines.push(cells.join(if is_typed { ", " } else { "\t" }))
    if cells.all(cell => cell.is_empty()) { continue }
    meant.push("{1001 + i}|{row.meant_rim()}|{row.meant_words(is_typed).join("|")}")
  }

  found = summary(lines.join("\n")) catch _ {
    expect not sheet.all(row => row.is_clear())
    return
  }

  expect found == meant
}

// A typist doubles a quotation mark inside a quoted cell, and never quotes a ditto mark.
table Phrase | text: Str {
  plain      | "Pit 4"
  blank      | ""
  numbered   | "5"
  listing    | "red, burnished"
  counting   | "4, north,2"
  quoting    | "\"Samian\", wide 5\""
  ditto      | "\""
}

type Spaces = Int where 0 <= it <= 2
type Quotes = bare | straight(before: Spaces, after: Spaces) | curly

data Typed {
  has_thousands: Bool,
  rim: Rim,
  has_comma: Bool,
  phrases: [Phrase; 3],
  quotes: [Quotes; 5],
}

fn Typed.cells(self) -> List<Text> {
  number: Text = if @has_thousands { "1,001" } else { "1001" }
  rim: Text = if @has_comma { "{@rim}".replace(".", ",") } else { "{@rim}" }
  [number, rim] + @phrases.map(it => Text(it.text))
}

// Nothing can tell a bare comma from the end of a cell, except in a number in a row with spaces.
fn quotes_for(cell: Str, wanted: Quotes, is_number: Bool, has_spaces: Bool) -> Quotes {
  if cell == "\"" { return :bare }
  match wanted {
    :bare if not cell.has(',') or (is_number and has_spaces) => :bare
    :curly if cell.has(',') and not cell.has('"') => :curly
    :straight(_, _) if has_spaces => wanted
    else => :straight(0, 0)
  }
}

test "a typed row is read as it was meant or is refused, and its quoted cells never get it refused" (
  row: Typed,
  has_spaces: Bool,
  before_commas: Spaces,
) {
  var written = List<Text>(), is_clear = true
  for i, cell in row.cells() {
    match quotes_for(cell, row.quotes[i], i < 2, has_spaces) {
      :straight(before, after) =>
        written.push("{" ".repeat(before)}\"{cell.replace("\"", "\"\"")}\"{" ".repeat(after)}")
      :curly => {
        written.push("“{cell}”")
        is_clear = false
      }
      :bare => {
        written.push(copy cell)
        is_clear = is_clear and not cell.has(',') and cell != "\""
      }
    }
  }

  between: Text = if has_spaces { "{" ".repeat(before_commas)}, " } else { "," }
  found = summary(written.join(between)) catch _ {
    expect not is_clear
    return
  }

  expect not row.phrases.has(:ditto)
  expect found == ["1001|{row.rim}|{row.cells()[2..].join("|")}"]
}

test "a quotation around a comma is refused, whichever marks it has" {
  quoted = each(
    "‘Pit 4, layer 2’",
    "„Pit 4, layer 2“",
    "”Pit 4, layer 2”",
    "«Pit 4, layer 2»",
    "« Pit 4, layer 2 »",
    "Pit “4, layer 2”",
    "'Pit 4, layer 2'",
    "“Pit ‘4’, layer 2”",
  )
  expect read("100, 5\n101, 10, {quoted}, Tray A") fails e
    and e.message.starts_with("Row 2: a quotation mark")
    and e.message.contains("put straight double ones")
}

test summary {
  "101, 10, Potter’s field, Tray A, potters’ mark" => ["101|10.0|Potter’s field|Tray A|potters’ mark"]
  "102, 10, Trench '98, Box '98"                   => ["102|10.0|Trench '98|Box '98|"]
  "103, 10, ‘Pit 4’, Tray A, stamped «OF VITA»"    => ["103|10.0|‘Pit 4’|Tray A|stamped «OF VITA»"]
  `104, 10, "‘Pit 4, layer 2’", Tray A`            => ["104|10.0|‘Pit 4, layer 2’|Tray A|"]
  "105\t10\t‘Pit 4\tlayer 2’"                      => ["105|10.0|‘Pit 4|layer 2’|"]
}

const any_mark = ["“", "”", "„", "‘", "’", "‚", "«", "»", "‹", "›", "'"]

type Mark = Int where 0 <= it <= 10

table Lead   | text: Str {
  nothing    | ""
  word       | "Pit "
  apostrophe | "Zoë’s "
  bracket    | "("
}

type CommaPlace = nowhere | before_inner | within_inner | after_inner

// A cell such as `Pit « é, ‘4’ 層 »`, which may have straight double marks around it all.
data Quotation {
  lead: Lead,
  outer: (Mark, Mark),
  inner: (Mark, Mark)?,
  is_padded: Bool,
  comma: CommaPlace,
  is_held: Bool,
}

type Quotations = List<Quotation> where 1 <= it.size <= 3

fn Quotation.gap(self, place: CommaPlace) -> Text {
  if @comma == place { ", " } else { " " }
}

fn Quotation.text(self) -> Text {
  var middle: Text = "4{@gap(:within_inner)}Potter's"
  if @inner is some((first, last)) { middle = "{any_mark[first]}{middle}{any_mark[last]}" }
  pad = if @is_padded { " " } else { "" }
  words = "é{@gap(:before_inner)}{middle}{@gap(:after_inner)}層"
  "{@lead.text}{any_mark[@outer.0]}{pad}{words}{pad}{any_mark[@outer.1]}"
}

test "a quotation is registered whole, unless it has a comma and no straight double marks hold it" (
  cells: Quotations,
  has_spaces: Bool,
) {
  written = cells.map(it => if it.is_held { "\"{it.text()}\"" } else { it.text() })
  list = "100, 5\n101, 10, {written.join(if has_spaces { ", " } else { "," })}"
  if cells.any(it => it.comma is not :nowhere and not it.is_held) {
    expect read(list) fails e and e.message.starts_with("Row 2: a quotation mark")
  } else {
    meant = cells.map(it => it.text()) + List<Text>.filled(3 - cells.size, "")
    expect summary(list) == ["100|5.0|||", "101|10.0|{meant.join("|")}"]
  }
}

test "an apostrophe can be mistaken for a quotation mark, unless straight double ones hold its cell" {
  expect read("1, 5, Trench '98, potters’ tray") fails e and e.message.contains("an apostrophe")
  expect summary(`1, 5, "Trench '98", "potters’ tray"`) == ["1|5.0|Trench '98|potters’ tray|"]
  expect summary("1, 5, “potters’ field, north”") == ["1|5.0|“potters’ field|north”|"]
  expect summary(`1, 5, "“potters’ field, north”"`) == ["1|5.0|“potters’ field, north”||"]
}

test "no-break spaces neither hide a comma inside a number nor get a quoted cell refused" {
  space = each("\u{a0}", "\u{202f}", "\u{2009}", "\u{3000}")
  for row in ["103,␣12,5,␣Pit 4", "777,010,␣12.5"] {
    expect read(row.replace("␣", space)) fails e
      and e.message.starts_with("Row 1: a comma is inside a number")
  }

  expect summary(`103,␣12.5,␣"Pit 4, layer 2",␣Tray␣A`.replace("␣", space))
    == ["103|12.5|Pit 4, layer 2|Tray{space}A|"]
}

// Unicode's white space, apart from a tab and the ends of a row, and its two spaces with no width.
const any_space = " \u{a0}\u{1680}\u{2000}\u{2001}\u{2002}\u{2003}\u{2004}\u{2005}\u{2006}\u{2007}\u{2008}\u{2009}\u{200a}\u{202f}\u{205f}\u{3000}\u{b}\u{c}\u{85}\u{2028}\u{2029}\u{200b}\u{feff}"

type Space = Int where 0 <= it <= 23
type Gap = List<Space> where it.size <= 2

// Any of these can come between two commas, so a row may be right or wrong in any way.
table Part  | text: Str {
  number    | "12"
  thousands | "010"
  digit     | "5"
  blank     | ""
  words     | "Tray\u{a0}A"
  held      | "\"Pit\u{3000}4,\u{202f}north\""
  ditto     | "\""
  opening   | "«\u{a0}Pit"
  closing   | "north\u{a0}»"
}

data Spaced { before: Gap, part: Part, after: Gap }

type SpacedRow = List<Spaced> where it.size <= 4

fn outcome(text: Str) -> Text {
  summary(text).join("\n") catch e { copy e.message }
}

test "any kind of space around a cell counts as a plain one does" (first: Gap, row: SpacedRow) {
  kinds = any_space.chars.list().map(it => Text("{it}"))
  var mixed: Text = "{first.map(it => kinds[it]).join("")}777"
  var plain: Text = "{" ".repeat(first.size)}777"
  for Spaced { before, part, after } in row {
    mixed.add(
      ",{before.map(it => kinds[it]).join("")}{part.text}{after.map(it => kinds[it]).join("")}"
    )
    plain.add(",{" ".repeat(before.size)}{part.text}{" ".repeat(after.size)}")
  }

  expect outcome(mixed) == outcome(plain)
}

test "a space after a number doesn't hide its thousands comma" {
  expect read(each("777,010 , 12.5", "777,010\u{a0}, 12.5")) fails e
    and e.message.starts_with("Row 1: a comma is inside a number")
}
