// Generated lists of sherds. Each of the four generators comes just before the test that uses it.
import ../share/sherd { Rim }
import ./pasted_list { read, summary }

test "no text makes it panic" (text: Text) {
  _ = read(text) catch _ { return }
}

// Whole lists, copied or typed, with mistyped numbers and stray quotation marks.

// What people put in a cell of words. A spreadsheet copies a quotation mark just as it is.
table Words | text: Str {
  plain     | "Pit 4"
  blank     | ""
  numbered  | "5"
  ditto     | "\""
  opening   | "\"Samian"
  closing   | "wide 5\""
  quoting   | "\"Samian\" ware"
}

type NumberStyle = plain | padded | with_commas | mistyped | missing
type RimStyle = plain | with_comma | with_sign | blank

data Written { number: NumberStyle, rim: Rim, rim_style: RimStyle, words: [Words; 3] }

type Sheet = List<Written> where 1 <= it.size <= 4

fn Written.meant_rim(self) -> Rim {
  if @rim_style is :blank { 0 } else { @rim }
}

fn Written.cells(self, number: Int) -> List<Text> {
  number_cell: Text = match @number {
    :plain => "{number}"
    :padded => number.zero_pad(6)
    :with_commas => number.with_commas()
    :mistyped => "l"
    :missing => ""
  }

  rim_cell: Text = match @rim_style {
    :plain => "{@rim}"
    :with_comma => "{@rim}".replace(".", ",")
    :with_sign => "{@rim}%"
    :blank => ""
  }

  [number_cell, rim_cell] + @words.map(it => Text(it.text))
}

// Typed, `"Samian, wide 5"` is one quoted cell, just as `"red, burnished"` is.
fn Written.meant_words(self, is_typed: Bool) -> List<Text> {
  texts = @words.map(it => Text(it.text))
  if is_typed
      and @words.find(:opening) is some(first)
      and @words[first..].find(:closing) is some(more) {
    quoted = texts[first..=first + more].join(", ").replace("\"", "")
    return texts[..first] + [quoted] + texts[first + more + 1..] + List<Text>.filled(more, "")
  }

  texts
}

fn Written.is_clear(self) -> Bool {
  @number is :plain | :padded
    and @rim_style is not :with_comma
    and not @words.any(it => it.text.has('"'))
}

test "a list is read just as it was meant or is refused, and a clear one isn't refused" (
  sheet: Sheet,
  is_typed: Bool,
) {
  var lines = List<Text>(), meant = List<Text>()
  for i, row in sheet {
    cells = row.cells(1001 + i)
    lines.push(cells.join(if is_typed { ", " } else { "\t" }))
    if cells.all(cell => cell.is_empty()) { continue }
    meant.push("{1001 + i}|{row.meant_rim()}|{row.meant_words(is_typed).join("|")}")
  }

  found = summary(lines.join("\n")) catch _ {
    expect not sheet.all(row => row.is_clear())
    return
  }

  expect found == meant
}

// One typed row, whose cells have commas and may be quoted.

// A typist doubles a quotation mark inside a quoted cell, and never quotes a ditto mark.
table Phrase | text: Str {
  plain      | "Pit 4"
  blank      | ""
  numbered   | "5"
  listing    | "red, burnished"
  counting   | "4, north,2"
  quoting    | "\"Samian\", wide 5\""
  ditto      | "\""
}

type Spaces = Int where 0 <= it <= 2
type Quotes = bare | straight(before: Spaces, after: Spaces) | curly

data Typed {
  has_thousands: Bool,
  rim: Rim,
  has_comma: Bool,
  phrases: [Phrase; 3],
  quotes: [Quotes; 5],
}

fn Typed.cells(self) -> List<Text> {
  number: Text = if @has_thousands { "1,001" } else { "1001" }
  rim: Text = if @has_comma { "{@rim}".replace(".", ",") } else { "{@rim}" }
  [number, rim] + @phrases.map(it => Text(it.text))
}

// Nothing can tell a bare comma from the end of a cell, except in a number in a row with spaces.
fn quotes_for(cell: Str, wanted: Quotes, is_number: Bool, has_spaces: Bool) -> Quotes {
  if cell == "\"" { return :bare }
  match wanted {
    :bare if not cell.has(',') or (is_number and has_spaces) => :bare
    :curly if cell.has(',') and not cell.has('"') => :curly
    :straight(_, _) if has_spaces => wanted
    else => :straight(0, 0)
  }
}

test "a typed row is read as it was meant or is refused, and its quoted cells never get it refused" (
  row: Typed,
  has_spaces: Bool,
  before_commas: Spaces,
) {
  var written = List<Text>(), is_clear = true
  for i, cell in row.cells() {
    match quotes_for(cell, row.quotes[i], i < 2, has_spaces) {
      :straight(before, after) =>
        written.push("{" ".repeat(before)}\"{cell.replace("\"", "\"\"")}\"{" ".repeat(after)}")
      :curly => {
        written.push("“{cell}”")
        is_clear = false
      }
      :bare => {
        written.push(copy cell)
        is_clear = is_clear and not cell.has(',') and cell != "\""
      }
    }
  }

  between: Text = if has_spaces { "{" ".repeat(before_commas)}, " } else { "," }
  found = summary(written.join(between)) catch _ {
    expect not is_clear
    return
  }

  expect not row.phrases.has(:ditto)
  expect found == ["1001|{row.rim}|{row.cells()[2..].join("|")}"]
}

// Quotations in any of the marks that hold no cell together.

const any_mark = ["“", "”", "„", "‘", "’", "‚", "«", "»", "‹", "›", "'"]

type Mark = Int where 0 <= it <= 10

table Lead   | text: Str {
  nothing    | ""
  word       | "Pit "
  apostrophe | "Zoë’s "
  bracket    | "("
}

type CommaPlace = nowhere | before_inner | within_inner | after_inner

// A cell such as `Pit « é, ‘4’ 層 »`, which may have straight double marks around it all.
data Quotation {
  lead: Lead,
  outer: (Mark, Mark),
  inner: (Mark, Mark)?,
  is_padded: Bool,
  comma: CommaPlace,
  is_held: Bool,
}

type Quotations = List<Quotation> where 1 <= it.size <= 3

fn Quotation.gap(self, place: CommaPlace) -> Text {
  if @comma == place { ", " } else { " " }
}

fn Quotation.text(self) -> Text {
  var middle: Text = "4{@gap(:within_inner)}Potter's"
  if @inner is some((first, last)) { middle = "{any_mark[first]}{middle}{any_mark[last]}" }
  pad = if @is_padded { " " } else { "" }
  words = "é{@gap(:before_inner)}{middle}{@gap(:after_inner)}層"
  "{@lead.text}{any_mark[@outer.0]}{pad}{words}{pad}{any_mark[@outer.1]}"
}

test "a quotation is registered whole, unless it has a comma and no straight double marks hold it" (
  cells: Quotations,
  has_spaces: Bool,
) {
  written = cells.map(it => if it.is_held { "\"{it.text()}\"" } else { it.text() })
  list = "100, 5\n101, 10, {written.join(if has_spaces { ", " } else { "," })}"
  if cells.any(it => it.comma is not :nowhere and not it.is_held) {
    expect read(list) fails e and e.message.starts_with("Row 2: a quotation mark")
  } else {
    meant = cells.map(it => it.text()) + List<Text>.filled(3 - cells.size, "")
    expect summary(list) == ["100|5.0|||", "101|10.0|{meant.join("|")}"]
  }
}

// Every kind of space around a typed cell.

// Unicode's white space, apart from a tab and the ends of a row, and its two spaces with no width.
const any_space = " \u{a0}\u{1680}\u{2000}\u{2001}\u{2002}\u{2003}\u{2004}\u{2005}\u{2006}\u{2007}\u{2008}\u{2009}\u{200a}\u{202f}\u{205f}\u{3000}\u{b}\u{c}\u{85}\u{2028}\u{2029}\u{200b}\u{feff}"

type Space = Int where 0 <= it <= 23
type Gap = List<Space> where it.size <= 2

// Any of these can come between two commas, so a row may be right or wrong in any way.
table Part  | text: Str {
  number    | "12"
  thousands | "010"
  digit     | "5"
  blank     | ""
  words     | "Tray\u{a0}A"
  held      | "\"Pit\u{3000}4,\u{202f}north\""
  ditto     | "\""
  opening   | "«\u{a0}Pit"
  closing   | "north\u{a0}»"
}

data Spaced { before: Gap, part: Part, after: Gap }

type SpacedRow = List<Spaced> where it.size <= 4

fn outcome(text: Str) -> Text {
  summary(text).join("\n") catch e { copy e.message }
}

test "any kind of space around a cell counts as a plain one does" (first: Gap, row: SpacedRow) {
  kinds = any_space.chars.list().map(it => Text("{it}"))
  var mixed: Text = "{first.map(it => kinds[it]).join("")}777"
  var plain: Text = "{" ".repeat(first.size)}777"
  for Spaced { before, part, after } in row {
    mixed.add(
      ",{before.map(it => kinds[it]).join("")}{part.text}{after.map(it => kinds[it]).join("")}"
    )
    plain.add(",{" ".repeat(before.size)}{part.text}{" ".repeat(after.size)}")
  }

  expect outcome(mixed) == outcome(plain)
}
