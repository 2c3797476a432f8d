// Reads a list of sherds that was pasted from a spreadsheet, or typed with commas. Its columns are
// the number, the rim, where it was found, where it's kept and a description.
import calls
import csv
import unicode
import extra/data_table/clipboard_text
import ../share/sherd { Details, Label, Note, Percent, Rim, SherdNumber }
import ../share/spelling { number_in }

pub data NewSherd { number: SherdNumber, details: Details }

const column_count = 5

// Fails at the first row that's wrong, and says which it is.
pub fn read(text: Str) -> List<NewSherd> {
  var sherds = List<NewSherd>(), numbers = Set<SherdNumber>()
  for i, row in rows_in(text) {
    cells = row.map(cell => Text(unicode.trim(cell)))
    if cells.all(cell => cell.is_empty()) or (i == 0 and is_heading(cells)) { continue }
    sherd = read_row(i + 1, cells)
    if not numbers.add(sherd.number) { fail problem(i + 1, "sherd {sherd.number} is listed twice") }
    sherds.push(sherd)
  }

  if sherds.is_empty() {
    fail calls.invalid("Paste at least one sherd.", field: "list")
  }

  sherds
}

fn rows_in(text: Str) -> List<List<Text>> {
  if text.has('\t') { copied_rows(text) } else { typed_rows(text) }
}

// A spreadsheet puts quotes around a cell of several lines, but copies a ditto mark as it is. So
// two of those look like one cell, which then has the tabs that were between them.
fn copied_rows(text: Str) -> List<List<Text>> {
  rows = clipboard_text.read(text)
  if rows.find_where(row => row.any(cell => cell.has('\t'))) is some(i) {
    fail problem(i + 1, "a quotation mark or ditto mark runs into the next cell, so take it out")
  }

  rows
}

const spaces = ascii_set(" ")

fn typed_rows(text: Str) -> List<List<Text>> {
  var rows = List<List<Text>>()
  for i, line in text.lines() {
    typed = typed_cells(line).map(cell => with_plain_spaces(cell))
    has_spaces = typed[1..].any(cell => cell.starts_with(" "))
    if typed.any(cell => has_ditto(cell, has_spaces)) {
      fail problem(
        i + 1,
        "a quotation mark stands alone, like a ditto mark, so write the words out",
      )
    }

    if splits_a_quotation(typed) {
      fail problem(
        i + 1,
        "a quotation mark closes in a later cell, so put straight double ones (\") around each cell that has a comma or an apostrophe",
      )
    }

    // CSV allows no spaces around a quoted cell.
    strict = typed.map(cell => Text(cell.trim_chars(spaces))).join(",")
    parsed = csv.rows(strict, ',') catch _ {
      fail problem(i + 1, "a quotation mark is out of place")
    }

    if has_spaces and splits_a_number(typed) {
      fail problem(
        i + 1,
        "a comma is inside a number, so write 1001 or 12.5, or put a space after it",
      )
    }

    rows.push(parsed.first() else [])
  }

  rows
}

// Cuts at each comma that's outside quotes. The cells keep their quotes and spaces, which are the
// only signs of what was meant.
fn typed_cells(line: Str) -> List<Text> {
  var cells = List<Text>(), is_in_quotes = false
  for part in line.split(',') {
    if is_in_quotes { cells[cells.size - 1].add(",{part}") } else { cells.push(part) }
    if part.bytes.count(byte => byte == '"') % 2 == 1 { is_in_quotes = not is_in_quotes }
  }

  cells
}

// Changes just the spaces around a cell, so that no check has to know of other kinds.
fn with_plain_spaces(cell: Str) -> Text {
  (before, rest) = unicode.split_prefix_where(cell, is_space)
  (middle, after) = unicode.split_suffix_where(rest, is_space)
  "{" ".repeat(before.char_count())}{middle}{" ".repeat(after.char_count())}"
}

// A carriage return is the end of a row on an old Mac. The last two are spaces with no width.
fn is_space(letter: Char) -> Bool {
  (letter.is_space() and letter != '\r') or letter is '\u{200b}' | '\u{feff}'
}

// Two ditto marks look like the ends of a quoted cell. A row with no spaces may be a spreadsheet's
// CSV, whose cell can begin or end with a comma, so there it takes both.
fn has_ditto(cell: Str, has_spaces: Bool) -> Bool {
  alone = cell.split(',').list().count(part => unicode.trim_where(part, is_space) == "\"")
  alone >= if has_spaces { 1 } else { 2 }
}

// Whether a quotation opens in one cell and closes in a later one. Languages and phones disagree on
// which of these marks opens, so that goes by what's beside it.
fn splits_a_quotation(cells: [Text]) -> Bool {
  var opened_in = List<Int>()
  for position, cell in cells {
    if cell.trim_start().starts_with("\"") { continue }
    letters = " {cell} ".chars.list()
    for i, letter in letters {
      if letter is not '“' | '”' | '„' | '‘' | '’' | '‚' | '«' | '»' | '‹' | '›' | '\'' { continue }
      if not opened_in.is_empty() and not unicode.is_word_char(letters[i + 1]) {
        if opened_in.pop() != position { return true }
      } else if not unicode.is_word_char(letters[i - 1]) {
        opened_in.push(position)
      }
    }
  }

  false
}

// Whether a comma with no space after it is in a number such as 1,001 or 12,5.
fn splits_a_number(cells: [Text]) -> Bool {
  [_, second, third, ..] = cells else return false
  has_thousands = second.trim_end().size == 3 and is_digits(second.trim_end())
  has_tenths = is_digits(second.trim_start()) and is_digits(third.first_bytes(1))
  has_thousands or has_tenths
}

fn is_digits(text: Str) -> Bool {
  not text.is_empty() and text.bytes.all(byte => byte.is_digit())
}

// Any other first row is a sherd, even if it's mistyped, so it isn't skipped.
fn is_heading(cells: [Text]) -> Bool {
  cells.size >= 2 and cells[..2].all(cell => not cell.is_empty() and not has_digit(cell))
}

fn has_digit(cell: Str) -> Bool {
  for letter in cell.chars {
    if unicode.is_digit(letter) { return true }
  }

  false
}

fn read_row(row: Int, cells: [Text]) -> NewSherd {
  if cells.size < 2 {
    fail problem(row, "give a number and then a rim, which may be 0")
  }

  if cells.size > column_count and cells[column_count..].any(cell => not cell.is_empty()) {
    fail problem(row, "there are more than {column_count} columns")
  }

  padded = cells + List<Text>.filled(column_count, "")
  number = number_in(padded[0]) else fail problem(row, "a sherd number is from 1 to 999,999")
  rim = rim_in(padded[1]) else fail problem(row, "a rim is from 0 to 100, with at most one decimal")
  (some(context), some(tray)) = (Label.of(padded[2]), Label.of(padded[3]))
    else fail problem(row, "keep where it was found and where it's kept to 60 characters each")
  description = Note.of(padded[4]) else fail problem(row, "keep the description to 500 characters")
  NewSherd { number, details: Details { rim, context, tray, description } }
}

// Spreadsheets leave a body sherd's rim blank, and may write "12,5 %".
fn rim_in(cell: Str) -> Rim? {
  if cell.is_empty() { return 0 }
  digits = unicode.trim(cell.strip_suffix("%") else cell).replace(",", ".")
  Rim.of(try Percent.read(digits))
}

fn problem(row: Int, what: Str) -> calls.CallError {
  calls.invalid("Row {row}: {what}. Nothing was registered.", field: "list")
}
