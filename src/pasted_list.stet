// Reads a list of sherds that was pasted from a spreadsheet, or typed with commas. Its columns are
// the number, the rim, where it was found, where it's kept and a description.
import calls
import unicode
import extra/data_table/clipboard_text
import ../share/sherd { Details, Label, Note, Percent, Rim, SherdNumber }
import ../share/spelling { number_in }
import ./typed_row

pub data NewSherd { number: SherdNumber, details: Details }

const column_count = 5

// A refusal names one row. The whole list is cut into cells before any is read, so that's the first
// row that can't be cut, if there is one, and otherwise the first whose cells are wrong.
pub fn read(text: Str) -> List<NewSherd> {
  var sherds = List<NewSherd>(), numbers = Set<SherdNumber>()
  for i, row in rows_in(text) {
    // A spreadsheet's cell, or a quoted one, may still begin or end with spaces.
    cells = row.map(cell => Text(unicode.trim(cell)))
    if cells.all(cell => cell.is_empty()) or (i == 0 and is_heading(cells)) { continue }
    sherd = read_row(i + 1, cells)
    if not numbers.add(sherd.number) { fail problem(i + 1, "sherd {sherd.number} is listed twice") }
    sherds.push(sherd)
  }

  if sherds.is_empty() {
    fail calls.invalid("Paste at least one sherd.", field: "list")
  }

  sherds
}

fn rows_in(text: Str) -> List<List<Text>> {
  if text.has('\t') { copied_rows(text) } else { typed_rows(text) }
}

// A spreadsheet puts quotes around a cell of several lines, but copies a ditto mark as it is. So
// two of those look like one cell, which then has the tabs that were between them.
fn copied_rows(text: Str) -> List<List<Text>> {
  rows = clipboard_text.read(text)
  if rows.find_where(row => row.any(cell => cell.has('\t'))) is some(i) {
    fail problem(i + 1, "a quotation mark or ditto mark runs into the next cell, so take it out")
  }

  rows
}

fn typed_rows(text: Str) -> List<List<Text>> {
  var rows = List<List<Text>>()
  for i, line in text.lines() {
    rows.push(typed_row.cells_in(line) catch fault { fail problem(i + 1, fault.advice) })
  }

  rows
}

// Any other first row is a sherd, even if it's mistyped, so it isn't skipped.
fn is_heading(cells: [Text]) -> Bool {
  cells.size >= 2 and cells[..2].all(cell => not cell.is_empty() and not has_digit(cell))
}

fn has_digit(cell: Str) -> Bool {
  for letter in cell.chars {
    if unicode.is_digit(letter) { return true }
  }

  false
}

fn read_row(row: Int, cells: [Text]) -> NewSherd {
  if cells.size < 2 {
    fail problem(row, "give a number and then a rim, which may be 0")
  }

  if cells.size > column_count and cells[column_count..].any(cell => not cell.is_empty()) {
    fail problem(row, "there are more than {column_count} columns")
  }

  padded = cells + List<Text>.filled(column_count, "")
  number = number_in(padded[0]) else fail problem(row, "a sherd number is from 1 to 999,999")
  rim = rim_in(padded[1]) else fail problem(row, "a rim is from 0 to 100, with at most one decimal")
  (some(context), some(tray)) = (Label.of(padded[2]), Label.of(padded[3]))
    else fail problem(row, "keep where it was found and where it's kept to 60 characters each")
  description = Note.of(padded[4]) else fail problem(row, "keep the description to 500 characters")
  NewSherd { number, details: Details { rim, context, tray, description } }
}

// Spreadsheets leave a body sherd's rim blank, and may write "12,5 %".
fn rim_in(cell: Str) -> Rim? {
  if cell.is_empty() { return 0 }
  digits = unicode.trim(cell.strip_suffix("%") else cell).replace(",", ".")
  Rim.of(try Percent.read(digits))
}

fn problem(row: Int, what: Str) -> calls.CallError {
  calls.invalid("Row {row}: {what}. Nothing was registered.", field: "list")
}
