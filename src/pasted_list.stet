// Reads a list of sherds that was pasted from a spreadsheet, or typed with commas. Its columns are
// the number, the rim, where it was found, where it's kept and a description.
import calls
import csv
import unicode
import extra/data_table/clipboard_text
import ../share/sherd { Details, Label, Note, Percent, Rim, SherdNumber }

pub data NewSherd { number: SherdNumber, details: Details }

const column_count = 5

// Fails at the first row that's wrong, and says which it is.
pub fn read(text: Str) -> List<NewSherd> {
  var sherds = List<NewSherd>(), numbers = Set<SherdNumber>()
  for i, row in rows_in(text) {
    cells = row.map(cell => Text(unicode.trim(cell)))
    if cells.all(cell => cell.is_empty()) or (i == 0 and is_heading(cells)) { continue }
    sherd = read_row(i + 1, cells)
    if not numbers.add(sherd.number) { fail problem(i + 1, "sherd {sherd.number} is listed twice") }
    sherds.push(sherd)
  }

  if sherds.is_empty() {
    fail calls.invalid("Paste at least one sherd.", field: "list")
  }

  sherds
}

fn rows_in(text: Str) -> List<List<Text>> {
  if text.has('\t') { return clipboard_text.read(text) }
  var rows = List<List<Text>>()
  for i, line in text.lines() {
    parsed = csv.rows(line, ',') catch _ { fail problem(i + 1, "a quotation mark is out of place") }
    rows.push(parsed.first() else [])
  }

  rows
}

// A row with a digit in its first two cells is a sherd, even if it's mistyped, so it isn't skipped.
fn is_heading(cells: [Text]) -> Bool {
  cells.size >= 2 and not cells[..2].any(cell => cell.bytes.any(byte => byte.is_digit()))
}

fn read_row(row: Int, cells: [Text]) -> NewSherd {
  if cells.size < 2 {
    fail problem(row, "give a number and then a rim, which may be 0")
  }

  if cells.size > column_count and cells[column_count..].any(cell => not cell.is_empty()) {
    fail problem(row, "there are more than {column_count} columns")
  }

  padded = cells + List<Text>.filled(column_count, "")
  number = number_in(padded[0]) else fail problem(row, "a sherd number is from 1 to 999,999")
  rim = rim_in(padded[1]) else fail problem(row, "a rim is from 0 to 100, with at most one decimal")
  (some(context), some(tray)) = (Label.of(padded[2]), Label.of(padded[3]))
    else fail problem(row, "keep where it was found and where it's kept to 60 characters each")
  description = Note.of(padded[4]) else fail problem(row, "keep the description to 500 characters")
  NewSherd { number, details: Details { rim, context, tray, description } }
}

fn number_in(cell: Str) -> SherdNumber? { SherdNumber.of(try cell.to_int()) }

// Spreadsheets leave a body sherd's rim blank, and may write "12,5 %".
fn rim_in(cell: Str) -> Rim? {
  if cell.is_empty() { return 0 }
  digits = unicode.trim(cell.strip_suffix("%") else cell).replace(",", ".")
  Rim.of(try Percent.read(digits))
}

fn problem(row: Int, what: Str) -> calls.CallError {
  calls.invalid("Row {row}: {what}. Nothing was registered.", field: "list")
}
