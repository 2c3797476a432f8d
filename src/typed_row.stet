// Reads the cells of one row that was typed with commas, and refuses a row whose commas or
// quotation marks may not mean what they seem to.
import unicode

pub table Fault   | advice: Str {
  ditto           | "a quotation mark stands alone, like a ditto mark, so write the words out"
  split_quotation | "a quotation mark closes in a later cell, so put straight double ones (\") around each cell that has a comma or an apostrophe"
  stray_mark      | "a quotation mark is out of place"
  split_number    | "a comma is inside a number, so write 1001 or 12.5, or put a space after it"
}

// Quotation marks decide where the cells end, so they're checked before the commas between cells.
// A ditto mark comes first, since it throws off every cut after it. A stray mark is the last of the
// three, since its message can't say what to do.
pub fn cells_in(line: Str) -> List<Text> {
  cells = cut(line)
  has_spaces = cells[1..].any(cell => cell.has_space_before)
  if cells.any(cell => cell.is_ditto(has_spaces)) { fail Fault.ditto }
  if splits_a_quotation(cells) { fail Fault.split_quotation }
  contents = contents_of(cells) else fail Fault.stray_mark

  // With no spaces it's CSV, where 12,5 is two cells.
  if has_spaces and splits_a_number(cells) { fail Fault.split_number }
  contents
}

// `text` keeps its quotation marks, but not the spaces around it. `lone_marks` counts its straight
// double marks that have only spaces between them and a comma or an end of the row.
data Cell { text: Str, has_space_before: Bool, has_space_after: Bool, lone_marks: Size }

// The checks go by what's noted here, so that none has to know what counts as a space.
fn Cell.new(typed: Str) -> Cell {
  (before, rest) = unicode.split_prefix_where(typed, is_space)
  (text, after) = unicode.split_suffix_where(rest, is_space)
  Cell {
    text,
    has_space_before: not before.is_empty(),
    has_space_after: not after.is_empty(),
    lone_marks: text.split(',').list().count(part => unicode.trim_where(part, is_space) == "\""),
  }
}

// A carriage return is the end of a row on an old Mac. The last two are spaces with no width.
fn is_space(letter: Char) -> Bool {
  (letter.is_space() and letter != '\r') or letter is '\u{200b}' | '\u{feff}'
}

// Cuts at each comma that's outside straight double marks.
fn cut(line: Str) -> List<Cell> {
  var cells = List<Cell>(), start = 0, is_in_quotes = false
  for i, byte in line.bytes {
    if byte == '"' { is_in_quotes = not is_in_quotes }
    if byte == ',' and not is_in_quotes {
      cells.push(Cell(line[start..i]))
      start = i + 1
    }
  }

  cells.push(Cell(line[start..]))
  cells
}

// Two ditto marks look like the ends of a quoted cell. A row with no spaces may be a spreadsheet's
// CSV, whose cell can begin or end with a comma, so there it takes both.
fn Cell.is_ditto(self, row_has_spaces: Bool) -> Bool {
  @lone_marks >= if row_has_spaces { 1 } else { 2 }
}

// Whether a quotation opens in one cell and closes in a later one. Languages and phones disagree on
// which of these marks opens, so that goes by what's beside it.
fn splits_a_quotation(cells: [Cell]) -> Bool {
  var opened_in = List<Int>()
  for position, cell in cells {
    // A quoted cell may follow a carriage return, which is refused later.
    if cell.text.trim_start().starts_with("\"") { continue }
    letters = " {cell.text} ".chars.list()
    for i, letter in letters {
      if letter is not '“' | '”' | '„' | '‘' | '’' | '‚' | '«' | '»' | '‹' | '›' | '\'' { continue }
      if not opened_in.is_empty() and not unicode.is_word_char(letters[i + 1]) {
        if opened_in.pop() != position { return true }
      } else if not unicode.is_word_char(letters[i - 1]) {
        opened_in.push(position)
      }
    }
  }

  false
}

fn contents_of(cells: [Cell]) -> List<Text>? {
  var contents = List<Text>()
  for i, Cell { text, .. } in cells {
    is_last = i == cells.size - 1
    contents.push(try unquoted(if is_last { without_row_ending(text) } else { text }))
  }

  contents
}

// A file that has had its line endings converted twice ends each row with two carriage returns.
fn without_row_ending(text: Str) -> Str {
  from text

  text.strip_suffix("\r\r") else text.strip_suffix("\r") else text
}

// As in CSV, only a quoted cell may have a carriage return or a straight double mark, and it has to
// double the mark.
fn unquoted(text: Str) -> Text? {
  if not text.has('"') {
    return if text.has('\r') { none } else { Text(text) }
  }

  inside = try (try text.strip_prefix("\"")).strip_suffix("\"")
  var content = List<u8>(), awaits_double = false
  for byte in inside.bytes {
    if awaits_double and byte != '"' { return none }
    if not awaits_double { content.push(byte) }
    if byte == '"' { awaits_double = not awaits_double }
  }

  if awaits_double { none } else { Text(try content.utf8()) }
}

// Whether a comma with no space after it is in a number such as 1,001 or 12,5.
fn splits_a_number(cells: [Cell]) -> Bool {
  [_, second, third, ..] = cells else return false
  has_thousands = not second.has_space_before and second.text.size == 3
  has_tenths = not second.has_space_after
    and not third.has_space_before
    and is_digits(third.text.first_bytes(1))
  is_digits(second.text) and (has_thousands or has_tenths)
}

fn is_digits(text: Str) -> Bool {
  not text.is_empty() and text.bytes.all(byte => byte.is_digit())
}
