// Reads a CSV file a row at a time, and says where a mistake is.
import csv
import unicode
import ./ways { Amount, Change, Tenths, max_measure }

pub data Mistake { file: Text, line: Size, message: Text }

// A length such as 1.200, whose point or comma could be a decimal mark or could group thousands.
type Doubt { mark: u8, mistake: Mistake }

pub type Sheet {
  file: Str,
  reader: csv.Reader,
  allows_decimal_comma: Bool,
  // The marks in the figures that leave no doubt. They settle the doubts once every row is read.
  decimal_marks: List<u8> = [],
  doubts: List<Doubt> = [],
}

// The file has to have all of these columns, and may have others.
pub fn Sheet.new(file: Str, text: Str, columns: [Str]) -> Sheet {
  separator = csv.guess_separator(text)
  var reader = csv.named_reader(text, separator) catch e { fail malformed(file, e) }
  reader.rename_columns(name => name.trim().lower_ascii()) catch e { fail malformed(file, e) }
  for column in columns {
    if not reader.names.any(name => name == column) {
      fail Mistake { file, line: reader.line, message: "there's no column called {column}" }
    }
  }

  Sheet { file, reader, allows_decimal_comma: separator != ',' }
}

fn malformed(file: Str, error: csv.ParseError) -> Mistake {
  Mistake { file, line: error.line, message: "{error.kind.message()}" }
}

// Moves to the next row that has anything in it, or returns false at the end. It fails there if
// the file's other figures don't show what a doubtful length means.
pub fn Sheet.next(edit self) -> Bool {
  while (@reader.next() catch e { fail malformed(@file, e) }) {
    if @reader.row.any(cell => not cell.is_blank()) { return true }
  }

  for doubt in @doubts {
    if @decimal_marks != [doubt.mark] { fail doubt.mistake }
  }

  false
}

// The line on which this row begins.
pub fn Sheet.line(self) -> Size { @reader.line }

pub fn Sheet.mistake(self, message: Str) -> Mistake {
  Mistake { file: @file, line: @line(), message }
}

// Returns none for an empty cell. Accents are put in one form, so that equal names compare equal.
pub fn Sheet.optional_text(self, column: Str) -> Text? {
  cell = unicode.trim(@reader.get(column) else panic("Sheet.new is given every column"))
  if cell.is_empty() { none } else { unicode.nfc(cell) }
}

pub fn Sheet.text(self, column: Str) -> Text { @optional_text(column) else fail @blank(column) }

pub fn Sheet.blank(self, column: Str) -> Mistake { @mistake("{column} is empty") }

// Returns none for an empty cell.
pub fn Sheet.change(edit self, column: Str) -> Change? {
  cell = try @optional_text(column)
  if mark_in(cell) is some(mark) { @decimal_marks.push_unique(mark) }
  @parse(column, cell)
}

// Returns none for an empty cell.
pub fn Sheet.amount(edit self, column: Str) -> Amount? {
  Amount.of(try @change(column)) else fail @mistake("{column} can't be negative")
}

// A length is the only figure that really reaches a thousand, so no other is ever in doubt.
pub fn Sheet.length(edit self, column: Str) -> Amount {
  cell = @text(column)
  if @allows_decimal_comma and mark_in(cell) is some(mark) and could_group_thousands(cell, mark) {
    message = "{column} \"{cell}\" could have thousands or decimals, so write it another way"
    @doubts.push(Doubt { mark, mistake: @mistake(message) })
    return Amount(@parse(column, cell))
  }

  @amount(column) else panic("the cell isn't empty")
}

fn Sheet.parse(self, column: Str, cell: Str) -> Change {
  parse_change(if @allows_decimal_comma { cell.replace(",", ".") } else { cell })
    else fail @mistake(
      "{column} should be a number of at most {max_measure.to_int(:down)}, not \"{cell}\""
    )
}

fn mark_in(cell: Str) -> u8? { cell.bytes.first_where(byte => byte is '.' | ',') }

fn could_group_thousands(cell: Str, mark: u8) -> Bool {
  (whole, some(rest)) = cell.bytes.cut(mark) else return false
  whole.to_int() is some(thousands) and 1 <= thousands <= 999 and rest.size == 3
}

// Extra decimal places round away from zero. Her limits are in tenths too, so a slope of 6.01% is
// over a limit of 6%, and no rounding lets through a slope or a curb that the exact figure
// wouldn't.
fn parse_change(text: Str) -> Change? {
  unsigned = text.strip_prefix("-") else text.trim_prefix("+")
  (whole, after_point) = unsigned.cut('.')
  fraction = after_point else ""
  if whole.is_empty() and fraction.is_empty() { return none }
  if not whole.bytes.all(byte => byte.is_digit())
      or not fraction.bytes.all(byte => byte.is_digit()) {
    return none
  }

  tenths = try "{whole}{fraction.first_bytes(1).pad_end(1, '0')}".to_int()
  has_more = fraction.size > 1 and fraction.bytes[1..].any(digit => digit != '0')
  size = try tenths.checked_add(if has_more { 1 } else { 0 })
  Change.of(Tenths.units(if text.starts_with("-") { -size } else { size }))
}
