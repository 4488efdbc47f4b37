// Reads a CSV file a row at a time, and says where a mistake is.
import csv
import unicode
import ./ways { Amount, Change, Tenths, max_measure }

pub data Mistake { file: Text, line: Size, message: Text }

pub type Sheet { file: Str, reader: csv.Reader, allows_decimal_comma: Bool }

// The file has to have all of these columns, and may have others.
pub fn Sheet.new(file: Str, text: Str, columns: [Str]) -> Sheet {
  separator = csv.guess_separator(text)
  var reader = csv.named_reader(text, separator) catch e { fail malformed(file, e) }
  reader.rename_columns(name => name.trim().lower_ascii()) catch e { fail malformed(file, e) }
  for column in columns {
    if not reader.names.any(name => name == column) {
      fail Mistake { file, line: 1, message: "there's no column called {column}" }
    }
  }

  Sheet { file, reader, allows_decimal_comma: separator != ',' }
}

fn malformed(file: Str, error: csv.ParseError) -> Mistake {
  Mistake { file, line: error.line, message: "{error.kind.message()}" }
}

// Moves to the next row that has anything in it, or returns false at the end.
pub fn Sheet.next(edit self) -> Bool {
  while (@reader.next() catch e { fail malformed(@file, e) }) {
    if @reader.row.any(cell => not cell.is_blank()) { return true }
  }

  false
}

pub fn Sheet.mistake(self, message: Str) -> Mistake {
  Mistake { file: @file, line: @reader.line, message }
}

// Returns none for an empty cell. Accents are put in one form, so that equal names compare equal.
pub fn Sheet.optional_text(self, column: Str) -> Text? {
  cell = unicode.trim(@reader.get(column) else panic("Sheet.new is given every column"))
  if cell.is_empty() { none } else { unicode.nfc(cell) }
}

pub fn Sheet.text(self, column: Str) -> Text { @optional_text(column) else fail @blank(column) }

pub fn Sheet.blank(self, column: Str) -> Mistake { @mistake("{column} is empty") }

// Returns none for an empty cell.
pub fn Sheet.change(self, column: Str) -> Change? {
  cell = try @optional_text(column)
  parse_change(if @allows_decimal_comma { cell.replace(",", ".") } else { cell })
    else fail @mistake(
      "{column} should be a number of at most {max_measure.to_int(:down)}, not \"{cell}\""
    )
}

// Returns none for an empty cell.
pub fn Sheet.amount(self, column: Str) -> Amount? {
  Amount.of(try @change(column)) else fail @mistake("{column} can't be negative")
}

// Extra decimal places round away from zero. Her limits are in tenths too, so a slope of 6.01% is
// over a limit of 6%, and no rounding lets through a slope or a curb that the exact figure
// wouldn't.
fn parse_change(text: Str) -> Change? {
  unsigned = text.strip_prefix("-") else text.trim_prefix("+")
  (whole, after_point) = unsigned.cut('.')
  fraction = after_point else ""
  if whole.is_empty() and fraction.is_empty() { return none }
  if not whole.bytes.all(byte => byte.is_digit())
      or not fraction.bytes.all(byte => byte.is_digit()) {
    return none
  }

  tenths = try "{whole}{fraction.first_bytes(1).pad_end(1, '0')}".to_int()
  has_more = fraction.size > 1 and fraction.bytes[1..].any(digit => digit != '0')
  size = try tenths.checked_add(if has_more { 1 } else { 0 })
  Change.of(Tenths.units(if text.starts_with("-") { -size } else { size }))
}
