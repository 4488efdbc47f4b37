test parse_change {
  "0"                       => 0
  "+6"                      => 6
  "-8.3"                    => -8.3
  ".5"                      => 0.5
  "6.000"                   => 6
  "6.000000000000000000001" => 6.1
  "-0.01"                   => -0.1
  "1000000"                 => 1_000_000
  "1000000.01"              => none
  "922337203685477580.71"   => none
  "99999999999999999999"    => none
  "-"                       => none
  "."                       => none
  "-+1"                     => none
  "1.2.3"                   => none
  "1e3"                     => none
  "NaN"                     => none
}

test "a slope is within a limit just when its exact figure is" (thousandths: u16, limit: u8) {
  digits = "{thousandths / 1000}.{Int(thousandths % 1000).zero_pad(3)}"
  up = parse_change(digits) else panic("that's a number")
  expect (up.units <= limit) == (Int(thousandths) <= Int(limit) * 100)
  expect parse_change("-{digits}") == -up
}

// The slope in each row.
fn slopes(text: Str) -> List<Change?> {
  var sheet = Sheet.new("a.csv", text, ["name", "slope"]), changes = List<Change?>()
  while sheet.next() { changes.push(sheet.change("slope")) }
  changes
}

test "an empty cell is none, and an empty row is skipped" {
  expect slopes("name,slope\na,1\nb,\n,\n\nc, \n") == [1, none, none]
}

test "a spreadsheet's semicolons, decimal commas and byte-order mark are understood" {
  expect slopes("\u{feff}Slope ; Name ; Notes\r\n-4,5;a;\r\n") == [-4.5]
}

test "between commas, a comma isn't guessed to be a decimal point" {
  expect slopes("name,slope\na,\"1,200\"\n") fails Mistake { line: 2, .. }
}

test "a mistake says where it is" {
  expect slopes("name,grade\n") fails Mistake {
    line: 1,
    message: "there's no column called slope",
    ..,
  }

  expect slopes("\n\nname,grade\n") fails Mistake { line: 3, .. }
  expect slopes("") fails Mistake { file: "a.csv", line: 1, .. }
  expect slopes("name,slope\na,1\nb,2,3\n") fails Mistake { line: 3, .. }
  expect slopes("name,slope\na,1\n\nb,flat\n") fails Mistake {
    line: 4,
    message: "slope should be a number of at most 1000000, not \"flat\"",
    ..,
  }
}
