// Reads a CSV file's rows as records, leaving out its blank rows and the columns that aren't
// needed.
import csv

pub spec fn is_blank_row(row: [List<u8>]) -> Bool {
  every cell in row {
    every byte in cell { byte == ' ' or byte == '\t' }
  }
}

pub spec fn filled_count(text: [u8]) -> Int {
  csv.table_of(text, ',').count(row => not is_blank_row(row))
}

// The first row that isn't blank is the header. `csv.decode` can't read the whole file, since it
// refuses most blank rows and any repeated name, so it's given the header and one row at a time.
pub fn decode<T: csv.Csv + Owned>(text: Str) -> List<T> {
  spec filled = filled_count(csv.without_bom(text, true))
  claim if succeeds { result.size == max(filled - 1, 0) }

  var reader = csv.reader(text, ',')
  if not next_filled_row(edit reader) { return decode_on_line<T>("", 1) }
  header = to_line(without_repeated_extras(reader.row, csv.column_names<T>()))
  _ = decode_on_line<T>(header, reader.line)

  var records = List<T>()
  while next_filled_row(edit reader) {
    invariant 1 + records.size + filled_count(reader.remaining()) == filled

    var decoded = decode_on_line<T>(header + to_line(reader.row), reader.line)
    records.push(decoded.pop() else panic("only an empty row is skipped"))
  }

  records
}

fn next_filled_row(edit reader: csv.Reader) -> Bool {
  proved require reader.separator_byte() == ',' and not reader.is_exact()
  spec filled = filled_count((old reader).remaining())
  claim reader.separator_byte() == ',' and not reader.is_exact()
  claim if succeeds and result { filled_count(reader.remaining()) == filled - 1 }
  claim if succeeds and not result { filled == 0 }

  while reader.next() {
    invariant filled_count(reader.remaining()) == filled

    if reader.row.any(cell => cell.bytes.any(byte => byte != ' ' and byte != '\t')) { return true }
  }

  false
}

// Columns with no name are ignored, however many there are.
fn without_repeated_extras(names: [Text], required: [Text]) -> List<Text> {
  var seen = Set<Text>(), kept = List<Text>()
  for name in names {
    kept.push(if seen.has(name) and not required.has(name.trim()) { "" } else { name })
    seen.add(name)
  }

  kept
}

fn to_line(cells: [Text]) -> Text {
  var line = ""
  csv.add_exact_row(edit line, cells, ',')
  line
}

// Any failure is blamed on this line of the file.
fn decode_on_line<T: csv.Csv + Owned>(text: Str, line: Size) -> List<T> {
  csv.decode<T>(text, ',', csv.RecordOptions { trim_cells: true }) catch e {
    match e {
      csv.ParseError(error) => fail csv.ParseError { ..error, line }
      csv.RecordError(error) => fail csv.RecordError { ..error, line }
    }
  }
}
