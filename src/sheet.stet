// What reading a survey and a scenes file have in common. A CSV file's rows become records, leaving
// out its blank rows and the columns that aren't needed, and no row is lost to stray quotes.
import csv
import system

// What a message calls one of a file's rows, and how many columns each must have.
pub data RowKind { noun: Text, column_count: Size }

pub data HiddenRow { noun: Text, line: Int }

pub HiddenRow is Shown {
  fn text(self) -> LogLine {
    "a quote takes in what looks like another {@noun}, on line {@line}"
  }
}

pub data NotUtf8 { line: Int }

pub NotUtf8 is Shown {
  fn text(self) -> LogLine { "the text isn't UTF-8, on line {@line}" }
}

pub fn text_of(contents: [u8]) -> Str {
  contents.utf8() else fail NotUtf8 { line: first_invalid_line(contents) }
}

fn first_invalid_line(contents: [u8]) -> Int {
  index = contents.split('\n').list().find_where(line => line.utf8() is none)
  1 + (index else panic("no character spans two lines"))
}

pub spec fn is_blank_row(row: [List<u8>]) -> Bool {
  every cell in row {
    every byte in cell { byte == ' ' or byte == '\t' }
  }
}

pub spec fn filled_count(text: [u8]) -> Int {
  csv.table_of(text, ',').count(row => not is_blank_row(row))
}

pub spec fn could_hide_a_row(cell: [u8], row_commas: Int) -> Bool {
  cell.has('\n') and cell.count(byte => byte == ',') >= row_commas
}

pub spec fn hides_no_row(rows: [List<List<u8>>], row_commas: Int) -> Bool {
  every row in rows {
    every cell in row { not could_hide_a_row(cell, row_commas) }
  }
}

// Each row after the header gives one record, unless it's blank, and no cell could hide another.
pub spec fn is_read_whole(text: Str, record_count: Int, row_commas: Int) -> Bool {
  file = csv.without_bom(text, true)
  record_count == filled_count(file) - 1 and hides_no_row(csv.table_of(file, ','), row_commas)
}

const cell_rules = csv.RecordOptions { trim_cells: true }

// The first row that isn't blank is the header. `csv.decode` can't read the whole file, since it
// refuses most blank rows and any repeated name. So `reader` finds the rows that aren't blank, and
// `decoder` is given just their lines.
pub fn decode<T: csv.Csv + Owned>(text: Str, kind: RowKind) -> List<T> {
  spec filled = filled_count(csv.without_bom(text, true))
  claim if succeeds { result.size == max(filled - 1, 0) }
  claim if succeeds and result.size > 0 { is_read_whole(text, result.size, kind.column_count - 1) }

  var reader = csv.reader(text, ',')
  if not next_filled_row(edit reader) {
    check_header<T>("", 1)
    return []
  }

  var decoder = decoder_for<T>(reader.row, reader.line)
  lines = text.split_inclusive('\n')
  var records = List<T>()
  while next_filled_row(edit reader) {
    invariant 1 + records.size + filled_count(reader.remaining()) == filled

    records.push(decode_row<T>(edit decoder, lines, reader.line))
  }

  refuse_hidden_rows(text, kind)
  records
}

// Two stray quotes, such as ditto marks in a column of notes, make valid CSV in which two rows are
// one. The cell between them then has a line break, and a whole row's commas.
fn refuse_hidden_rows(text: Str, kind: RowKind) {
  spec all_rows = csv.table_of(csv.without_bom(text, true), ',')
  claim if succeeds { hides_no_row(all_rows, kind.column_count - 1) }

  row_commas = kind.column_count - 1
  var reader = csv.reader(text, ',')
  while reader.next() {
    invariant reader.separator_byte() == ',' and not reader.is_exact()
    invariant if hides_no_row(csv.table_of(reader.remaining(), ','), row_commas) {
      hides_no_row(all_rows, row_commas)
    }

    if reader.row.any(
      cell => cell.has('\n') and cell.bytes.count(byte => byte == ',') >= row_commas
    ) {
      fail HiddenRow { noun: kind.noun, line: reader.line }
    }
  }
}

fn next_filled_row(edit reader: csv.Reader) -> Bool {
  proved require reader.separator_byte() == ',' and not reader.is_exact()
  spec filled = filled_count((old reader).remaining())
  claim reader.separator_byte() == ',' and not reader.is_exact()
  claim if succeeds and result { filled_count(reader.remaining()) == filled - 1 }
  claim if succeeds and not result { filled == 0 }

  while reader.next() {
    invariant filled_count(reader.remaining()) == filled

    if reader.row.any(cell => cell.bytes.any(byte => byte != ' ' and byte != '\t')) { return true }
  }

  false
}

// Columns with no name are ignored, however many there are.
fn without_repeated_extras(names: [Text], required: [Text]) -> List<Text> {
  var seen = Set<Text>(), kept = List<Text>()
  for name in names {
    kept.push(if seen.has(name) and not required.has(name.trim()) { "" } else { name })
    seen.add(name)
  }

  kept
}

// Returns a decoder for the rows under a header with these names.
fn decoder_for<T: csv.Csv + Owned>(names: [Text], line: Size) -> csv.LineReader {
  var header = ""
  csv.add_exact_row(edit header, without_repeated_extras(names, csv.column_names<T>()), ',')
  check_header<T>(header, line)

  var decoder = csv.named_line_reader(',')
  decoder.max_row_bytes = system.no_limit
  for part in header.split_inclusive('\n') { _ = decoder.add_line(part) }
  decoder
}

// Fails if a column is missing or repeated, and blames this line of the file.
fn check_header<T: csv.Csv + Owned>(header: Str, line: Size) {
  _ = csv.decode<T>(header, ',', cell_rules) catch e {
    match e {
      csv.ParseError(error) => fail csv.ParseError { ..error, line }
      csv.RecordError(error) => fail csv.RecordError { ..error, line }
    }
  }
}

// Decodes the row that starts on this line. The decoder doesn't see every line, so its own line
// numbers are replaced.
fn decode_row<T: csv.Csv + Owned>(edit decoder: csv.LineReader, lines: [Str], line: Size) -> T {
  for part in lines[line - 1..] {
    match decoder.add_line(part) {
      :need_input => {}  // A quoted cell goes on to the next line.
      :invalid(kind) => fail csv.ParseError { line, kind }
      :row => return decoder.decode<T>(cell_rules) catch e { fail csv.RecordError { ..e, line } }
    }
  }

  panic("the reader has found this row's end")
}
