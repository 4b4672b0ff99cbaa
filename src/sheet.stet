// Reads a CSV file as a person or a spreadsheet writes it: first its header, and then its rows.
// It may have blank rows and other columns, but no cell may have a line break.
import csv

// For decoding a Sheet's rows.
pub const trimmed = csv.RecordOptions { trim_cells: true }

// Two stray quotes make one cell of the rows between them, which would then go unseen.
pub data LineBreak { line: Int }

LineBreak is Shown {
  fn text(self) -> Text {
    "line {@line}: a cell has a line break, and a stray quote may be the cause"
  }
}

// A file that's been read as far as its first row that isn't blank.
pub type Header { names: List<Text>, reader: csv.Reader, line_break: LineBreak? }

// This never fails, so that a caller can refuse the wrong kind of file before any fault in it.
// `Sheet.read` reports those, since a reader that has failed fails again in the same way.
pub fn Header.read(text: Str) -> Header {
  var reader = csv.reader(text, ','), line_break: LineBreak? = none
  while reader.next() catch _ { false } {
    line_break = line_break else line_break_in(reader)
    if not is_blank(reader.row) { return Header { names: reader.row, reader, line_break } }
  }

  Header { names: [], reader, line_break }
}

pub fn Header.has_column(self, name: Str) -> Bool { @names.any(its => its.trim() == name) }

// A whole file, written again without the harmless things that a named reader refuses: blank rows,
// and other columns' repeated names. Each row stays on its line, for the messages.
pub type Sheet { text: Text = "", header_size: Size = 0, lines: Int = 0 }

// Reads the rest of a file that needs the columns of `T`, and refuses any line break in a cell.
pub fn Sheet.read<T: csv.Csv + Owned>(take header: Header) -> Sheet {
  if header.line_break is some(found) { fail found }
  var reader = take header.reader, writer = csv.Writer.for_programs(','), sheet = Sheet {}
  if not header.names.is_empty() {
    sheet.add(edit writer, without_unused_repeats(header.names, csv.column_names<T>()), reader.line)
    sheet.header_size = sheet.text.size
  }

  while reader.next() {
    if line_break_in(reader) is some(found) { fail found }
    if not is_blank(reader.row) { sheet.add(edit writer, reader.row, reader.line) }
  }

  // Otherwise a missing column is found as the first row is decoded, and reported on that line.
  if sheet.text.size == sheet.header_size { sheet.check_columns<T>() }
  sheet
}

// Fails unless the header has each of the columns of `T`.
pub fn Sheet.check_columns<T: csv.Csv + Owned>(self) {
  _ = csv.decode<T>(@text[..@header_size], ',', trimmed)
}

pub fn Sheet.rows(self) -> csv.Reader { csv.named_reader(@text, ',') }

fn Sheet.add(edit self, edit writer: csv.Writer, row: [Text], line: Int) {
  writer.write_row(row)
  @text.add("\n".repeat(line - 1 - @lines) + writer.take_text())
  @lines = line
}

// A row's first such cell always begins on the row's first line.
fn line_break_in(reader: csv.Reader) -> LineBreak? {
  if reader.row.any(cell => cell.has('\n') or cell.has('\r')) {
    LineBreak { line: reader.line }
  } else {
    none
  }
}

fn is_blank(row: [Text]) -> Bool { row.all(cell => cell.is_blank()) }

// A repeat becomes a column with no name, unless it's a needed one, which has to be refused.
fn without_unused_repeats(header: [Text], needed: [Text]) -> List<Text> {
  var seen = Set<Text>(), names = List<Text>()
  for name in header {
    is_unused_repeat = seen.has(name.trim()) and not needed.has(name.trim())
    names.push(if is_unused_repeat { "" } else { name })
    seen.add(name.trim())
  }

  names
}
