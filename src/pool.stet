// The backends to drain, as read from the engineer's CSV file.
import csv
import time
import unicode
import ./timeout { Shortfall, Timeout, TimeoutRule }
import ./units { Count, HalfLife, PositiveCount, StepLength }

pub data Backend {
  name: Text,
  capacity: PositiveCount,
  sessions: Count,
  half_life: HalfLife,
  timeout: TimeoutRule = :default,
}

data Row {
  name: Text,
  capacity: PositiveCount,
  sessions: Count,
  half_life: Text,
  drain_timeout: Text = "",
}

Row is csv.Csv

pub type InvalidPool =
  | no_backends
  | line_break(line: Int)
  | misspelled_timeout(heading: Text)
  | blank_name(line: Int)
  | repeated_name(line: Int, first_line: Int)
  | bad_half_life(line: Int)
  | bad_timeout(line: Int)
  | short_timeout(line: Int, shortfall: Shortfall)

pub InvalidPool is Shown {
  fn text(self) -> Text {
    match self {
      :no_backends => "there are no backends"
      :line_break(line) =>
        "line {line}: a cell holds a line break, and a stray quote may be the cause"
      :misspelled_timeout(heading) => "the heading \"{heading}\" looks like a timeout, "
        + "but the column has to be named drain_timeout"
      :blank_name(line) => "line {line}: the name is blank"
      :repeated_name(line, first_line) => "line {line}: the name is already on line {first_line}"
      :bad_half_life(line) =>
        "line {line}: half_life has to be a time such as 90s or 1.5h, above 0 and at most 365d"
      :bad_timeout(line) =>
        "line {line}: drain_timeout has to be blank, never, or a time from one step to 365d"
      :short_timeout(line, shortfall) => "line {line}: drain_timeout {shortfall}"
    }
  }
}

// Returns one backend for each line, in the file's order. No two of them have the same name, even
// if the case of A to Z is ignored, and none has a timeout of fewer steps than `shortest`.
pub fn parse(text: Str, step: StepLength, shortest: Timeout) -> List<Backend> {
  claim if succeeds {
    every backend in result {
      if backend.timeout is :after(steps) { steps >= shortest }
    }
  }

  refuse_line_breaks(text)
  header = read_header(text)
  if header.misspelled_timeout() is some(heading) { fail InvalidPool.misspelled_timeout(heading) }

  numbered = number_other_columns(text, header)
  var reader = open_rows(numbered)
  var backends = List<Backend>(), line_of_name = Map<Text, Int>()
  while next_row(edit reader) is some(row) {
    line = reader.line
    if row.name.is_empty() { fail InvalidPool.blank_name(line) }
    key = row.name.lower_ascii()
    if line_of_name.get(key) is some(first) { fail InvalidPool.repeated_name(line, first) }
    line_of_name[key] = line

    half_life = parse_half_life(row.half_life) else fail InvalidPool.bad_half_life(line)
    rule = timeout.parse_rule(row.drain_timeout, step) else fail InvalidPool.bad_timeout(line)
    if rule is :after(steps) and steps < shortest {
      fail InvalidPool.short_timeout(line, Shortfall { steps, shortest, step })
    }

    backends.push(Backend {
      name: row.name,
      capacity: row.capacity,
      sessions: row.sessions,
      half_life,
      timeout: rule,
    })
  }

  if backends.is_empty() { fail InvalidPool.no_backends }
  backends
}

// Whether a file is worth keeping as a pool. That asks less than `parse` does, which also refuses a
// fault in drain_timeout or its heading, a line break in a cell, and names that clash only in case.
pub fn is_pool(contents: [u8]) -> Bool {
  header = read_header(contents.utf8_lossy()) catch _ { return false }

  // A missing comma or a stray quote or byte in drain_timeout spoils its whole row. So if that
  // column is there, the rows can't be trusted to tell, and the headings are enough.
  if csv.column_names<Row>().all(name => header.has_column(name)) { return true }

  text = contents.utf8() else return false
  has_sound_rows(text, header) catch _ { false }
}

// There's at least one row, and each has valid numbers and a name that no other has exactly.
fn has_sound_rows(text: Str, header: Header) -> Bool {
  numbered = number_other_columns(text, header)
  var reader = open_rows(numbered), names = Set<Text>()
  while next_row(edit reader) is some(row) {
    if row.name.is_empty() or names.has(row.name) { return false }
    if parse_half_life(row.half_life) is none { return false }
    names.add(row.name)
  }

  not names.is_empty()
}

// Two stray quotes make one cell of all that's between them, which would swallow whole backends.
fn refuse_line_breaks(text: Str) {
  var reader = csv.reader(text, ',')
  loop {
    has_row = reader.next() catch e {
      // The row ran on past its line, so the cause is there, and not where the reader gave up.
      if e.line > reader.line { fail InvalidPool.line_break(reader.line) }
      fail e
    }

    if not has_row { return }
    if reader.row.any(cell => cell.has('\n') or cell.has('\r')) {
      fail InvalidPool.line_break(reader.line)
    }
  }
}

// The file's first row, as it's written. An empty file has no headings.
data Header { headings: List<Text>, row_number: Size }

fn read_header(text: Str) -> Header {
  var reader = csv.reader(text, ',')
  _ = reader.next()
  Header { headings: reader.row, row_number: reader.row_number }
}

fn Header.has_column(self, name: Str) -> Bool {
  @headings.any(heading => column_name(heading) == name)
}

// Other columns are ignored, so a misspelled drain_timeout would lose every `never` in it.
fn Header.misspelled_timeout(self) -> Text? {
  if @has_column("drain_timeout") { return none }
  @headings.first_where(heading => column_name(heading).contains("timeout"))
}

fn column_name(heading: Str) -> Text { heading.trim().lower_ascii() }

// The reader refuses any heading that's repeated, so this makes the ignored ones distinct. They
// keep their text, which lets a complaint quote a misspelled one.
fn number_other_columns(text: Str, header: Header) -> Text {
  needed = csv.column_names<Row>()
  var changes = List<csv.Change>()
  for index, heading in header.headings {
    if needed.has(column_name(heading)) { continue }
    changes.push(:set(header.row_number, index, "column {index + 1}: {heading}"))
  }

  csv.with_changes(text, csv.Writer.for_programs(','), changes) catch csv.MissingRow(_) {
    panic("the header was read from this text")
  }
}

fn open_rows(numbered: Str) -> csv.Reader {
  var reader = csv.named_reader(numbered, ',')
  reader.rename_columns(heading => column_name(heading))
  reader
}

fn next_row(edit reader: csv.Reader) -> Row? {
  if not reader.next() { return none }

  var row =
    reader.decode<Row>(csv.RecordOptions { allow_missing: ["drain_timeout"], trim_cells: true })
  row.name = unicode.trim(row.name)
  row
}

fn parse_half_life(text: Str) -> HalfLife? { HalfLife.of(try time.parse_duration(text)) }
