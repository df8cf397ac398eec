import ./samples { header }

fn read(text: Str) -> List<Backend> { parse(text, step: 1m, shortest: 1) }

fn complaint_about(text: Str) -> Text {
  _ = read(text) catch e { return "{e}" }
  "accepted"
}

// The message for a file with these rows.
fn complaint(rows: Str) -> Text { complaint_about(header + rows) }

fn two_backends() -> List<List<Text>> {
  [
    ["name", "capacity", "sessions", "half_life"],
    ["web-1", "1000", "640", "90s"],
    ["web-2", "500", "0", "1.5h"],
  ]
}

fn as_csv(rows: [List<Text>]) -> Text {
  var writer = csv.Writer.for_programs(',')
  for row in rows { writer.write_row(row) }
  writer.take_text()
}

test "each row is a backend" {
  expect read(header + "web-1,1000,640,90s\nweb-2,500,0,1.5h\n") == [
    Backend { name: "web-1", capacity: 1000, sessions: 640, half_life: 90s },
    Backend { name: "web-2", capacity: 500, sessions: 0, half_life: 90m },
  ]
}

test "a spreadsheet's export is read, whatever its columns' order, case and spacing" {
  expect read("\u{feff}Half_Life, Name, Rack, Sessions, Capacity\r\n5m, web-1 ,r7, 12, 10\r\n\r\n")
    == [Backend { name: "web-1", capacity: 10, sessions: 12, half_life: 5m }]
}

test "two other columns may have the same heading" {
  expect read("name,notes,capacity,sessions,half_life,notes\nweb-1,old,10,2,5m,noisy\n")
    == [Backend { name: "web-1", capacity: 10, sessions: 2, half_life: 5m }]
}

// Headings that repeat, differ only in case or spacing, or come close to one that's needed.
const other_headings: List<Text> = [
  "notes", "Notes ", "", "last\npatched", "a,\"b\"", "names", "half life", "column 1: notes",
]

data OtherColumn { position: u8, heading: u8, cell: Text }

test "other columns never change the pool, wherever they are and whatever they hold on one line" (
  others: List<OtherColumn>,
) {
  var rows = two_backends()
  for other in others {
    position = Int(other.position) % (rows[0].size + 1)
    rows[0].insert(position, other_headings[Int(other.heading) % other_headings.size])
    for edit row in rows[1..] { row.insert(position, other.cell) }
  }

  plain = read(header + "web-1,1000,640,90s\nweb-2,500,0,1.5h\n")
  expect is_pool(as_csv(rows))
  if rows.find_where(row => row.any(cell => cell.has('\n') or cell.has('\r'))) is some(index) {
    expect read(as_csv(rows)) fails InvalidPool.line_break(index + 1)
  } else {
    expect read(as_csv(rows)) == plain
  }

  on_one_line = rows.map(row => row.map(cell => cell.replace("\n", " ").replace("\r", " ")))
  expect read(as_csv(on_one_line)) == plain
}

test "a column that's needed can't be there twice" {
  heading = each("name", "Capacity", " sessions", "half_life")
  expect read("{heading},{header}1,a,10,1,5m\n") fails csv.ParseError {
    line: 1,
    kind: :duplicate_column,
  }
}

test "a complaint's line counts blank lines" {
  expect read("\n\"a b\",\"a b\",{header}\n,,web-1,10,1,soon\n") fails InvalidPool.bad_half_life(4)
  expect read("\n\"a\nb\",\"a\nb\",{header},,web-1,10,1,soon\n") fails InvalidPool.line_break(2)
}

test "a quote that's never closed, or a CR outside quotes, is refused as invalid CSV" {
  expect complaint("a,10,1,\"5m\nb,10,1,5m\n") == "a quote isn't closed, on line 2"
  expect read(header + "a,10,1,5m\rb,10,1,5m\n") fails csv.ParseError { line: 2, kind: :bare_cr }
}

test "a pool needs backends, each with a name of its own" {
  expect read(header) fails InvalidPool.no_backends
  expect complaint(" ,10,1,5m") == "line 2: the name is blank"
  expect complaint("a,10,1,5m\nb,10,1,5m\na ,20,2,1m") == "line 4: the name is already on line 2"
}

// Each of these is one character, with all its spellings. Only A to Z have two, though the others
// come in pairs that look like a change of case.
const characters: List<List<Text>> = [
  ["a", "A"],
  ["z", "Z"],
  ["é"],
  ["É"],
  ["@"],
  ["`"],
  ["k", "K"],
  ["\u{212a}"],
]

data Keystroke { character: u8, spelling: u8 }
type Name = List<Keystroke> where 1 <= it.size <= 2
type Names = List<Name> where 1 <= it.size <= 12

test "a pool is refused just when it has a host twice, and otherwise keeps its names as written" (
  names: Names,
) {
  hosts = names.map(name => name.map(key => Int(key.character) % characters.size))
  written = names.map(name => {
    name
      .map(key => {
        spellings = characters[Int(key.character) % characters.size]
        spellings[Int(key.spelling) % spellings.size]
      })
      .join("")
  })

  text = header + written.map(name => "{name},10,1,5m\n").join("")
  for row, host in hosts {
    if hosts[..row].find(host) is some(first) {
      expect read(text) fails InvalidPool.repeated_name(row + 2, first + 2)
      return
    }
  }

  expect read(text).map(backend => backend.name) == written
}

test "a half-life needs a unit, and has to be in range" {
  expect read(
    header + "a,10,1,{each("", "90", "0s", "-5m", "366d", "soon")}"
  ) fails InvalidPool.bad_half_life(2)
  expect complaint("a,10,1,{each("1ms", "365d")}") == "accepted"
}

const timed_header = "name,capacity,sessions,half_life, Drain_Timeout\n"

test "a backend's timeout is blank, never, or a time that's rounded down to whole steps" {
  cells = ["", " ", "never", " NeVeR ", "1m", "119.9s", "1h 30m", "365d"]
  rows = List.filled_by(cells.size, index => "web-{index},10,1,5m,{cells[index]}\n")
  expect read(timed_header + rows.join("")).map(backend => backend.timeout) == [
    :default,
    :default,
    :unlimited,
    :unlimited,
    :after(1),
    :after(1),
    :after(90),
    :after(525_600),
  ]
}

test "any other timeout is refused, and so is a second column of them" {
  cell = each("59.9s", "0s", "-5m", "365d1s", "90", "none", "nevermore")
  expect read(timed_header + "a,10,1,5m,\nb,10,1,5m,{cell}") fails InvalidPool.bad_timeout(3)
  expect read("drain_timeout,{timed_header}1m,a,10,1,5m,1m\n") fails csv.ParseError {
    line: 1,
    kind: :duplicate_column,
  }
}

type Prefix = Int where 0 <= it < 8
type Suffix = Int where 0 <= it < 5
type Position = Int where 0 <= it <= 4

const prefixes: List<Text> = ["drain_", " Drain_", "", "drain ", "DRAIN-", "drain", "idle_", "é,\""]
const suffixes: List<Text> = ["", " ", "s", "\u{a0}", " (m)"]

test "a never under any heading with timeout in it is obeyed or refused, unless the column is there" (
  prefix: Prefix,
  capitals: [Bool; 7],
  suffix: Suffix,
  position: Position,
) {
  word = List.filled_by(7, at => if capitals[at] { "TIMEOUT"[at] } else { "timeout"[at] })
  heading = prefixes[prefix] + word.utf8_lossy() + suffixes[suffix]
  var rows = two_backends()
  for row, cell in [heading, "never", ""] { rows[row].insert(position, cell) }

  if prefix <= 1 and suffix <= 1 {
    expect read(as_csv(rows)).map(backend => backend.timeout) == [:unlimited, :default]
    return
  }

  message = complaint_about(as_csv(rows))
  expect message.contains("\"{heading}\"") and message.ends_with(" drain_timeout")

  for row, cell in ["Drain_Timeout ", "", ""] { rows[row].push(cell) }
  expect read(as_csv(rows)) == read(as_csv(two_backends()))
}

test "a pool is still a pool, whatever is in its column of timeouts" (cell: List<u8>) {
  expect is_pool(concat([timed_header, "a,10,1,5m,", cell, "\nb,10,1,5m,\n"]))
}

test "a pool is still a pool with that heading misspelled" {
  expect is_pool("name,capacity,sessions,half_life,drain timeout\na,10,1,5m,never\n")
}

test "without drain_timeout, it takes a row, and each needs valid numbers and a name of its own" {
  expect is_pool(header + "a,10,1,5m\nA,10,1,5m\n")
  expect not is_pool(each("", header))
  expect not is_pool(
    header + "a,10,1,5m\n" + each("a,10,1,5m", " ,10,1,5m", "b,0,1,5m", "b,10,1,5")
  )
}

test "that heading alone doesn't make a pool" { expect not is_pool("name,drain_timeout\na,5m\n") }

test "counts are whole numbers in range" {
  expect complaint("a,1000000000,1000000000,5m") == "accepted"
  expect complaint("a,{each("0", "-1", "1.5", "", "1000000001")},1,5m").contains("capacity")
  expect complaint("a,10,{each("-1", "1.5", "", "1000000001")},5m").contains("sessions")
}

test "a damaged file gives a pool or a complaint, and never a panic" (position: u8, byte: u8) {
  var rows = copy "web-1,1000,640,90s\n\"web,2\",500,0,1h30m\n".bytes
  rows[Int(position) % rows.size] = byte
  expect not complaint(rows.utf8_lossy()).is_empty()
}
