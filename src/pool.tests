const header = "name,capacity,sessions,half_life\n"

// The message for a file with these rows.
fn complaint(rows: Str) -> Text {
  _ = parse(header + rows) catch e { return "{e}" }
  "accepted"
}

test "each row is a backend" {
  expect parse(header + "web-1,1000,640,90s\nweb-2,500,0,1.5h\n") == [
    Backend { name: "web-1", capacity: 1000, sessions: 640, half_life: 90s },
    Backend { name: "web-2", capacity: 500, sessions: 0, half_life: 90m },
  ]
}

test "a spreadsheet's export is read, whatever its columns' order, case and spacing" {
  expect parse("\u{feff}Half_Life, Name, Rack, Sessions, Capacity\r\n5m, web-1 ,r7, 12, 10\r\n\r\n")
    == [Backend { name: "web-1", capacity: 10, sessions: 12, half_life: 5m }]
}

test "two other columns may have the same heading" {
  expect parse("name,notes,capacity,sessions,half_life,notes\nweb-1,old,10,2,5m,noisy\n")
    == [Backend { name: "web-1", capacity: 10, sessions: 2, half_life: 5m }]
}

// Headings that repeat, differ only in case or spacing, or come close to one that's needed.
const other_headings: List<Text> = [
  "notes", "Notes ", "", "last\npatched", "a,\"b\"", "names", "half life", "column 1: notes",
]

data OtherColumn { position: u8, heading: u8, cell: Text }

test "other columns never change the pool, wherever they are and whatever they hold" (
  others: List<OtherColumn>,
) {
  var rows: List<List<Text>> = [
    ["name", "capacity", "sessions", "half_life"],
    ["web-1", "1000", "640", "90s"],
    ["web-2", "500", "0", "1.5h"],
  ]
  for other in others {
    position = Int(other.position) % (rows[0].size + 1)
    rows[0].insert(position, other_headings[Int(other.heading) % other_headings.size])
    for edit row in rows[1..] { row.insert(position, other.cell) }
  }

  var writer = csv.Writer.for_programs(',')
  for row in rows { writer.write_row(row) }

  expect parse(writer.take_text()) == parse(header + "web-1,1000,640,90s\nweb-2,500,0,1.5h\n")
}

test "a column that's needed can't be there twice" {
  heading = each("name", "Capacity", " sessions", "half_life")
  expect parse("{heading},{header}1,a,10,1,5m\n") fails csv.ParseError {
    line: 1,
    kind: :duplicate_column,
  }
}

test "a complaint's line counts blank lines, and line breaks in other columns' headings" {
  expect parse("\n\"a\nb\",\"a\nb\",{header},,web-1,10,1,soon\n") fails InvalidPool.bad_half_life(5)
}

test "a pool needs backends, each with a name of its own" {
  expect parse(header) fails InvalidPool.no_backends
  expect complaint(" ,10,1,5m") == "line 2: the name is blank"
  expect complaint("a,10,1,5m\nb,10,1,5m\na ,20,2,1m") == "line 4: the name is already on line 2"
}

// Each of these is one character, with all its spellings. Only A to Z have two, though the others
// come in pairs that look like a change of case.
const characters: List<List<Text>> = [
  ["a", "A"],
  ["z", "Z"],
  ["é"],
  ["É"],
  ["@"],
  ["`"],
  ["k", "K"],
  ["\u{212a}"],
]

data Keystroke { character: u8, spelling: u8 }
type Name = List<Keystroke> where 1 <= it.size <= 2
type Names = List<Name> where 1 <= it.size <= 12

test "a pool is refused just when it has a host twice, and otherwise keeps its names as written" (
  names: Names,
) {
  hosts = names.map(name => name.map(key => Int(key.character) % characters.size))
  written = names.map(name => {
    name
      .map(key => {
        spellings = characters[Int(key.character) % characters.size]
        spellings[Int(key.spelling) % spellings.size]
      })
      .join("")
  })

  text = header + written.map(name => "{name},10,1,5m\n").join("")
  for row, host in hosts {
    if hosts[..row].find(host) is some(first) {
      expect parse(text) fails InvalidPool.repeated_name(row + 2, first + 2)
      return
    }
  }

  expect parse(text).map(backend => backend.name) == written
}

test "a half-life needs a unit, and has to be in range" {
  expect parse(
    header + "a,10,1,{each("", "90", "0s", "-5m", "366d", "soon")}"
  ) fails InvalidPool.bad_half_life(2)
  expect complaint("a,10,1,{each("1ms", "365d")}") == "accepted"
}

test "counts are whole numbers in range" {
  expect complaint("a,1000000000,1000000000,5m") == "accepted"
  expect complaint("a,{each("0", "-1", "1.5", "", "1000000001")},1,5m").contains("capacity")
  expect complaint("a,10,{each("-1", "1.5", "", "1000000001")},5m").contains("sessions")
}

test "a damaged file gives a pool or a complaint, and never a panic" (position: u8, byte: u8) {
  var rows = copy "web-1,1000,640,90s\n\"web,2\",500,0,1h30m\n".bytes
  rows[Int(position) % rows.size] = byte
  expect not complaint(rows.utf8_lossy()).is_empty()
}
