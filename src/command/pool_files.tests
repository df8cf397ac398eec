// The pool's file, and the slips in it that could lose a backend or its `never`.
import server/scenarios { CommandResult, read_file, run_command }
import ../main { complaint, expect_schedule, with_tool }
import ../samples { header, noted_header, timed_header }

test "a spreadsheet's export is planned, with its other columns ignored" with scenarios {
  expect_schedule(
    "\u{feff}Half_Life, Name,notes, SESSIONS,notes,Capacity\r\n"
      + "2m, web-1 ,old,40,,100\r\n\r\n1m,web-2,,30,\"a, b\",100\r\n1.5m,web-3,,20,,100\r\n",
    "--maintenance 5m",
    """
      Draining 3 backends takes 28m
      Steps of 1m. A drain ends at 1 session left. Maintenance takes 5m each.
      At most 2 out at once, of 2 allowed.
      Default timeout: none. Timed out: 0 of 3. Sessions closed: 3.

      #  backend  start  drained  back  sessions  closed  lingering  moved  room
      1  web-1       0s      11m   16m        40       1          0     40   150
      2  web-3       4m      13m   18m        42       1         10     60    70
      3  web-2      16m      23m   28m        90       1          0     50    60
      """,
  )
}

test "a host that's listed again in capitals is refused as a repeat" with scenarios {
  with_tool(() => {
    expect run_command("-", input: header + "web-01,100,8,1m\nweb-02,100,8,1m\nWEB-01,100,8,1m\n")
      == complaint(2, "line 4: the name is already on line 2")
  })
}

test "a misspelled drain_timeout exits with 2, and doesn't drop never" with scenarios {
  heading = each("drain timeout", "drain-timeout", "timeout", "Drain_TimeOut\u{a0}")
  with_tool(() => {
    input =
      "name,capacity,sessions,half_life,{heading}\npayments,100,50,10m,never\nweb,100,10,1m,\n"
    expect run_command("- --timeout 1m", input: input) == complaint(
      2,
      "the heading \"{heading}\" looks like a timeout, but the column has to be named drain_timeout",
    )
    expect read_file("drain.svg") is none
  })
}

test "the first such heading is quoted, with any control character escaped" with scenarios {
  with_tool(() => {
    outcome = run_command("-", input: "\u{1b}Timeout,timeout,{header}")
    expect outcome.stderr.starts_with(`drain-curves: the heading "\x1bTimeout" `)
  })
}

fn line_break_on(line: Int) -> CommandResult {
  complaint(2, "line {line}: a cell holds a line break, and a stray quote may be the cause")
}

test "two ditto marks exit with 2, and don't drop the backend between them" with scenarios {
  with_tool(() => {
    rows = "a,100,10,1m,rack 4\nb,100,10,1m,\"\nc,100,10,1m,\"\nd,100,10,1m,rack 5\n"
    expect run_command("-", input: noted_header + rows) == line_break_on(3)
    expect read_file("drain.svg") is none
  })
}

test "a line break in any cell or heading exits with 2, giving its row's first line"
    with scenarios {
  cut = each("\n", "\r", "\r\n")
  (input, line) = each(
    ("\n\"old{cut}notes\",{header},a,100,8,1m\n,b,100,8,1m\n", 2),
    ("\"name{cut}\",capacity,sessions,half_life\na,100,8,1m\nb,100,8,1m\n", 1),
    ("{header}a,100,8,1m\n\n\"b{cut}\",100,8,1m\n", 4),
    ("{header}a,100,\"8{cut}\",1m\nb,100,8,1m\n", 2),
    ("{timed_header}a,100,8,1m,\nb,100,8,1m,\"{cut}never\"\n", 3),
    // These quotes are in different columns, so the row has too few cells as well.
    ("{noted_header}a,100,8,1m,\nb,100,\"{cut}c,100,8,1m,\"\n", 3),
    // The ditto mark runs on into a later note's quotes, which isn't valid CSV.
    ("{noted_header}a,100,8,1m,\"\nb,100,8,1m,\nc,100,8,1m,\"rack 4, top\"\n", 2),
  )

  with_tool(() => { expect run_command("-", input: input) == line_break_on(line) })
}

// A note as it's typed between the commas, and whether it's a whole cell on one line.
table Note     | typed: Str      | is_sound: Bool {
  blank        | ""              | true
  plain        | "rack 4"        | true
  quoted_comma | `"rack 4, top"` | true
  quoted_ditto | `""""`          | true
  ditto        | `"`             | false
  opening      | `"rack 4`       | false
  closing      | `rack 4"`       | false
  quoted_cr    | "\"rack\r4\""   | false
}

data NotedLine { note: Note, is_after_blank_line: Bool }
type NotedLines = List<NotedLine> where 3 <= it.size <= 6
type Column = Int where 0 <= it <= 4

test "every backend's line gets its own row, or the pool is refused for a broken cell" (
  lines: NotedLines,
  column: Column,
  is_crlf: Bool,
) with scenarios {
  ending = if is_crlf { "\r\n" } else { "\n" }
  names = List.filled_by(lines.size - 1, index => "web-{index}")
  var input = ""
  for index, line in lines {
    row: Text = if index == 0 { header.trim() } else { "{names[index - 1]},100,10,1m" }
    var cells = row.split(',').list()
    cells.insert(column, line.note.typed)
    if line.is_after_blank_line { input += ending }
    input += cells.join(",") + ending
  }

  with_tool(() => {
    outcome = run_command("-", input: input)
    if outcome.exit_code == 0 {
      expect outcome.stdout.words().filter(word => word.starts_with("web-")).join(" ")
        == names.join(" ")
    } else {
      expect (outcome.exit_code, outcome.stdout, read_file("drain.svg")) == (2, "", none)
    }

    expect (outcome.exit_code == 0) == lines.all(line => line.note.is_sound)
  })
}
