// Where the picture is saved, and which files it may replace.
import sim
import server/scenarios { CommandResult, main_host, read_file, run_command, write_file }
import ../main { complaint, expect_refusal, file_names, schedule_of_three, with_tool }
import ../samples { Samples, four, header, noted_header, three, timed_header }

const misnamed = "--out has to end in .svg, or be a name with no dot"
const overwrites = "the picture would overwrite the pool"

const two = header + "a,100,8,1m\nb,100,8,1m\n"

// ## Saving

test "the picture is saved as drain.svg, or where --out says" with scenarios {
  with_tool(() => {
    expect run_command("pool.csv --out team.svg").exit_code == 0
    expect read_file("drain.svg") is none
    expect run_command("pool.csv").exit_code == 0

    saved = read_file("drain.svg") else panic("there's no picture")
    expect saved.contains("<title>Draining 3 backends takes 12m</title>")
    expect read_file("team.svg") == saved
  })
}

test "the picture replaces an earlier one, or any other file that isn't a pool" (other: List<u8>)
    with scenarios {
  with_tool(() => {
    expect run_command("pool.csv -o expected.svg").exit_code == 0
    expect run_command("pool.csv --maintenance 1h").exit_code == 0
    write_file("other", other)
    for path in ["drain.svg", "other"] {
      expect run_command("- -o {path}", input: three) == CommandResult { stdout: schedule_of_three }
      expect read_file(path) == read_file("expected.svg")
    }
  })
}

test "a refused pool saves nothing" with scenarios {
  with_tool(() => {
    expect run_command("-", input: header + "a,100,60,1m\n").exit_code == 1
    expect read_file("drain.svg") is none
  })
}

test "a picture that can't be saved exits with 3" with scenarios {
  expect_refusal(
    [("pool.csv", each(three, two))],
    "pool.csv -o nowhere/a.svg",
    complaint(3, "the picture wasn't saved: \"nowhere/a.svg\": no such file or folder"),
  )
}

// ## The file's name

test "an --out that's named for another kind of file exits with 2, before planning" with scenarios {
  name = each("team.png", "team.ppm")
  with_tool(() => {
    // The second pool would be refused with 1 if it were planned.
    for input in [three, header + "solo,10,5,1m\n"] {
      expect run_command("- -o {name}", input: input) == complaint(2, misnamed)
      expect read_file(name) is none
    }
  })
}

test "the picture doesn't replace a .csv in which a half-life lacks its unit" with scenarios {
  with_tool(() => {
    write_file("next.csv", three + "d,100,8,5\n")
    expect run_command("pool.csv -o next.csv") == complaint(2, misnamed)
    expect read_file("next.csv") == three + "d,100,8,5\n"
  })
}

type Ending = Int where 0 <= it < 9
type Endings = List<Ending> where it.size <= 3

// Only the first three are a picture's.
const endings: List<Text> = [
  ".svg",
  ".SVG",
  ".sVg",
  ".png",
  ".csv",
  ".svgz",
  ".",
  ".2",
  ".\u{17f}vg",
]

test "a file is written only if its own name has no dot, or ends in .svg" (
  chosen: Endings,
  is_there: Bool,
) with scenarios {
  folder = each("", "./", "v1.2/", "old.svg/")
  path = folder + each("team", "svg") + chosen.map(ending => endings[ending]).join("")
  with_tool(() => {
    write_file("{folder}other", "")
    if is_there { write_file(path, "my notes") }
    earlier = read_file(path)
    outcome = run_command("pool.csv --out {path}")
    if chosen.last() is some(ending) and ending >= 3 {
      expect (outcome, read_file(path)) == (complaint(2, misnamed), earlier)
    } else {
      expect outcome == CommandResult { stdout: schedule_of_three }
      expect read_file(path) is some(saved) and saved.starts_with("<svg")
    }
  })
}

// ## Keeping a pool

// With `saved` at `path`, the command is refused for overwriting a pool, and leaves it as it was.
fn expect_kept(path: Str, saved: Str, arguments: Str, input: Str = "") {
  with_tool(() => {
    write_file(path, saved)
    expect run_command(arguments, input: input) == complaint(2, overwrites)
    expect read_file(path) == saved
  })
}

test "the picture never replaces the pool that's being planned" with scenarios {
  expect_kept("pool.csv", three, "pool.csv -o ./pool.csv")
}

test "a pool is kept under any name, even if it can no longer be planned" with scenarios {
  saved = each(
    three,
    // Two names clash only in case.
    three + "A,100,40,1m\n",
    // A cell holds a line break.
    noted_header + "a,100,8,1m,\"two\nlines\"\nb,100,8,1m,\n",
    // A cell of drain_timeout is bad, missing or below the minimum.
    timed_header + "a,100,8,1m,{each("soon", "30s", "366d", "1,5m", "5\"", "\"5m")}\n",
    timed_header + "a,100,8,1m\n",
    timed_header + "a,100,8,1m,2m\nb,100,8,1m,\n",
    // Its heading is repeated or misspelled.
    "drain_timeout,{timed_header}1m,a,100,8,1m,2m\n",
    "name,capacity,sessions,half_life,timeout\na,100,8,1m,never\nb,100,8,1m,\n",
  )

  path = each("pool.csv", "next.csv", "next.svg", "next")
  if path == "pool.csv" {
    expect_kept(path, saved, "- -o {path}", input: three)
  } else {
    expect_kept(path, saved, "pool.csv --min-drain 5m -o {path}")
  }
}

test "keeping a faulty pool leaves every file as it was, whether or not its name suits"
    with scenarios {
  (path, saved) = each(
    ("next.svg", header + "web,100,8,1m\nWEB,100,8,1m\n"),
    ("next.csv", timed_header + "a,100,8,1m,soon\nb,100,8,1m\n"),
  )

  expect_refusal([("pool.csv", two), (path, saved)], "pool.csv -o {path}", complaint(2, overwrites))
}

test "a saved pool is never replaced, whatever is planned and however it's read" (
  samples: Samples<2, 6, 8>,
  is_from_spreadsheet: Bool,
) with scenarios {
  rows = List.filled_by(samples.size, index => {
    sample = samples[index]
    "web-{index},{60 + sample.capacity},{sample.sessions},{sample.half_life}m\n"
  })

  plain = header + rows.join("")
  saved = if is_from_spreadsheet {
    "\u{feff}{plain.replace("name", "Name").replace("\n", "\r\n")}"
  } else {
    plain
  }

  (path, option) = each(("saved.csv", "-o saved.csv"), ("drain.svg", ""))
  (source, input) = each(
    ("./{path}", ""),
    ("pool.csv", ""),
    ("-", saved),
    ("-", header + rows[1..].join("") + "spare,100,0,1m\n"),
  )

  expect_kept(path, saved, "{source} {option}", input)
}

test "a file that can't be checked for a pool is kept, and the command exits with 3"
    with scenarios {
  with_tool(() => {
    write_file("pool.svg", three)
    main_host().edit_disk(disk => { disk.denied = ["pool.csv", "pool.svg"] })
    expect run_command("- -o pool.svg", input: three)
      == complaint(3, "the picture wasn't saved: \"pool.svg\": access is denied")

    // This one's name is enough to refuse it.
    expect run_command("- -o pool.csv", input: three) == complaint(2, misnamed)
  })
}

test "the picture doesn't replace a pool that's copied there during the run" with scenarios {
  with_tool(() => {
    // The first file operation looks for a pool, and the planning comes before the second.
    (outcome, _) = sim.pause_at_file_operation(
      2,
      1m,
      () => run_command("- -o next", input: three),
      _ => write_file("next", four),
    )

    expect read_file("next") == four
    expect outcome == complaint(2, overwrites)
  })
}

test "a pool is kept whenever it's copied there, until the picture has begun to be written"
    with scenarios {
  (path, option) = each(("next.svg", "-o next.svg"), ("drain.svg", "--within 9m"))
  has_earlier_picture = each(false, true)
  operation = each(1..=25)
  with_tool(() => {
    if has_earlier_picture { write_file(path, "<svg/>") }
    at_start = file_names()
    (outcome, was_in_time) = sim.pause_at_file_operation(
      operation,
      1m,
      () => run_command("pool.csv {option}"),
      _ => {
        is_untouched = file_names() == at_start and (read_file(path) else "<svg/>") == "<svg/>"
        write_file(path, four)
        is_untouched
      },
    )

    if operation == 25 { expect was_in_time is none }  // So no operation was left out.
    if was_in_time == true {
      expect read_file(path) == four
      expect outcome == complaint(2, overwrites)
      expect file_names().filter(name => name != path) == ["pool.csv"]
    }
  })
}
