// drain-curves POOL [--out FILE] [--step TIME] [--maintenance TIME] [--cutoff N] [--max-out N]
//              [--min-drain TIME] [--timeout TIME] [--within TIME]
import cli
import io
import system
import ./drain { Drain, Settings }
import ./picture
import ./pool { Backend }
import ./report
import ./schedule
import ./timeout
import ./units { Period, PositiveCount, StepLength }
import ./window

// Plans a rolling drain of load-balancer backends, prints the schedule, and saves heat strips.
// POOL is a CSV file, or - for standard input. Its columns are name, capacity, sessions and
// half_life, as in web-01,4000,2300,90s. It may also have drain_timeout, which is a time, never,
// or blank for the default. Without that column, no heading may contain the word timeout. No cell
// or heading may hold a line break.
data Options {
  pool: cli.FileOrDash,
  out: cli.File?,             // save the picture as NAME.svg, or with no dot (drain.svg by default)
  step: StepLength = 1m,      // the time from one step of the plan to the next
  maintenance: Period = 0s,   // how long each backend stays out after it has drained
  cutoff: PositiveCount = 1,  // end a drain when N sessions are left, and close them
  max_out: PositiveCount?,    // the most backends that may be out at once (all but one by default)
  min_drain: Period = 0s,     // the shortest that a drain lasts. No timeout may be shorter
  timeout: Duration?,         // the default timeout, at which a drain's sessions are closed
  within: Duration?,          // shorten the default timeout, down to --min-drain, to finish in TIME
}

Options is cli.Cli {
  pool as "POOL",
  out as "-o --out FILE",
  step as "--step TIME",
  maintenance as "--maintenance TIME",
  cutoff as "--cutoff N",
  max_out as "--max-out N",
  min_drain as "--min-drain TIME",
  timeout as "--timeout TIME",
  within as "--within TIME"
}

table Fault   | exit_code: u8 {
  no_plan     | 1
  bad_input   | 2
  lost_output | 3
}

data Failure { fault: Fault, message: Text }

fn read_pool(source: cli.FileOrDash, settings: Settings) -> List<Backend> {
  bytes = io.reader_or_stdin(source.path()).read_all() catch e {
    fail Failure { fault: :bad_input, message: "{e}" }
  }

  text = bytes.utf8() else fail Failure { fault: :bad_input, message: "the pool isn't UTF-8 text" }
  pool.parse(text, settings.step, settings.shortest_drain()) catch e {
    fail Failure { fault: :bad_input, message: "{e}" }
  }
}

// This goes by what the file holds, since a pool that's piped in has no name to compare.
fn holds_a_pool(path: Path) -> Bool {
  stat = io.stat(path) else return false

  // Reading from a pipe or a terminal would wait for input.
  if stat.kind is not :file { return false }

  pool.is_pool(io.read(path))
}

fn refuse_to_overwrite(out: Path) {
  is_pool = holds_a_pool(out) catch e { fail unsaved(e) }
  if is_pool { fail overwrites_pool() }
}

// A name with no dot, such as /dev/stdout, isn't meant for any other kind of file.
fn suits_a_picture(out: Path) -> Bool {
  name = out.display().split('/').last() else panic("a split has a part")
  name is "." | ".." or not name.has('.') or name.lower_ascii().ends_with(".svg")
}

fn refuse_unsuitable(out: Path) {
  if suits_a_picture(out) { return refuse_to_overwrite(out) }

  // This file is kept either way, even if it can't be read. What it holds only picks the message.
  is_pool = holds_a_pool(out) catch _ { false }
  if is_pool { fail overwrites_pool() }
  fail Failure { fault: :bad_input, message: "--out has to end in .svg, or be a name with no dot" }
}

fn overwrites_pool() -> Failure {
  Failure { fault: :bad_input, message: "the picture would overwrite the pool" }
}

fn unsaved(reason: io.Error) -> Failure {
  Failure { fault: :lost_output, message: "the picture wasn't saved: {reason}" }
}

fn save_picture(out: Path, svg: Str) {
  io.save_or_print(out, add => {
    // Planning can take minutes, so a pool may have been put there since the first look.
    refuse_to_overwrite(out)
    add(svg)
  }) catch io.Error(e) {
    fail unsaved(e)
  }
}

fn read_settings(options: Options) -> Settings {
  var settings = Settings {
    step: options.step,
    maintenance: options.maintenance,
    cutoff: options.cutoff,
    max_out: options.max_out,
    min_drain: options.min_drain,
  }

  if options.timeout is some(length) {
    steps = timeout.to_timeout(length, options.step)
      else fail Failure { fault: :bad_input, message: "--timeout has to be from one step to 365d" }
    shortest = settings.shortest_drain()
    if steps < shortest {
      shortfall = timeout.Shortfall { steps, shortest, step: options.step }
      fail Failure { fault: :bad_input, message: "--timeout {shortfall}" }
    }

    settings.default_timeout = steps
  }

  settings
}

fn read_window(options: Options) -> Size? {
  length = try options.within
  steps = window.to_window(length, options.step) else fail Failure {
    fault: :bad_input,
    message: "--within has to be above 0, and at most both 365d and 10,000 steps",
  }

  steps
}

spec fn all_last_the_minimum(drains: [Drain], options: Options) -> Bool {
  every drain in drains {
    (drain.drained - drain.start) * options.step.micros() >= options.min_drain.micros()
  }
}

fn run(options: Options) {
  // The harm: I'm shown a plan in which a backend is worked on while it's still in rotation.
  claim before report.schedule_text(_, shown, _) { all_last_the_minimum(shown, options) }
  claim before picture.svg(_, shown, _) { all_last_the_minimum(shown, options) }

  var settings = read_settings(options)
  within = read_window(options)
  backends = read_pool(options.pool, settings)
  out: Path = if options.out is some(file) { file.path() } else { "drain.svg" }
  refuse_unsuitable(out)

  if within is some(steps) {
    settings = window.fit(backends, settings, steps) catch e {
      message = match e {
        schedule.CannotSpare(problem) => report.refusal(problem)
        window.TooLate(problem) => report.lateness(problem, settings)
      }

      fail Failure { fault: :no_plan, message }
    }
  }

  // The claims above rest on this. Drain.new says why.
  prove settings.has_no_short_timeout(backends)

  drains = schedule.plan(backends, settings) catch e {
    fail Failure { fault: :no_plan, message: report.refusal(e) }
  }

  // This comes first, so that a reader who stops early, as `head` does, still gets the picture.
  save_picture(out, picture.svg(backends, drains, settings))

  io.with_stdout(add => add(report.schedule_text(backends, drains, settings))) catch e {
    fail Failure { fault: :lost_output, message: "the schedule is incomplete: {e}" }
  }
}

fn main() -> u8 {
  options = cli.read<Options>("drain-curves") catch e { return cli.report(e) }
  run(options) catch failure {
    return io.report(
      failure.fault.exit_code,
      "drain-curves: {system.unquoted_line(failure.message)}",
    )
  }

  0
}
