// drain-curves POOL [--out FILE] [--step TIME] [--maintenance TIME] [--cutoff N] [--max-out N]
//              [--min-drain TIME] [--timeout TIME] [--within TIME]
import cli
import io
import system
import ./drain { Drain, Settings }
import ./picture
import ./pool { Backend }
import ./report
import ./schedule
import ./timeout
import ./units { Period, PositiveCount, StepLength }
import ./window

// Plans a rolling drain of load-balancer backends, prints the schedule, and saves heat strips.
// POOL is a CSV file, or - for standard input. Its columns are name, capacity, sessions and
// half_life, as in web-01,4000,2300,90s. It may also have drain_timeout, which is a time, never,
// or blank for the default. Without that column, no heading may contain the word timeout. No cell
// or heading may hold a line break.
data Options {
  pool: cli.FileOrDash,
  out: cli.File?,             // save the picture as NAME.svg, or with no dot (drain.svg by default)
  step: StepLength = 1m,      // the time from one step of the plan to the next
  maintenance: Period = 0s,   // how long each backend stays out after it has drained
  cutoff: PositiveCount = 1,  // end a drain when N sessions are left, and close them
  max_out: PositiveCount?,    // the most backends that may be out at once (all but one by default)
  min_drain: Period = 0s,     // the shortest that a drain lasts. No timeout may be shorter
  timeout: Duration?,         // the default timeout, at which a drain's sessions are closed
  within: Duration?,          // shorten the default timeout, down to --min-drain, to finish in TIME
}

Options is cli.Cli {
  pool as "POOL",
  out as "-o --out FILE",
  step as "--step TIME",
  maintenance as "--maintenance TIME",
  cutoff as "--cutoff N",
  max_out as "--max-out N",
  min_drain as "--min-drain TIME",
  timeout as "--timeout TIME",
  within as "--within TIME"
}

// Why the command stopped, with the message to print.
type Failure = no_plan(Text) | bad_input(Text) | lost_output(Text)

fn main() -> u8 {
  options = cli.read<Options>("drain-curves") catch e { return cli.report(e) }
  run(options) catch failure {
    return match failure {
      :no_plan(message) => complain(1, message)
      :bad_input(message) => complain(2, message)
      :lost_output(message) => complain(3, message)
    }
  }

  0
}

fn complain(exit_code: u8, message: Str) -> u8 {
  io.report(exit_code, "drain-curves: {system.unquoted_line(message)}")
}

fn run(options: Options) {
  // The harm: I'm shown a plan in which a backend is worked on while it's still in rotation.
  claim before report.schedule_text(_, shown, _) { all_last_the_minimum(shown, options) }
  claim before picture.svg(_, shown, _) { all_last_the_minimum(shown, options) }

  given = read_settings(options)
  within = read_window(options)
  backends = read_pool(options.pool, given)
  out: Path = if options.out is some(file) { file.path() } else { "drain.svg" }
  check_out(out)

  settings = fit_window(backends, given, within)

  // The claims above rest on this. Drain.new says why.
  prove settings.has_no_short_timeout(backends)
  drains = plan_drains(backends, settings)

  // This comes first, so that a reader who stops early, as `head` does, still gets the picture.
  save_picture(out, picture.svg(backends, drains, settings))
  print_schedule(report.schedule_text(backends, drains, settings))
}

spec fn all_last_the_minimum(drains: [Drain], options: Options) -> Bool {
  every drain in drains {
    (drain.drained - drain.start) * options.step.micros() >= options.min_drain.micros()
  }
}

fn read_settings(options: Options) -> Settings {
  settings = Settings {
    step: options.step,
    maintenance: options.maintenance,
    cutoff: options.cutoff,
    max_out: options.max_out,
    min_drain: options.min_drain,
  }

  length = options.timeout else return settings
  steps = timeout.to_timeout(length, options.step)
    else fail Failure.bad_input("--timeout has to be from one step to 365d")
  shortest = settings.shortest_drain()
  if steps < shortest {
    shortfall = timeout.Shortfall { steps, shortest, step: options.step }
    fail Failure.bad_input("--timeout {shortfall}")
  }

  settings.with_default(steps)
}

fn read_window(options: Options) -> Size? {
  steps = window.to_window(try options.within, options.step) else fail Failure.bad_input(
    "--within has to be above 0, and at most both 365d and 10,000 steps"
  )
  steps
}

fn read_pool(source: cli.FileOrDash, settings: Settings) -> List<Backend> {
  bytes = io.reader_or_stdin(source.path()).read_all() catch e { fail Failure.bad_input("{e}") }
  text = bytes.utf8() else fail Failure.bad_input("the pool isn't UTF-8 text")
  pool.parse(text, settings.step, settings.shortest_drain()) catch e {
    fail Failure.bad_input("{e}")
  }
}

// The rules for --out. If both refusals apply, the one about a pool wins.
fn check_out(out: Path) {
  is_well_named = suits_a_picture(out)
  is_pool = holds_a_pool(out) catch e {
    // A file that can't be read may be a pool, so it's kept. If its name is bad, that's the reason.
    if is_well_named { fail unsaved(e) }
    false
  }

  if is_pool {
    fail Failure.bad_input("the picture would overwrite the pool")
  }

  if not is_well_named {
    fail Failure.bad_input("--out has to end in .svg, or be a name with no dot")
  }
}

// A name with no dot, such as /dev/stdout, isn't meant for any other kind of file. The dots of `.`
// and `..` aren't an ending, so those pass, and saving then fails as it does for any folder.
fn suits_a_picture(out: Path) -> Bool {
  name = out.display().split('/').last() else panic("a split has a part")
  name is "." | ".." or not name.has('.') or name.lower_ascii().ends_with(".svg")
}

// This goes by what the file holds, since a pool that's piped in has no name to compare.
fn holds_a_pool(path: Path) -> Bool {
  stat = io.stat(path) else return false

  // Reading from a pipe or a terminal would wait for input.
  if stat.kind is not :file { return false }

  pool.is_pool(io.read(path))
}

fn fit_window(backends: [Backend], settings: Settings, within: Size?) -> Settings {
  steps = within else return settings
  window.fit(backends, settings, steps) catch e {
    fail Failure.no_plan(match e {
      schedule.CannotSpare(problem) => report.refusal(problem)
      window.TooLate(problem) => report.lateness(problem, settings)
    })
  }
}

fn plan_drains(backends: [Backend], settings: Settings) -> List<Drain> {
  schedule.plan(backends, settings) catch e { fail Failure.no_plan(report.refusal(e)) }
}

fn save_picture(out: Path, svg: Str) {
  io.save_or_print(out, add => {
    // Planning can take minutes, so a pool may have been put there since the first look.
    check_out(out)
    add(svg)
  }) catch io.Error(e) {
    fail unsaved(e)
  }
}

fn unsaved(reason: io.Error) -> Failure { :lost_output("the picture wasn't saved: {reason}") }

fn print_schedule(text: Str) {
  io.with_stdout(add => add(text)) catch e {
    fail Failure.lost_output("the schedule is incomplete: {e}")
  }
}
