// The heat strips as an SVG picture. All lengths are in pixels.
import markup
import unicode
import ./drain { Drain, Settings }
import ./heat { Level }
import ./load
import ./plot { Axis, Patch }
import ./pool { Backend }
import ./report
import ./schedule
import ./units

const margin = 32
const plot_top = 160
const row_height = 40
const strip_height = 26
const bar_top = strip_height + 2
const bar_height = 3
const name_column_width = 8  // enough for a character of the monospaced font
const min_tick_gap = 90

const ink = "#e8eaf2"
const faint_ink = "#9aa1b8"
const draining_color = "#4fd1c5"
const maintenance_color = "#7c869f"
const timed_out_color = "#ff7ad9"

pub fn svg(backends: [Backend], drains: [Drain], settings: Settings) -> Text {
  require not drains.is_empty()
  proved require load.always_has_room(backends, drains)

  name_columns = drains.map(drain => unicode.display_width(drain.backend.name)).max() else never
  axis = Axis {
    left: margin + name_columns * name_column_width + 12,
    steps: schedule.finish(drains),
  }

  plot_bottom = plot_top + drains.size * row_height
  width = axis.left + plot.width + margin + 8
  height = plot_bottom + 100

  var rows = List<Html>()
  for row, patches in plot.patches(backends, drains, axis) {
    rows.push("""
      <g transform="translate(0 {plot_top + row * row_height})">
      <text x="{axis.left - 12}" y="18" text-anchor="end" font-family="monospace" font-size="13" fill="{ink}">{drains[row].backend.name}</text>
      <g class="strip">{strip(patches)}</g>
      {phase_bars(drains[row], axis, settings)}
      </g>

      """)
  }

  headline = report.headline(drains, settings)
  picture: Html = """
    <svg xmlns="http://www.w3.org/2000/svg" width="{width}" height="{height}" viewBox="0 0 {width} {height}" font-family="sans-serif" font-size="12" fill="{faint_ink}" shape-rendering="crispEdges">
    <title>{headline}</title>
    <rect width="{width}" height="{height}" fill="#090b12"/>
    <text x="{margin}" y="48" font-size="24" font-weight="bold" fill="{ink}">{headline}</text>
    <text x="{margin}" y="72" font-size="13">{report.assumptions(settings)}</text>
    <text x="{margin}" y="90" font-size="13">{report.overlap(backends, drains, settings)}</text>
    <text x="{margin}" y="108" font-size="13">{report.closures(drains, settings)}</text>
    {time_ticks(axis, settings, plot_bottom)}
    {rows}<g transform="translate({axis.left} {plot_bottom + 28})">{legend()}{peak_note(axis, settings)}</g>
    </svg>

    """
  picture.xml()
}

fn strip(patches: [Patch]) -> List<Html> {
  patches.map(patch => block(patch.left, patch.right, 0, strip_height, heat_fill(patch.level)))
}

// These go below the strip, since anything drawn over it would change its heat.
fn phase_bars(drain: Drain, axis: Axis, settings: Settings) -> List<Html> {
  phases = [
    (drain.start, drain.drained, draining_color),
    (drain.drained, drain.back, maintenance_color),
  ]
  var bars = List<Html>()
  for (from, to, fill) in phases {
    if from == to { continue }
    left = axis.x(from)
    bars.push(block(left, max(axis.x(to), left + 1), bar_top, bar_height, fill))
  }

  if drain.has_timed_out(settings) {
    bars.push(timeout_mark(axis.x(drain.drained), bar_top + bar_height))
  }

  bars
}

// This hangs from the end of a bar, so that it doesn't hide a short one.
fn timeout_mark(x: Int, top: Int) -> Html { block(x - 3, x + 3, top, 6, timed_out_color) }

fn time_ticks(axis: Axis, settings: Settings, plot_bottom: Int) -> List<Html> {
  total = axis.steps * settings.step.seconds()
  seconds_axis = Axis { ..axis, steps: total }
  var ticks = List<Html>()
  for seconds in 0..=total by tick_seconds(total) {
    x = seconds_axis.x(seconds)
    ticks.push(block(x, x + 1, plot_top - 8, plot_bottom - plot_top + 8, "#2b3147"))
    ticks.push(
      "<text x='{x}' y='{plot_top - 14}' text-anchor='middle'>{units.span(seconds)}</text>"
    )
  }

  ticks
}

const day = 86_400

const round_seconds = [
  1, 2, 5, 10, 15, 30, 60, 120, 300, 600, 900, 1800, 3600, 7200, 10_800, 21_600, 43_200,
]

// The shortest round interval that leaves room for its labels.
fn tick_seconds(total_seconds: Size) -> Int {
  shortest = total_seconds.ceil_div(plot.width / min_tick_gap)
  if round_seconds.first_where(seconds => seconds >= shortest) is some(seconds) { return seconds }

  var days = day
  loop {
    for factor in [1, 2, 5] {
      if days * factor >= shortest { return days * factor }
    }

    days *= 10
  }
}

fn legend() -> Html {
  var scale = List<Html>()
  for percent in 0..=100 {
    scale.push(block(percent * 3, percent * 3 + 3, 0, 14, heat_fill(percent)))
  }

  for percent in 0..=100 by 25 {
    scale.push("<text x='{percent * 3 + 1}' y='30' text-anchor='middle'>{percent}%</text>")
  }

  """
    {scale}
    <text x="314" y="12">load against capacity</text>
    {block(480, 504, 0, 14, heat_fill(heat.overloaded))}<text x="512" y="12">over capacity</text>
    {block(640, 664, 6, bar_height, draining_color)}<text x="672" y="12">draining</text>
    {block(770, 794, 6, bar_height, maintenance_color)}<text x="802" y="12">in maintenance</text>
    {timeout_mark(652, 23)}<text x="672" y="30">timed out</text>
    """
}

// This goes below the legend, and only if a column covers several steps.
fn peak_note(axis: Axis, settings: Settings) -> Html {
  steps = axis.column_steps()
  if steps == 1 { return "" }

  length = units.span(steps * settings.step.seconds())
  "<text x='0' y='52'>Each column shows the highest load in {length}.</text>"
}

fn heat_fill(level: Level) -> Text { "#{heat.color(level).hex(6)}" }

fn block(left: Int, right: Int, top: Int, height: Int, fill: Str) -> Html {
  "<rect x='{left}' y='{top}' width='{right - left}' height='{height}' fill='{fill}'/>"
}
