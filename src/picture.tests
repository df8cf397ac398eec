import time
import ./reader
import ./units { HalfLife, StepLength }

const settings = Settings { step: 1m, maintenance: 1m, cutoff: 1 }

fn draw(names: [Str], half_life: HalfLife) -> Text {
  backends = names.map(name => Backend { name, capacity: 16, sessions: 8, half_life })
  svg(backends, schedule.plan(backends, settings), settings)
}

test "each step is drawn in its place, in its load's color" {
  percents = [[50, 25, 13, 0, 100, 100, 100, 100, 100], [100, 100, 100, 100, 100, 50, 25, 13, 0]]
  expected = percents.map(row => List.filled_by(900, x => heat_fill(row[x / 100])))
  expect reader.read(draw(["a", "b"], 1m)).strip_pixels() == expected
  expect (heat_fill(0), heat_fill(100)) == ("#141a38", "#fce45c")
}

test "strips fill the plot without gaps, however long the job is" (half_life: HalfLife) {
  drawing = reader.read(draw(["a", "b"], half_life))
  expect drawing.strip_pixels().map(row => row.size) == [900, 900]
}

test "bars show when a backend drains, and when it's in maintenance" {
  picture = draw(["a", "b"], 1m)
  expect picture.contains("<rect x='52' y='28' width='300' height='3' fill='{draining_color}'/>")
  expect picture.contains(
    "<rect x='352' y='28' width='100' height='3' fill='{maintenance_color}'/>"
  )
}

test "a name can't add markup, break the XML or run off the page" {
  picture = draw(["<script>&\u{1}", "x".repeat(200)], 1m)
  expect picture.contains(">&lt;script&gt;&amp;\u{fffd}</text>")
  expect picture.contains(">{"x".repeat(200)}</text>")
  expect reader.read(picture).width == 32 + 200 * 8 + 12 + 900 + 40
}

test "each of the legend's colors is the strips' color for its load, and brighter than the last" {
  drawing = reader.read(draw(["a", "b"], 1m))
  colors = drawing.legend()
  expect colors == List.filled_by(heat.overloaded + 1, level => heat_fill(level))
  expect (colors[0], colors[60], colors[100], colors[101])
    == ("#141a38", "#db4a4c", "#fce45c", "#ffffff")
  for level in 1..colors.size {
    expect reader.luminance(colors[level]) > reader.luminance(colors[level - 1])
  }

  line = drawing.scan(drawing.label("over capacity").y - 4)
  for percent in [0, 25, 50, 75, 100] {
    label = drawing.label("{percent}%")
    expect (line[label.x], label.anchor) == (colors[percent], "middle")
  }

  expect line[drawing.label("draining").x - 12] == draining_color
  expect line[drawing.label("in maintenance").x - 12] == maintenance_color

  timed_out = drawing.label("timed out")
  expect drawing.scan(timed_out.y - 4)[timed_out.x - 20] == timed_out_color
  expect not colors.has(timed_out_color)
}

test "each time label stands at its time along the strips" (half_life: HalfLife, step: StepLength) {
  backends = ["a", "b"].map(name => Backend { name, capacity: 16, sessions: 8, half_life })
  stepped = Settings { ..settings, step }
  drains = schedule.plan(backends, stepped)
  total = schedule.finish(drains) * step.seconds()
  drawing = reader.read(svg(backends, drains, stepped))

  colors = drawing.legend()
  left =
    drawing.scan(drawing.label("a").y).find_where(fill => colors.has(fill)) else panic("no strip")
  zero = drawing.label("0s")
  labels = drawing.labels.filter(label => label.y == zero.y)
  expect 3 <= labels.size <= 11

  interval = seconds_in(labels[1].text)
  grid = drawing.scan(zero.y + 8)
  for index, label in labels {
    expect seconds_in(label.text) == index * interval
    expect (label.x, label.anchor) == (left + index * interval * 900 / total, "middle")
    expect grid[label.x] != grid[0]
  }

  expect grid.count(fill => fill != grid[0]) == labels.size
  expect (labels.size - 1) * interval <= total < labels.size * interval
}

fn seconds_in(label: Str) -> Int {
  (time.parse_duration(label.replace(" ", "")) else panic("{label} isn't a time")).seconds()
}

expect [1, 600, 601, 10_500, 30 * day, 1000 * day].map(total => tick_seconds(total))
  == [1, 60, 120, 1800, 5 * day, 100 * day]
