const timing = Timing { step: 1m, maintenance: 1m, cutoff: 1 }

fn draw(names: [Str], half_life: pool.HalfLife) -> Text {
  backends = names.map(name => Backend { name, capacity: 16, sessions: 8, half_life })
  svg(backends, schedule.plan(backends, timing), timing)
}

fn between(text: Str, before: Str, after: Str) -> Str {
  (_, some(rest)) = text.cut_text(before) else panic("there's no {before}")
  rest.cut_text(after).0
}

// Reads each strip back as the color of each of its pixels, from left to right.
fn pixels(picture: Str) -> List<List<Text>> {
  var rows = List<List<Text>>()
  for line in picture.lines() {
    if not line.contains(`class="strip"`) { continue }
    var row = List<Text>(), next_x = between(line, "x='", "'").to_int() else panic("no x")
    for rectangle in line.split_text("<rect").list()[1..] {
      expect between(rectangle, "x='", "'") == "{next_x}"
      width = between(rectangle, "width='", "'").to_int() else panic("no width")
      expect width > 0
      row.grow_by(width, between(rectangle, "fill='", "'"))
      next_x += width
    }

    rows.push(row)
  }

  rows
}

test "each step is drawn in its place, in its load's color" {
  percents = [[50, 25, 13, 0, 100, 100, 100, 100, 100], [100, 100, 100, 100, 100, 50, 25, 13, 0]]
  expected = percents.map(row => List.filled_by(900, x => heat_fill(row[x / 100])))
  expect pixels(draw(["a", "b"], 1m)) == expected
  expect (heat_fill(0), heat_fill(100)) == ("#141a38", "#fce45c")
}

test "strips fill the plot without gaps, however long the job is" (half_life: pool.HalfLife) {
  expect pixels(draw(["a", "b"], half_life)).map(row => row.size) == [900, 900]
}

test "bars show when a backend drains, and when it's in maintenance" {
  picture = draw(["a", "b"], 1m)
  expect picture.contains("<rect x='52' y='28' width='300' height='3' fill='{draining_color}'/>")
  expect picture.contains(
    "<rect x='352' y='28' width='100' height='3' fill='{maintenance_color}'/>"
  )
}

test "a name can't add markup, break the XML or run off the page" {
  picture = draw(["<script>&\u{1}", "x".repeat(200)], 1m)
  expect picture.contains(">&lt;script&gt;&amp;\u{fffd}</text>")
  expect picture.contains(">{"x".repeat(200)}</text>")
  expect between(picture, `width="`, `"`) == "{32 + 200 * 8 + 12 + 900 + 40}"
}

expect [1, 600, 601, 10_500, 30 * day, 1000 * day].map(total => tick_seconds(total))
  == [1, 60, 120, 1800, 5 * day, 100 * day]
