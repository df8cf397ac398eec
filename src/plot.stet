// Where each heat goes across the page. All lengths are in pixels.
import ./drain { Drain }
import ./heat { Level }
import ./load
import ./pool { Backend }
import ./schedule
import ./strips

pub const width = 900

// Places the job's steps across the page.
pub data Axis { left: Int, steps: Size } where steps > 0

// Edges go on whole pixels, so that neighbors meet without a seam.
pub fn Axis.x(self, step: Int) -> Int {
  claim if step >= 0 {
    (result - @left) * @steps <= step * width < (result - @left + 1) * @steps
  }

  @left + step * width / @steps
}

// A column is the fewest steps that fill a pixel.
pub spec fn Axis.column_steps_spec(self) -> Int {
  claim (result - 1) * width < @steps <= result * width

  (@steps + width - 1) / width
}

pub fn Axis.column_steps(self) -> Size {
  claim result == @column_steps_spec()

  @steps.ceil_div(width)
}

spec fn Axis.columns(self) -> Int { (@steps + @column_steps_spec() - 1) / @column_steps_spec() }

// A column's first pixel, or the plot's right edge for the one after the last.
spec fn Axis.edge(self, column: Int) -> Int {
  @left + min(column * @column_steps_spec(), @steps) * width / @steps
}

// A stretch of one strip that's drawn in one color.
pub data Patch { left: Int, right: Int, level: Level }

// Returns the patches of each drain's strip, from left to right.
pub fn patches(backends: [Backend], drains: [Drain], axis: Axis) -> List<List<Patch>> {
  proved require load.always_has_room(backends, drains), axis.steps == schedule.finish(drains)

  claim result.size == drains.size
  claim every strip in result { spans(strip, axis.left, axis.left + width) }
  claim every row, drain in drains {
    every patch in result[row] { shows_load(patch, backends, drains, drain, axis) }
  }

  column_steps = axis.column_steps()
  var rows = List<List<Patch>>()
  for row, levels in strips.levels(backends, drains, column_steps) {
    invariant rows.size == row
    invariant every done, strip in rows {
      every patch in strip { shows_load(patch, backends, drains, drains[done], axis) }
    }

    rows.push(merge_columns(levels, column_steps, axis))
  }

  rows
}

// The patches run from `left` to `right`, with no gap and no overlap.
pub spec fn spans(strip: [Patch], left: Int, right: Int) -> Bool {
  if strip.is_empty() { return left == right }
  strip[0].left == left
    and strip[strip.size - 1].right == right
    and every patch in strip { patch.left < patch.right }
    and every index in 1..strip.size { strip[index - 1].right == strip[index].left }
}

// Wherever the patch is drawn, its level is the peak of the drain's backend in that column.
pub spec fn shows_load(
  patch: Patch,
  backends: [Backend],
  drains: [Drain],
  drain: Drain,
  axis: Axis,
) -> Bool {
  every column: Size {
    if patch.covers(column, axis) {
      patch.level
        == strips.column_peak(backends, drains, drain, column, axis.column_steps_spec(), axis.steps)
    }
  }
}

// The patch has some of the column's pixels.
spec fn Patch.covers(self, column: Int, axis: Axis) -> Bool {
  0 <= column < axis.columns() and @left < axis.edge(column + 1) and axis.edge(column) < @right
}

// One patch for each run of columns that have the same level.
fn merge_columns(levels: [Level], column_steps: Size, axis: Axis) -> List<Patch> {
  proved require column_steps == axis.column_steps_spec(), levels.size == axis.columns()

  claim spans(result, axis.left, axis.left + width)
  claim every patch in result {
    every column, level in levels {
      if patch.covers(column, axis) { patch.level == level }
    }
  }

  var strip = List<Patch>(), left = axis.left
  for column, level in levels {
    invariant left == axis.edge(column) and spans(strip, axis.left, left)

    right = axis.x(min((column + 1) * column_steps, axis.steps))
    prove right == axis.edge(column + 1)
    proof column_has_a_pixel(axis, column)
    prove every other in 0..levels.size {
      if other < column {
        axis.edge(other + 1) <= left
      } else if other > column {
        right <= axis.edge(other)
      } else {
        true
      }
    }

    if strip.last() is some(last) and last.level == level {
      strip[strip.size - 1].right = right
    } else {
      strip.push(Patch { left, right, level })
    }

    left = right
  }

  strip
}

// The harm: a backend's load at the step `at` is drawn darker than a column, of any strip, in which
// the relative load is never heavier.
pub proof fn heavier_is_never_drawn_cooler(
  backends: [Backend],
  drains: [Drain],
  axis: Axis,
  heavy: Drain,
  heavy_patch: Patch,
  at: Size,
  light: Drain,
  light_patch: Patch,
  column: Size,
) {
  require shows_load(heavy_patch, backends, drains, heavy, axis)
  require shows_load(light_patch, backends, drains, light, axis)
  require at < axis.steps, heavy_patch.covers(at / axis.column_steps_spec(), axis)
  require light_patch.covers(column, axis)
  require every step: Size {
    if step < axis.steps and step / axis.column_steps_spec() == column {
      strips.sessions_on(backends, drains, light, step) * heavy.backend.capacity
        <= strips.sessions_on(backends, drains, heavy, at) * light.backend.capacity
    }
  }

  claim heat.is_no_darker(heavy_patch.level, light_patch.level)

  prove every step: Size {
    if column * axis.column_steps_spec()
        <= step
        < min((column + 1) * axis.column_steps_spec(), axis.steps) {
      strips.heat_at(backends, drains, light, step) <= strips.heat_at(backends, drains, heavy, at)
    }
  } by {
    heat.levels_keep_order(
      strips.sessions_on(backends, drains, light, step),
      light.backend.capacity,
      strips.sessions_on(backends, drains, heavy, at),
      heavy.backend.capacity,
    )
  }
}

// So no column's heat is squeezed out of the picture.
proof fn column_has_a_pixel(axis: Axis, column: Int) {
  require 0 <= column < axis.columns()

  claim axis.edge(column) < axis.edge(column + 1)
}
