// The color for a backend's load, relative to its capacity.
import shading { Rgb, srgb }
import ./units { Count, PositiveCount }

// The load in percent, rounded up. Any load above the capacity has the one hottest level.
pub const overloaded = 101
pub type Level = Int where 0 <= it <= overloaded

pub spec fn level_spec(sessions: Int, capacity: PositiveCount) -> Int {
  claim if sessions >= 0 { 0 <= result <= overloaded }

  if sessions > capacity { overloaded } else { (sessions * 100 + capacity - 1) / capacity }
}

pub fn level(sessions: Count, capacity: PositiveCount) -> Level {
  claim result == level_spec(sessions, capacity)
  claim (result == overloaded) == (sessions > capacity)
  claim if sessions <= capacity {
    (result - 1) * capacity < sessions * 100 <= result * capacity
  }

  if sessions > capacity { overloaded } else { (sessions * 100).ceil_div(capacity) }
}

// The color as 0xrrggbb. Hotter is brighter, so the order survives in gray and to color-blind eyes.
pub fn color(heat: Level) -> u32 { palette[heat] }

// Evenly spaced from idle to full: night blue, violet, crimson, orange and yellow.
const stops: [Rgb; 6] = [
  srgb(0x141a38),
  srgb(0x46207f),
  srgb(0x92287c),
  srgb(0xdb4a4c),
  srgb(0xf98e1c),
  srgb(0xfce45c),
]

const palette: List<u32> = List.filled_by(overloaded + 1, heat => to_hex(shade(heat)))

fn shade(heat: Int) -> Rgb {
  if heat == overloaded { return shading.white }

  gap = 100 / (stops.size - 1)
  below = min(heat / gap, stops.size - 2)
  stops[below].mix(stops[below + 1], F32(heat - below * gap) / F32(gap))
}

fn to_hex(light: Rgb) -> u32 {
  [red, green, blue, _] = light.opaque().to_packed().le_bytes()
  (u32(red) << 16) | (u32(green) << 8) | u32(blue)
}

// How bright a color looks: its relative luminance, in millionths.
fn luminance(hex: u32) -> Int {
  light = srgb(hex)
  weighted = 0.2126 * light.r + 0.7152 * light.g + 0.0722 * light.b
  (F64(weighted) * 1e6).to_int() else panic("a luminance is from 0 to 1")
}

// The build stops if a color is darker than the one before it.
type Rising = List<Int> where it.size == overloaded + 1 and it.is_sorted()
const brightness: Rising = List.filled_by(overloaded + 1, heat => luminance(color(heat)))

// The rule for any two loads, as far as their colors. `levels_keep_order` stops short of the
// colors, and plot.heavier_is_never_drawn_cooler is only about the loads in a plan's strips.
pub proof fn heavier_is_never_cooler(
  light: Count,
  light_capacity: PositiveCount,
  heavy: Count,
  heavy_capacity: PositiveCount,
) {
  require light * heavy_capacity <= heavy * light_capacity

  claim level(light, light_capacity) <= level(heavy, heavy_capacity)
  claim brightness[level(light, light_capacity)] <= brightness[level(heavy, heavy_capacity)]

  levels_keep_order(light, light_capacity, heavy, heavy_capacity)
}

// A step in the proof above, and in the one about the strips.
pub proof fn levels_keep_order(
  light: Int,
  light_capacity: PositiveCount,
  heavy: Int,
  heavy_capacity: PositiveCount,
) {
  require light >= 0, heavy >= 0, light * heavy_capacity <= heavy * light_capacity

  claim level_spec(light, light_capacity) <= level_spec(heavy, heavy_capacity)

  if heavy <= heavy_capacity {
    percent = level_spec(heavy, heavy_capacity)
    prove light * 100 * heavy_capacity <= percent * light_capacity * heavy_capacity
  }
}

// Compares the brightness of two levels' colors.
pub spec fn is_no_darker(heat: Level, other: Level) -> Bool {
  brightness[heat] >= brightness[other]
}
