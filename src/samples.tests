// Pools for the tests that draw their inputs, made of small numbers so that ties are common.
import ./pool { Backend, HalfLife }
import ./timeout { TimeoutRule }

pub type UpTo<largest> = Int where 1 <= it <= largest
pub type Small = UpTo<8>

// The numbers that one backend is made from.
pub data Sample<largest> {
  capacity: UpTo<largest>,
  sessions: UpTo<largest>,
  half_life: UpTo<largest>,
  timeout: UpTo<largest>,
}

// From `fewest` to `most` samples, whose numbers run from 1 to `largest`.
pub type Samples<fewest, most, largest> = List<Sample<largest>> where fewest <= it.size <= most

// A sample's 1 stands for `least`, and each higher number for `gap` more.
pub data Scale { least: Int, gap: Int }

fn Scale.at(self, number: Int) -> Int { @least + (number - 1) * @gap }

// Most backends take the default.
table drawn_rule(choice: Int) -> TimeoutRule {
  5    => :unlimited
  6    => :after(1)
  7    => :after(4)
  8    => :after(12)
  else => :default
}

pub fn backends_from<largest>(
  samples: [Sample<largest>],
  half_life: fn(Int) -> HalfLife,
  capacity: Scale = Scale { least: 80, gap: 20 },
  sessions: Scale = Scale { least: 0, gap: 16 },
) -> List<Backend> {
  List.filled_by(samples.size, index => Backend {
    name: "web-{index}",
    capacity: capacity.at(samples[index].capacity),
    sessions: sessions.at(samples[index].sessions),
    half_life: half_life(samples[index].half_life),
    timeout: drawn_rule(samples[index].timeout),
  })
}
