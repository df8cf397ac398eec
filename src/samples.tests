// The pools that tests share: files that are written out, and backends made from drawn numbers.
import ./pool { Backend }
import ./timeout { TimeoutRule }
import ./units { HalfLife }

pub const header = "name,capacity,sessions,half_life\n"
pub const timed_header = "name,capacity,sessions,half_life,drain_timeout\n"
pub const noted_header = "name,capacity,sessions,half_life,notes\n"

pub const three = header + "c,100,20,1m\nb,100,30,1m\na,100,40,1m\n"
pub const four = header + "a,100,64,4m\nb,100,30,1m\nc,100,30,1m\nd,100,60,30s\n"

pub const mixed =
  timed_header + "pay,1000,64,2m,Never\nchat,1000,256,2m,8m\nweb,1000,128,1m,\napi,1000,256,1m,\n"

pub const example: Str = embed "../examples/pool.csv"

// The numbers are small, so that ties are common.
pub type UpTo<largest> = Int where 1 <= it <= largest
pub type Small = UpTo<8>

// The numbers that one backend is made from.
pub data Sample<largest> {
  capacity: UpTo<largest>,
  sessions: UpTo<largest>,
  half_life: UpTo<largest>,
  timeout: UpTo<largest>,
}

// From `fewest` to `most` samples, whose numbers run from 1 to `largest`.
pub type Samples<fewest, most, largest> = List<Sample<largest>> where fewest <= it.size <= most

// A sample's 1 stands for `least`, and each higher number for `gap` more.
pub data Scale { least: Int, gap: Int }

fn Scale.at(self, number: Int) -> Int { @least + (number - 1) * @gap }

// Most backends take the default.
table drawn_rule(choice: Int) -> TimeoutRule {
  5    => :unlimited
  6    => :after(1)
  7    => :after(4)
  8    => :after(12)
  else => :default
}

pub fn backends_from<largest>(
  samples: [Sample<largest>],
  half_life: fn(Int) -> HalfLife,
  capacity: Scale = Scale { least: 80, gap: 20 },
  sessions: Scale = Scale { least: 0, gap: 16 },
) -> List<Backend> {
  List.filled_by(samples.size, index => Backend {
    name: "web-{index}",
    capacity: capacity.at(samples[index].capacity),
    sessions: sessions.at(samples[index].sessions),
    half_life: half_life(samples[index].half_life),
    timeout: drawn_rule(samples[index].timeout),
  })
}
