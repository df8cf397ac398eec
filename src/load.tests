import ./drain { Settings }

const a = Backend { name: "a", capacity: 100, sessions: 40, half_life: 1m }
const b = Backend { name: "b", capacity: 100, sessions: 30, half_life: 1m }
const c = Backend { name: "c", capacity: 100, sessions: 20, half_life: 1m }
const settings = Settings { step: 1m, maintenance: 0s, cutoff: 1 }

test "the gate opens when the lingering sessions have fallen enough to fit exactly" {
  earlier = [Drain(a, 40, 0, settings)]
  expect Gate([a, b, c], earlier, b, 1) == Gate { lingering: 20, moved: 70, room: 80 }
  expect not Gate([a, b, c], earlier, b, 1).is_open()
  expect Gate([a, b, c], earlier, b, 2) == Gate { lingering: 10, moved: 70, room: 80 }
  expect Gate([a, b, c], earlier, b, 2).is_open()
}

test "a backend that's back is a survivor again" {
  expect Gate([a, b, c], [Drain(a, 40, 0, settings)], b, 6)
    == Gate { lingering: 0, moved: 30, room: 140 }
}

test "moved load is shared by spare capacity, and rounded up" {
  spread = Spread([a, b, c], [Drain(a, 40, 0, settings)], 0)
  expect spread == Spread { moved: 40, spare: 150 }
  expect (spread.sessions_on(b), spread.sessions_on(c)) == (30 + 19, 20 + 22)
}

test "a backend that's already over its capacity takes no more, and its excess needs room" {
  over = Backend { ..b, sessions: 120 }
  expect Gate([a, over, c], [], a, 0) == Gate { lingering: 0, moved: 40, room: 60 }

  spread = Spread([a, over, c], [Drain(a, 40, 0, settings)], 0)
  expect (spread.sessions_on(over), spread.sessions_on(c)) == (120, 60)
}
