import ./testing { compare_whole, each_second, trace_of, window }

test "an error that's exactly the tolerance agrees, and a millionth more departs" {
  flight = each_second([0.1, 0.1])
  expect compare_whole(flight, each_second([0.4, -0.2]), 0.3).status() == :agrees
  expect compare_whole(flight, each_second([0.400001, 0.1]), 0.3).status() == :departs
  expect compare_whole(flight, each_second([0.1, -0.200001]), 0.3).status() == :departs
}

test "the flight's last sample is judged, though no time follows it" {
  expect compare_whole(each_second([0, 0, 0]), each_second([0, 0, 2]), 1).status() == :departs

  // The simulator has no row at the flight's end, where its line has reached 2.
  rising = trace_of([(-0.5, 0), (0.5, 0), (1.5, 0), (2.5, 4)])
  expect compare_whole(each_second([0, 0, 0]), rising, 1.999999).status() == :departs
  expect compare_whole(each_second([0, 0, 0]), rising, 2).status() == :agrees
}

test "a spike between the other recording's samples is seen" {
  (level, spiked) = (each_second([0, 0]), trace_of([(0, 0), (0.5, 9), (1, 0)]))
  expect compare_whole(level, spiked, 1).worst_error() == 9
  expect compare_whole(spiked, level, 1).worst_error() == -9
}

test "a gap in either recording isn't agreement, and nor is the same gap in both" {
  (whole, holed) = (each_second([1, 1, 1, 1, 1]), each_second([1, 1, none, 1, 1]))
  comparison = each(
    compare_whole(whole, holed, 9),
    compare_whole(holed, whole, 9),
    compare_whole(holed, holed, 9),
  )
  expect comparison.status() == :gap
  expect (comparison.time_that(:agrees), comparison.time_that(:gap)) == (2, 2)
}

test "a simulator run that starts late or stops early leaves a gap" {
  comparison = compare_whole(each_second([1, 1, 1, 1]), trace_of([(0.5, 1), (1.5, 1), (2.5, 1)]), 1)
  expect comparison.stretches().map(it => (it.from, it.to, it.status))
    == [(0, 0.5, :gap), (2.5, 3, :gap)]
}

test "a simulator run may be longer than the flight's" {
  expect compare_whole(trace_of([(1, 0), (2, 0)]), each_second([9, 0, 0, 9]), 1).status() == :agrees
}

test "nothing agrees with nothing" {
  expect compare_whole(Trace.empty(), Trace.empty(), 1).status() == :gap
  expect compare_whole(each_second([1]), each_second([1]), 1).status() == :gap
  expect compare_whole(each_second([1, 1]), Trace.empty(), 1).worst_error() is none
}

test "neighboring departures are one stretch, which has the worst of their errors" {
  flight = each_second([0, 0, 0, 0, 0, 0, 0, 0, 0, 0])
  comparison = compare_whole(flight, each_second([0, 2, -3, 0, 0, 5, 0, none, 0, 0]), 1)
  expect comparison.status() == :departs
  expect comparison.stretches() == [
    Stretch { from: 0, to: 3, status: :departs, worst_error: -3 },
    Stretch { from: 4, to: 6, status: :departs, worst_error: 5 },
    Stretch { from: 6, to: 8, status: :gap, worst_error: none },
  ]
}

test "a window's ends are judged, on the line between their rows" {
  (flight, simulator) = (each_second([0, 0, 0, 0, 0]), each_second([-4, 0, 0, 0, 4]))
  expect compare(flight, simulator, 1, window(0.75, 3.25)).status() == :agrees
  expect compare(flight, simulator, 1, window(0.7, 3.5)).stretches() == [
    Stretch { from: 0.7, to: 1, status: :departs, worst_error: -1.2 },
    Stretch { from: 3, to: 3.5, status: :departs, worst_error: 2 },
  ]
}

test "a gap that reaches into a window counts, and one that only touches an end doesn't" {
  (whole, holed) = (each_second([1, 1, 1, 1, 1, 1, 1]), each_second([1, none, 1, 1, 1, none, 1]))
  (flight, simulator) = each((whole, holed), (holed, whole))
  expect compare(flight, simulator, 0, window(2, 4)).status() == :agrees
  for judged in [window(1.999999, 4), window(2, 4.000001)] {
    expect compare(flight, simulator, 0, judged).time_that(:gap) == 0.000001
  }
}

test "a window that ends as a gap does is like a flight that ends there" {
  (whole, holed) = (each_second([0, 0, 0, 0, 0]), each_second([0, 0, none, 9, 9]))
  expect compare(whole, holed, 1, window(0, 3)).status() == :gap
  expect compare_whole(each_second([0, 0, 0, 0]), holed, 1).status() == :gap
}

test "whatever a window has beyond the flight is a gap" {
  compared = compare(each_second([1, 1]), each_second([1, 1, 1]), 1, window(0, 2))
  expect compared.stretches().map(it => (it.from, it.to, it.status)) == [(1, 2, :gap)]
}

type Reading = Int where -4 <= it <= 4
type Tenths = Int where -15 <= it <= 15

// This looks at every twentieth of a second, and knows nothing of pieces.
test "outside the stretches, the traces are close at every moment" (
  flown: List<Reading?>,
  simulated: List<Reading?>,
  shift: Tenths,
) {
  flight = each_second(flown.map(it => it.map(n => Number(n))))
  simulator =
    each_second(simulated.map(it => it.map(n => Number(n)))).moved(Number.units(shift * 100_000), 0)
  stretches = compare_whole(flight, simulator, 2).stretches()
  for tick in 0..20 * (flown.size - 1) {
    moment = Number.units(tick * 50_000)
    status = stretches.first_where(it => it.from <= moment < it.to)?.status else Status.agrees
    if flight.value_at(moment) is some(actual) and simulator.value_at(moment) is some(model) {
      expect status == :departs or status == :agrees and (model - actual).abs() <= 2
    } else {
      expect status == :gap
    }
  }
}
