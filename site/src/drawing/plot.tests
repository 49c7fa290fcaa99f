import ../rules/testing { compare_whole, each_second, sampled }

const four_seconds = Axis { low: 0.0, high: 4.0 }

// The band reaches from −1 to 11, so with its room the axis is 13.92 high, and 0 is at y = 171.8.
fn sample_plot(mode: Mode, times: Axis = four_seconds) -> Plot {
  simulator = each_second([0, 5, 5, 5, 10])
  draw(compare_whole(each_second([0, 10, none, 5, 10]), simulator, 1), simulator, times, mode)
}

test "a line is broken at a gap, and so is its band" {
  plot = sample_plot(:traces)
  expect plot.flight == "M0.0 171.8L250.0 28.2h0M750.0 100.0L1000.0 28.2h0"
  expect plot.band.starts_with("M0.0 157.5L250.0 13.8L250.0 42.5L0.0 186.2ZM750.0 85.6")
  expect plot.simulator == "M0.0 171.8L250.0 100.0L500.0 100.0L750.0 100.0L1000.0 28.2h0"
  expect plot.recorded == ""
  expect plot.shades.map(it => (it.x, it.width, it.status))
    == [(0.0, 250.0, :departs), (250.0, 500.0, :gap)]
}

// The axis is from −5 to 1 with its room, so 0 is at y = 42.5.
test "the difference is the simulator less the flight" {
  expect sample_plot(:difference).simulator == "M0.0 42.5L250.0 186.2h0M750.0 42.5L1000.0 42.5h0"
}

test "a zoomed chart shades only what's in view" {
  plot = sample_plot(:traces, Axis { low: 2.5, high: 3.5 })
  expect plot.shades == [Shade { x: 0.0, width: 500.0, status: :gap }]
}

test "one bad sample in a long recording is still drawn, and shaded" {
  (flight, spiked) =
    (sampled(100, 200, _ => 0.0), sampled(100, 200, t => if t == 50.035 { 9.0 } else { 0.0 }))
  plot = draw(compare_whole(flight, spiked, 1), spiked, Axis { low: 0.0, high: 100.0 }, :traces)
  expect plot.simulator.split('L').list().size < 1100
  expect plot.simulator.contains(" 13.8L")
  expect plot.shades.map(it => it.width) == [2.0]
}
