fn flight() -> Recording {
  recording.read(
    "t,Elevator (deg),Height (m),Pitch_rate (deg/s),Speed (kt)\n0,-1,0,0,140\n1,2.2,70,1,139"
  )
}

fn simulator() -> Recording {
  recording.read("t,elevator,pitch rate (DEG/S),Speed (m/s),IAS (kt)\n0,-1,0,72,140\n1,2,1,71,139")
}

test "channels are paired by name, but never across units" {
  expect for_recordings(flight(), simulator()).channels.map(it => it.source)
    == ["elevator", none, "pitch rate", none]
  expect candidates("kt", simulator()) == ["elevator", "IAS"]
}

test "roles and tolerances are guessed from names, units and travel" {
  channels = for_recordings(flight(), simulator()).channels
  expect channels.map(it => it.role) == [:control, :response, :measured, :response]
  expect channels.map(it => it.tolerance) == [0.3, 7, 2, 3]
  expect channels.map(it => it.offset.limit) == [0.6, 14, 4, 6]
}

test "a new run keeps the setup, and none of the judgments" {
  var first = for_recordings(flight(), simulator())
  first.channels[3].pair_with("IAS")
  first.channels[3].tolerance = 1
  first.shift.set_limit(0.2)
  setup = first

  first.shift.accept(0.1, "Delay")
  first.channels[3].offset.accept(2, "Trim")
  first.faults.push(review.Fault { channel: "Speed", from: 0, to: 1, note: "Too much drag" })
  expect first.ledger().map(it => (first.title(it.subject), it.amount, it.limit, it.reason))
    == [("Time shift", 0.1, 0.2, "Delay"), ("Speed offset", 2, 6, "Trim")]
  expect for_new_run(first, simulator()) == setup
}

test "an offset is withdrawn when its channel is paired with another column" {
  var channel = copy for_recordings(flight(), simulator()).channels[0]
  channel.offset.accept(0.5, "Trim")
  channel.pair_with("elevator")
  expect channel.offset.amount() == 0.5
  channel.pair_with("pitch rate")
  expect channel.offset.grant is none
}
