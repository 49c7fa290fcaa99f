// Makes a channel's two traces ready for comparing. The verdict and the diagnosis both come through
// here, so an allowance that's tried does just what it would do once it's accepted.
import ./angles { Unwrapped }
import ./comparison { Comparison }
import ./judged_time { JudgedTime }
import ./number { Number }
import ./recording { Recording }
import ./review { Channel, Review }
import ./trace { Trace }

// A channel of the flight, with any whole turns added from `wraps_from` on.
pub type Flown {
  pub readonly channel: Channel,
  pub readonly trace: Trace,
  pub readonly judged: JudgedTime,
  pub readonly wraps_from: Number?,
}
  claim @judged.suits(@trace)

pub fn Flown.new(channel: Channel, review: Review, flight: Recording) -> Flown {
  Unwrapped { trace, wraps_from } = angles.unwrapped(flight.trace(channel.name), channel.unit)
  Flown { channel, judged: JudgedTime(trace, window: review.window_span()), trace, wraps_from }
}

pub fn Flown.moves_beyond_tolerance(self) -> Bool { @judged.travel(@trace) > @channel.tolerance }

// `column` is the simulator's, which the zero has put on the flight's clock.
pub data Pairing { flown: Flown, column: Trace }

pub fn Pairing.new(
  channel: Channel,
  review: Review,
  flight: Recording,
  simulator: Recording,
) -> Pairing {
  Pairing {
    flown: Flown(channel, review, flight),
    column: simulator.trace(channel.source).moved(review.zero_time(), 0),
  }
}

// `run` is the column before the shift and the offset, with any whole turns added. `wraps_from` is
// the flight's time at which either file first had one.
pub data Trial { comparison: Comparison, run: Trace, wraps_from: Number? }

pub fn Pairing.trial(self, shift: Number, offset: Number) -> Trial {
  Flown { channel, trace: flight, wraps_from: in_flight, judged } = @flown
  Unwrapped { trace: run, wraps_from: in_run } =
    angles.unwrapped_beside(@column, channel.unit, flight, shift, judged.from)
  Trial {
    comparison: comparison.compare(flight, run.moved(shift, offset), channel.tolerance, judged),
    run,
    wraps_from: [in_flight, in_run.map(time => time + shift)].filter_map(it => it).min(),
  }
}
