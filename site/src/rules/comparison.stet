// Compares one channel of the flight with the simulator's, over the time that's judged.
import ./judged_time { JudgedTime }
import ./number { Number }
import ./trace { Line, Trace }

part proofs/lines

// A reading between two samples is rounded, which can move an error there by this much.
pub const rounding: Number = 0.000001

// The cases are in order, from best to worst.
pub type Status = agrees | gap | departs

// The simulator's reading less the flight's, at each end of a piece.
pub data Errors { first: Number, last: Number }

// The time from one sample of either trace to the next sample of either, cut short at an end of the
// window. Both traces are straight there, so the error is greatest at one of the ends. A piece has
// no errors if it's in a gap.
pub data Piece { from: Number, to: Number, errors: Errors? } where from < to

pub fn Piece.status(self, tolerance: Number) -> Status {
  errors = @errors else return :gap
  if errors.first.abs() <= tolerance and errors.last.abs() <= tolerance {
    :agrees
  } else {
    :departs
  }
}

spec fn Piece.is_true_to(
  self,
  flight: Trace,
  simulator: Trace,
  start: Number,
  end: Number,
) -> Bool {
  is_gap_exactly = every moment: Number {
    if @from <= moment < @to {
      (@errors is not none) == (flight.has_record_of(moment) and simulator.has_record_of(moment))
    }
  }

  skips_no_sample = (every sample in flight.samples { not (@from < sample.time < @to) })
    and (every sample in simulator.samples { not (@from < sample.time < @to) })

  is_gap_exactly
    and skips_no_sample
    and (@from == start or flight.has_row_at(@from) or simulator.has_row_at(@from))
    and (@to == end or flight.has_row_at(@to) or simulator.has_row_at(@to))
    and if @errors is some(errors) {
      errors.first == error_at(flight, simulator, @from)
        and errors.last == error_at(flight, simulator, @to)
        and every moment: Number {
          if @from <= moment <= @to {
            error_at(flight, simulator, moment) is some(error)
              and is_between(error, errors.first, errors.last)
          }
        }
    } else {
      true
    }
}

spec fn is_between(error: Number, first: Number, last: Number) -> Bool {
  min(first, last) - rounding <= error <= max(first, last) + rounding
}

pub spec fn error_at(flight: Trace, simulator: Trace, moment: Number) -> Number? {
  (try simulator.reading_at(moment)) - (try flight.reading_at(moment))
}

fn piece_from(from: Number, flight: Trace, simulator: Trace, start: Number, end: Number) -> Piece {
  proved require start <= from < end
    and (from == start or flight.has_row_at(from) or simulator.has_row_at(from))
  claim result.from == from
    and result.to <= end
    and result.is_true_to(flight, simulator, start, end)

  (flown, simulated) = (flight.step_at(from), simulator.step_at(from))
  to = min(end, min(flown.until else end, simulated.until else end))
  (some(actual), some(model)) = (flown.line, simulated.line)
    else return Piece { from, to, errors: none }

  errors = Errors {
    first: model.value_at(from) - actual.value_at(from),
    last: model.value_at(to) - actual.value_at(to),
  }

  prove every moment: Number {
    if from <= moment <= to {
      is_between(model.reading_at(moment) - actual.reading_at(moment), errors.first, errors.last)
    }
  } by {
    error_is_between_its_ends(actual, model, from, moment, to)
  }

  Piece { from, to, errors }
}

// Whether the pieces run from `start` to `end`, with no time left out or counted twice.
spec fn fill(pieces: [Piece], start: Number, end: Number) -> Bool {
  pieces.sum(piece => piece.to - piece.from) == end - start
    and (every piece in pieces { start <= piece.from and piece.to <= end })
    and every moment: Number {
      if start <= moment < end {
        any piece in pieces { piece.from <= moment < piece.to }
      }
    }
}

// The traces are whole, whatever is judged.
pub type Comparison {
  pub readonly flight: Trace,
  pub readonly simulator: Trace,
  pub readonly tolerance: Number,
  pub readonly judged: JudgedTime,
  pub readonly pieces: List<Piece>,
}
  claim @judged.suits(@flight)
  claim fill(@pieces, @judged.from, @judged.to)
  claim every piece in @pieces {
    piece.is_true_to(@flight, @simulator, @judged.from, @judged.to)
  }

pub fn compare(
  take flight: Trace,
  take simulator: Trace,
  tolerance: Number,
  judged: JudgedTime,
) -> Comparison {
  proved require judged.suits(flight)
  claim result.flight == flight and result.simulator == simulator and result.tolerance == tolerance
  claim result.judged == judged

  var pieces = List<Piece>(), now = judged.from
  while now < judged.to {
    piece = piece_from(now, flight, simulator, judged.from, judged.to)
    now = piece.to
    pieces.push(piece)
  }

  Comparison { flight, simulator, tolerance, judged, pieces }
}

// What agreement has to mean to whoever relies on it. Both recordings cover every moment that's
// judged, and at each end and wherever either took a sample, they're within tolerance.
pub spec fn Comparison.is_faithful(self) -> Bool {
  @judged.from < @judged.to
    and @is_on_record(@judged.from, @judged.to)
    and @is_close_at(@judged.from)
    and @is_close_at(@judged.to)
    and (every sample in @flight.samples { @is_close_at(sample.time) })
    and (every sample in @simulator.samples { @is_close_at(sample.time) })
}

// The same from the side of whoever trains in the simulator, who knows nothing of samples.
pub spec fn Comparison.is_close_throughout(self) -> Bool {
  every moment: Number {
    if @judged.from <= moment <= @judged.to {
      error_at(@flight, @simulator, moment) is some(error)
        and -@tolerance - rounding <= error <= @tolerance + rounding
    }
  }
}

// Whether both recordings cover as much of this time as is judged.
pub spec fn Comparison.is_on_record(self, from: Number, to: Number) -> Bool {
  every moment: Number {
    if from <= moment < to and @judged.from <= moment < @judged.to {
      @flight.has_record_of(moment) and @simulator.has_record_of(moment)
    }
  }
}

// Whether this moment is judged, and both have readings that are further apart than `margin`.
pub spec fn Comparison.is_apart_at(self, moment: Number, margin: Number) -> Bool {
  @judged.from <= moment <= @judged.to
    and error_at(@flight, @simulator, moment) is some(error)
    and not (-margin <= error <= margin)
}

// Whether they're out of tolerance, by more than rounding, at some moment that's in no gap. A gap
// may run right up to the last moment, and what follows that isn't judged.
pub spec fn Comparison.plainly_departs(self) -> Bool {
  any moment: Number {
    moment < @judged.to
      and @flight.has_record_of(moment)
      and @simulator.has_record_of(moment)
      and @is_apart_at(moment, @tolerance + rounding)
  }
}

spec fn Comparison.is_close_at(self, moment: Number) -> Bool {
  if @judged.from <= moment <= @judged.to {
    error_at(@flight, @simulator, moment) is some(error) and -@tolerance <= error <= @tolerance
  } else {
    true
  }
}

// A departure outranks a gap, since more data couldn't undo it.
pub fn Comparison.status(self) -> Status {
  claim (result == :agrees) == @is_faithful()
  claim if result == :agrees { @is_close_throughout() }
  claim if @plainly_departs() { result == :departs }

  // A gap is never blamed on the simulator.
  claim if result == :departs {
    any moment: Number { @is_apart_at(moment, @tolerance) }
  }

  claim (result == :departs) == @pieces.any(piece => piece.status(@tolerance) == :departs)
  claim if not @pieces.is_empty() and @pieces.all(piece => piece.status(@tolerance) == :agrees) {
    result == :agrees
  }

  prove every piece in @pieces {
    if piece.status(@tolerance) == :departs {
      @is_apart_at(piece.from, @tolerance) or @is_apart_at(piece.to, @tolerance)
    }
  }

  if @has(:departs) { return :departs }
  prove every piece in @pieces {
    if piece.errors is none {
      not (@flight.has_record_of(piece.from) and @simulator.has_record_of(piece.from))
    }
  }

  prove if @has(:gap) { not @is_on_record(@judged.from, @judged.to) }
  prove if @judged.from < @judged.to {
    any piece in @pieces { piece.from <= @judged.from < piece.to }
  }

  if @has(:gap) or @pieces.is_empty() { return :gap }

  // A piece skips no sample, so each sample is at an end of one, where the error was checked.
  prove every piece in @pieces { @is_close_at(piece.from) and @is_close_at(piece.to) }
  spec just_before_end = @judged.to - 0.000001
  prove any piece in @pieces { piece.from <= just_before_end < piece.to }
  prove @is_close_at(@judged.to)
  prove every sample in @flight.samples {
    if @judged.from <= sample.time < @judged.to {
      any piece in @pieces { piece.from == sample.time }
    }
  }

  prove every sample in @simulator.samples {
    if @judged.from <= sample.time < @judged.to {
      any piece in @pieces { piece.from == sample.time }
    }
  }

  :agrees
}

pub fn Comparison.has(self, status: Status) -> Bool {
  @pieces.any(piece => piece.status(@tolerance) == status)
}

// The part of what's judged in which both recordings have begun, and neither has ended.
pub fn Comparison.overlap(self) -> (Number, Number) {
  claim every moment: Number {
    (result.0 <= moment <= result.1)
      == (@judged.from <= moment <= @judged.to
        and @flight.start() <= moment <= @flight.end()
        and @simulator.start() <= moment <= @simulator.end())
  }

  (
    max(@judged.from, max(@flight.start(), @simulator.start())),
    min(@judged.to, min(@flight.end(), @simulator.end())),
  )
}

pub fn Comparison.has_gap_between(self, from: Number, to: Number) -> Bool {
  claim if from < to { result == not @is_on_record(from, to) }

  prove every piece in @pieces {
    if piece.errors is none and from < piece.to and piece.from < to and from < to {
      not (@flight.has_record_of(max(from, piece.from))
        and @simulator.has_record_of(max(from, piece.from)))
    }
  }

  @pieces.any(piece => piece.errors is none and from < piece.to and piece.from < to)
}

pub fn Comparison.time_that(self, status: Status) -> Number {
  @pieces.sum(piece => if piece.status(@tolerance) == status { piece.to - piece.from } else { 0 })
}

// The error that's furthest from zero, or none if nothing could be compared.
pub fn Comparison.worst_error(self) -> Number? {
  claim every piece in @pieces {
    if piece.errors is some(errors) {
      result is some(worst) and max(errors.first.abs(), errors.last.abs()) <= worst.abs()
    }
  }

  claim if result is some(worst) {
    any piece in @pieces { worst == piece.errors?.first or worst == piece.errors?.last }
  }

  @pieces.filter_map(piece => piece.worst_error()).max_by(error => error.abs())
}

fn Piece.worst_error(self) -> Number? {
  @errors.map(errors => further_from_zero(errors.first, errors.last))
}

fn further_from_zero(a: Number, b: Number) -> Number {
  if b.abs() > a.abs() { b } else { a }
}

// A run of pieces that all depart, or that are all in a gap.
pub data Stretch { from: Number, to: Number, status: Status, worst_error: Number? }

// Whether a stretch is a gap all through, or else is on record all through and is out of tolerance.
pub spec fn Stretch.is_true_to(self, flight: Trace, simulator: Trace, tolerance: Number) -> Bool {
  @from < @to
    and (@status == :gap
      or @status == :departs
        and @worst_error is some(worst)
        and not (-tolerance <= worst <= tolerance))
    and every moment: Number {
      if @from <= moment < @to {
        (@status == :departs) == (flight.has_record_of(moment) and simulator.has_record_of(moment))
      }
    }
}

// Whether a moment is in one of the stretches, or else is on record in both traces and they agree.
pub spec fn account_for(
  stretches: [Stretch],
  flight: Trace,
  simulator: Trace,
  tolerance: Number,
  moment: Number,
) -> Bool {
  (any stretch in stretches { stretch.from <= moment < stretch.to })
    or flight.has_record_of(moment)
      and simulator.has_record_of(moment)
      and error_at(flight, simulator, moment) is some(error)
      and -tolerance - rounding <= error <= tolerance + rounding
}

spec fn shows(stretches: [Stretch], piece: Piece, tolerance: Number) -> Bool {
  piece.status(tolerance) == :agrees or any stretch in stretches {
    stretch.from <= piece.from
      and piece.to <= stretch.to
      and stretch.status == piece.status(tolerance)
  }
}

// Everything that doesn't agree, in order of time.
pub fn Comparison.stretches(self) -> List<Stretch> {
  claim every stretch in result {
    @judged.from <= stretch.from
      and stretch.to <= @judged.to
      and stretch.is_true_to(@flight, @simulator, @tolerance)
  }

  claim every piece in @pieces { shows(result, piece, @tolerance) }

  // Whatever isn't in a stretch can be taken to agree.
  claim every moment: Number {
    if @judged.from <= moment < @judged.to {
      account_for(result, @flight, @simulator, @tolerance, moment)
    }
  }

  var stretches = List<Stretch>()
  for at, piece in @pieces {
    invariant every stretch in stretches {
      @judged.from <= stretch.from
        and stretch.to <= @judged.to
        and stretch.is_true_to(@flight, @simulator, @tolerance)
    }

    invariant every done in @pieces[..at] { shows(stretches, done, @tolerance) }

    (status, worst_error) = (piece.status(@tolerance), piece.worst_error())
    if status == :agrees { continue }
    if edit stretches.last() is some(last) and last.to == piece.from and last.status == status {
      last.to = piece.to
      if worst_error is some(error) and last.worst_error is some(worst) {
        last.worst_error = further_from_zero(worst, error)
      }
    } else {
      stretches.push(Stretch { from: piece.from, to: piece.to, status, worst_error })
    }
  }

  prove every piece in @pieces {
    if piece.status(@tolerance) == :agrees {
      every moment: Number {
        if piece.from <= moment < piece.to { not @is_apart_at(moment, @tolerance + rounding) }
      }
    }
  }

  stretches
}
