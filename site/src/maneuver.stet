// A maneuver as it's saved: its two files, just as they were loaded, and the engineer's review.
import json { Json }
import ./rules/first_review
import ./rules/recording { Recording }
import ./rules/review { Review }

pub data Source { file_name: Text, text: Text }

// `place` orders the list of maneuvers.
pub data Maneuver { name: Text, place: Int, flight: Source, simulator: Source, review: Review }
pub Maneuver is Json

// A file was read once before it was saved. If it no longer can be, it's one long gap.
pub fn Source.recording(self) -> Recording {
  recording.read(@text) catch _ { Recording { columns: [], start: 0, end: 1, rows: 0 } }
}

pub fn Maneuver.new(name: Str, place: Int, flight: Source, simulator: Source) -> Maneuver {
  review = first_review.for_recordings(flight.recording(), simulator.recording())
  Maneuver { name, place, flight, simulator, review }
}

pub fn Maneuver.replace_run(edit self, simulator: Source) {
  // No allowance or fault outlives the run that it was a judgment about.
  claim @simulator == simulator and @flight == old @flight
  claim @review.shift.grant is none and @review.faults.is_empty()
  claim every channel in @review.channels { channel.offset.grant is none }
  claim first_review.has_same_setup(@review, old @review)

  @review = first_review.for_new_run(@review, simulator.recording())
  @simulator = simulator
}
