// A maneuver: its two files, just as they were loaded, and the engineer's review. It's saved in two
// parts, so that the page can list every maneuver without holding any of their files.
import json { Json }
import ./rules/first_review
import ./rules/recording { Recording }
import ./rules/review { Review }

pub data Source { file_name: Text, text: Text }

// `place` orders the list of maneuvers. Earlier versions of the page saved each in one file.
pub data Maneuver { name: Text, place: Int, flight: Source, simulator: Source, review: Review }
pub Maneuver is Json { is_saved = true }

// The large part. A maneuver in the earlier format can be read as this too.
pub data Sources { flight: Source, simulator: Source }
pub Sources is Json { is_saved = true }

// The small part. The large one is never saved over, so its key tells whether it has changed.
pub data Card { name: Text, place: Int, sources_key: Text, review: Review }
pub Card is Json { sources_key as "sources" }

// A file was read once before it was saved. If it no longer can be, it's one long gap.
pub fn Source.recording(self) -> Recording {
  recording.read(@text) catch _ { Recording { columns: [], start: 0, end: 1, rows: 0 } }
}

pub fn Maneuver.new(name: Str, place: Int, flight: Source, simulator: Source) -> Maneuver {
  review = first_review.for_recordings(flight.recording(), simulator.recording())
  Maneuver { name, place, flight, simulator, review }
}

pub fn Maneuver.sources(self) -> Sources { Sources { flight: @flight, simulator: @simulator } }

pub fn Maneuver.card(self, sources_key: Str) -> Card {
  Card { name: @name, place: @place, sources_key, review: @review }
}

pub fn Card.maneuver(self, sources: Sources) -> Maneuver {
  Maneuver {
    name: @name,
    place: @place,
    flight: sources.flight,
    simulator: sources.simulator,
    review: @review,
  }
}

// Nothing of a maneuver is lost by saving it in two parts.
pub proof fn parts_make_the_maneuver(maneuver: Maneuver, key: Str) {
  claim maneuver.card(key).maneuver(maneuver.sources()) == maneuver
}

pub fn Sources.with_run(self, simulator: Source) -> Sources {
  claim result.simulator == simulator and result.flight == @flight

  Sources { flight: @flight, simulator }
}

pub fn Card.replace_run(edit self, sources_key: Str, run: Recording) {
  // No allowance or fault outlives the run that it was a judgment about.
  claim @sources_key == sources_key
  claim @review.shift.grant is none and @review.faults.is_empty()
  claim every channel in @review.channels { channel.offset.grant is none }
  claim first_review.has_same_setup(@review, old @review)

  @review = first_review.for_new_run(@review, run)
  @sources_key = sources_key
}
