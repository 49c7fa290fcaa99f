// The examples, read and ready to assess.
import ../advice { Finding }
import ../rules/assessment { Assessment }
import ../rules/diagnosis { Cause, Diagnosis }
import ../rules/first_review
import ../rules/measurement { Measurement, Metric }
import ../rules/number { Number }
import ../rules/recording { Recording }
import ../rules/review { Review }
import ./examples { Example }

pub data Case { review: Review, flight: Recording, simulator: Recording }

pub fn case_from(flight_csv: Str, simulator_csv: Str) -> Case {
  (flight, simulator) = (recording.read(flight_csv), recording.read(simulator_csv))
  Case { review: first_review.for_recordings(flight, simulator), flight, simulator }
}

pub fn case_of(example: Example) -> Case {
  case_from(example.flight_csv(), example.simulator_csv())
}

pub fn Case.assess(self) -> Assessment { assessment.assess(@review, @flight, @simulator) }

pub fn Case.diagnose(self) -> Diagnosis {
  diagnosis.diagnose(@assess(), @review, @flight, @simulator)
}

pub fn Case.findings(self) -> List<Finding> {
  assessed = @assess()
  advice.advise(assessed, diagnosis.diagnose(assessed, @review, @flight, @simulator), @review)
}

// Why each channel departs, and the offset that's suggested for it.
pub fn Case.causes_and_offsets(self) -> List<(Cause, Number?)> {
  @diagnose().explanations.map(it => (it.cause, it.offset))
}

// This is of the second channel, which is the response in most of these files.
pub fn Case.measured(self, metric: Metric) -> Measurement {
  @assess().outcomes[1].measurements[Int(metric)]
}

// The flight's and the simulator's.
pub fn Case.figures(self, metric: Metric) -> (Number?, Number?) {
  found = @measured(metric)
  (found.flight, found.simulator)
}

pub fn Case.set_window(edit self, from: Number, to: Number) {
  @review.set_window(from, to, "The pull alone", @flight)
}
