// What follows from a maneuver.
import ./maneuver { Maneuver }
import ./rules/assessment

// The files are read again only if they change.
pub helper analysis(maneuver: Maneuver) {
  live flight_source = maneuver.flight
  live simulator_source = maneuver.simulator

  pub live review = maneuver.review
  pub live flight = @flight_source.recording()
  pub live simulator = @simulator_source.recording()
  pub live assessed = assessment.assess(@review, @flight, @simulator)
}
