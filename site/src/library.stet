// The maneuvers, which are saved in the browser. Other files change them only through this one.
import page
import storage
import ./examples/examples { Example }
import ./maneuver { Maneuver, Source }
import ./rules/assessment
import ./rules/review { Review }

live saved = storage.records<Maneuver>("maneuvers")
live has_visited = storage.slot("has-visited", false)
live last_opened = storage.slot("open-maneuver", "", area: :session)

pub live is_loading = @saved.is_loading
pub live is_damaged = @saved.is_unavailable or not @saved.unreadable.is_empty()
pub live ids = @saved.all.keys().sorted_by(id => (@saved.all.get(id)?.place else 0, id[..]))

pub live open_id = if @ids.has(@last_opened.value) {
  some(@last_opened.value)
} else {
  @ids.first()
}

pub fn find(id: Str) -> Maneuver? { @saved.all.get(id) }

pub fn open(id: Str) { @last_opened.set(id) }

pub fn add(name: Str, flight: Source, simulator: Source) {
  id = page.uuid()
  last_place = @saved.all.map((_, maneuver) => maneuver.place).max() else 0
  @saved.set(id, Maneuver(name, last_place + 1, flight, simulator))
  open(id)
}

pub fn remove(id: Str) { @saved.remove(id) }

pub fn rename(id: Str, name: Str) { @saved.change(id, maneuver => maneuver.name = name) }

pub fn replace_run(id: Str, simulator: Source) {
  @saved.change(id, maneuver => maneuver.replace_run(simulator))
}

pub fn change_review<E>(id: Str, change: fn(edit Review) fails E) fails E {
  @saved.change(id, maneuver => change(edit maneuver.review))
}

task greet_first_visit {
  run while not @saved.is_loading

  if @has_visited.value { return }
  @has_visited.set(true)
  if @ids.is_empty() { add_examples() }
}

const example_prefix = "example-"

pub fn is_example(id: Str) -> Bool { id.starts_with(example_prefix) }

pub fn add_examples() {
  for example in Example.all {
    @saved.set(example_prefix + example.name, example.maneuver())
  }
}

// What follows from a maneuver. The files are read again only if they change.
pub helper analysis(maneuver: Maneuver) {
  live flight_source = maneuver.flight
  live simulator_source = maneuver.simulator

  pub live review = maneuver.review
  pub live flight = @flight_source.recording()
  pub live simulator = @simulator_source.recording()
  pub live assessed = assessment.assess(@review, @flight, @simulator)
}
