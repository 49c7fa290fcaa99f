// The maneuvers, which are saved in the browser. Other files change them only through this one.
// Every card is in memory, but only the open maneuver's files are.
import browser
import json
import page
import storage
import widgets/toasts
import ./examples/examples { Example }
import ./maneuver { Card, Maneuver, Source, Sources }
import ./rules/assessment
import ./rules/review { Review }

live cards = storage.records<Card>("cards")
live has_visited = storage.slot("has-visited", false)
live last_opened = storage.slot("open-maneuver", "", area: :session)

var is_starting = true
var has_unreadable_whole = false

pub live is_loading = @cards.is_loading or @is_starting

pub live is_damaged =
  @cards.is_unavailable or not @cards.unreadable.is_empty() or @has_unreadable_whole

pub live ids = @cards.all.keys().sorted_by(id => (@cards.all.get(id)?.place else 0, id[..]))

pub live open_id = if @is_loading {
  none
} else if @ids.has(@last_opened.value) {
  some(@last_opened.value)
} else {
  @ids.first()
}

// The files that were last read or saved, with their key.
var held: (Text, Sources)? = none

live open_key = @open_id.map(id => find(id)?.sources else "")

pub fn find(id: Str) -> Card? { @cards.all.get(id) }

// It's none until the maneuver is open, and its files have been read.
pub fn whole(card: Card) -> Maneuver? {
  (key, sources) = try @held
  if key == card.sources { card.maneuver(sources) } else { none }
}

task read_open_files {
  restart on @open_key

  key = @open_key else return
  if @held?.0 == key { return }
  @held = (key, await sources_or_blanks(key))
}

// Files that are lost are one long gap, so that their maneuver can still be opened and deleted.
pub fn sources_or_blanks(key: Str) -> Sources {
  blank = Source { file_name: "a missing file", text: "" }
  await read(key) else Sources { flight: blank, simulator: blank }
}

fn read(key: Str) -> Sources? {
  :found(file) = await Storage.get_file(key) else return none
  json.try_decode<Sources>(try await Files.read_text(file))
}

// Why a maneuver or a run wasn't taken, in a sentence for the person who chose it.
pub data Refusal { reason: Text }

const no_room = Refusal {
  reason: "This browser has no room for it, or won't let the page save. Delete a maneuver or free some disk space, and try again.",
}

// Returns their key, once they're on disk.
fn store(sources: Sources) -> Text fails Refusal {
  key = "sources/{page.uuid()}"
  if not await Storage.set_file(key, File([json.encode(sources)], "sources.json")) { fail no_room }
  key
}

fn discard(key: Str) { _ = await Storage.set_file(key, none) }

pub fn open(id: Str) { @last_opened.set(id) }

pub fn add(name: Str, flight: Source, simulator: Source) fails Refusal {
  id = page.uuid()
  last_place = @cards.all.map((_, card) => card.place).max() else 0
  await keep(id, Maneuver(name, last_place + 1, flight, simulator))
  open(id)
}

// It's either all on disk when this returns, or none of it is.
fn keep(id: Str, maneuver: Maneuver) fails Refusal {
  key = await store(maneuver.sources())
  @cards.set(id, maneuver.card(key))
  await until @cards.is_saved or @cards.has_failed
  if not @cards.is_saved {
    await remove(id)
    fail no_room
  }
}

// The files go first, so that none is left behind with no card to delete it by.
pub fn remove(id: Str) {
  card = find(id) else return
  await discard(whole_prefix + id)
  await discard(card.sources)
  @cards.remove(id)
}

pub fn rename(id: Str, name: Str) { @cards.change(id, card => card.name = name) }

pub fn replace_run(id: Str, simulator: Source) fails Refusal {
  old_key = find(id)?.sources else return
  before = await read(old_key) else fail Refusal {
    reason: "The saved flight recording can't be read. Load the maneuver again from its files.",
  }

  (sources, run) = (before.with_run(simulator), simulator.recording())
  key = await store(sources)
  unused = find(id)?.sources else key
  @cards.change(id, card => card.replace_run(key, run))
  if @open_id == id { @held = (key, sources) }
  discard_once_saved(unused)
}

// Until then, the card that's on disk still needs them.
action discard_once_saved(key: Text) {
  overlap if running

  await until @cards.is_saved
  await discard(key)
}

pub fn change_review<E>(id: Str, change: fn(edit Review) fails E) fails E {
  @cards.change(id, card => change(edit card.review))
}

task start {
  run while not @cards.is_loading

  await give_cards_to_wholes()
  if not @has_visited.value {
    @has_visited.set(true)
    if @ids.is_empty() { await add_examples() }
  }

  @is_starting = false
}

// Where earlier versions of the page saved each maneuver whole, under its id.
const whole_prefix = "maneuvers/"

// Each gets a card, and its file serves as that card's sources. The file is moved, so that it isn't
// read here again, unless there's no room to. This can be cut short, or run in two tabs at once.
fn give_cards_to_wholes() {
  for (old_key, file) in await Storage.files(whole_prefix) else [] {
    id = old_key[whole_prefix.size..]
    if not has_card(id) { await give_card(id, old_key, file) }
    if find(id) is some(card) and card.sources != old_key { discard_once_saved(old_key) }
  }
}

fn give_card(id: Str, old_key: Str, file: File) {
  maneuver = json.try_decode<Maneuver>(await Files.read_text(file) else "") else {
    @has_unreadable_whole = true
    return
  }

  new_key = "sources/{id}"
  key = if await Storage.set_file(new_key, file) { new_key[..] } else { old_key }
  if not has_card(id) { @cards.set(id, maneuver.card(key)) }
}

fn has_card(id: Str) -> Bool { @cards.all.has(id) or @cards.unreadable.has(id) }

const example_prefix = "example-"

pub fn is_example(id: Str) -> Bool { id.starts_with(example_prefix) }

pub fn add_examples() {
  for example in Example.all {
    await keep(example_prefix + example.name, example.maneuver()) catch refusal {
      toasts.show("An example couldn't be added. {refusal.reason}", kind: :error)
      return
    }
  }
}

// What follows from a maneuver. The files are read again only if they change.
pub helper analysis(maneuver: Maneuver) {
  live flight_source = maneuver.flight
  live simulator_source = maneuver.simulator

  pub live review = maneuver.review
  pub live flight = @flight_source.recording()
  pub live simulator = @simulator_source.recording()
  pub live assessed = assessment.assess(@review, @flight, @simulator)
}
