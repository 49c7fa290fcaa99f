// The maneuvers, which are saved in the browser. Other files change them only through this one.
// Every card is in memory, but only the open maneuver's files are.
import page
import storage
import ./maneuver { Card, Maneuver, Source, Sources }
import ./rules/review { Review }
import ./saved_sources

live cards = storage.records<Card>("cards")
live last_opened = storage.slot("open-maneuver", "", area: :session)

pub live are_cards_read = not @cards.is_loading
pub live is_damaged = @cards.is_unavailable or not @cards.unreadable.is_empty()

// No maneuver opens until the page has added any that it adds as it starts.
var is_starting = true
pub live is_loading = @cards.is_loading or @is_starting

pub fn finish_starting() { @is_starting = false }

pub live ids = @cards.all.keys().sorted_by(id => (@cards.all.get(id)?.place else 0, id[..]))

pub live open_id = if @is_loading {
  none
} else if @ids.has(@last_opened.value) {
  some(@last_opened.value)
} else {
  @ids.first()
}

data Loaded { sources_key: Text, sources: Sources }

// The files that were last read or saved.
var loaded: Loaded? = none

live open_key = @open_id.map(id => find(id)?.sources_key else "")

pub fn find(id: Str) -> Card? { @cards.all.get(id) }

// It's none until the maneuver is open, and its files have been read.
pub fn with_sources(card: Card) -> Maneuver? {
  files = try @loaded
  if files.sources_key == card.sources_key { card.maneuver(files.sources) } else { none }
}

task read_open_files {
  restart on @open_key

  key = @open_key else return
  if @loaded?.sources_key == key { return }
  @loaded = Loaded { sources_key: key, sources: await saved_sources.read_or_blanks(key) }
}

// Why a maneuver or a run wasn't taken, in a sentence for the person who chose it.
pub data Refusal { reason: Text }

const no_room = Refusal {
  reason: "This browser has no room for it, or won't let the page save. Delete a maneuver or free some disk space, and try again.",
}

pub fn open(id: Str) { @last_opened.set(id) }

pub fn add(name: Str, flight: Source, simulator: Source) fails Refusal {
  id = page.uuid()
  last_place = @cards.all.map((_, card) => card.place).max() else 0
  await keep(id, Maneuver(name, last_place + 1, flight, simulator))
  open(id)
}

// It's either all on disk when this returns, or none of it is.
pub fn keep(id: Str, maneuver: Maneuver) fails Refusal {
  key = await saved_sources.store(maneuver.sources()) else fail no_room
  @cards.set(id, maneuver.card(key))
  await until @cards.is_saved or @cards.has_failed
  if not @cards.is_saved {
    await remove(id)
    fail no_room
  }
}

// A card that can't be read counts, so that it's never saved over.
pub fn has_card(id: Str) -> Bool { @cards.all.has(id) or @cards.unreadable.has(id) }

// Its files have to be on disk already.
pub fn add_card_if_missing(id: Str, card: Card) {
  if not has_card(id) { @cards.set(id, card) }
}

// The files go first, so that none is left behind with no card to delete it by.
pub fn remove(id: Str) {
  card = find(id) else return
  await saved_sources.discard(saved_sources.earlier_prefix + id)
  await saved_sources.discard(card.sources_key)
  @cards.remove(id)
}

pub fn rename(id: Str, name: Str) { @cards.change(id, card => card.name = name) }

pub fn replace_run(id: Str, simulator: Source) fails Refusal {
  old_key = find(id)?.sources_key else return
  before = await saved_sources.read(old_key) else fail Refusal {
    reason: "The saved flight recording can't be read. Load the maneuver again from its files.",
  }

  (sources, run) = (before.with_run(simulator), simulator.recording())
  key = await saved_sources.store(sources) else fail no_room
  unused = find(id)?.sources_key else key
  @cards.change(id, card => card.replace_run(key, run))
  if @open_id == id { @loaded = Loaded { sources_key: key, sources } }
  discard_once_saved(unused)
}

// Until then, the card that's on disk still needs them.
pub action discard_once_saved(key: Text) {
  overlap if running

  await until @cards.is_saved
  await saved_sources.discard(key)
}

pub fn change_review<E>(id: Str, change: fn(edit Review) fails E) fails E {
  @cards.change(id, card => change(edit card.review))
}
