// Moves over the maneuvers that earlier versions of the page saved, each in one file.
import browser
import json
import ./library
import ./maneuver { Maneuver }
import ./saved_sources { earlier_prefix }

pub var has_unreadable = false

// Each gets a card, and its file serves as that card's sources. The file is moved, so that it isn't
// read here again, unless there's no room to. This can be cut short, or run in two tabs at once.
pub fn move_over() {
  for (old_key, file) in await Storage.files(earlier_prefix) else [] {
    id = old_key[earlier_prefix.size..]
    if not library.has_card(id) { await give_card(id, old_key, file) }
    if library.find(id) is some(card) and card.sources_key != old_key {
      library.discard_once_saved(old_key)
    }
  }
}

fn give_card(id: Str, old_key: Str, file: File) {
  maneuver = json.try_decode<Maneuver>(await Files.read_text(file) else "") else {
    @has_unreadable = true
    return
  }

  key = await saved_sources.store_file(id, file) else old_key
  library.add_card_if_missing(id, maneuver.card(key))
}
