// Each maneuver's two files, which are saved together in the browser under a key.
import browser
import json
import page
import ./maneuver { Source, Sources }

const prefix = "sources/"

// Earlier versions of the page saved all of a maneuver here, under its id. That can serve as its
// sources.
pub const earlier_prefix = "maneuvers/"

pub fn read(key: Str) -> Sources? {
  :found(file) = await Storage.get_file(key) else return none
  json.try_decode<Sources>(try await Files.read_text(file))
}

// Files that are lost are one long gap, so that their maneuver can still be opened and deleted.
pub fn read_or_blanks(key: Str) -> Sources {
  blank = Source { file_name: "a missing file", text: "" }
  await read(key) else Sources { flight: blank, simulator: blank }
}

// Returns their key once they're on disk, or none if the browser won't take them.
pub fn store(sources: Sources) -> Text? {
  await store_file(page.uuid(), File([json.encode(sources)], "sources.json"))
}

pub fn store_file(name: Str, file: File) -> Text? {
  key = prefix + name
  if await Storage.set_file(key, file) { key } else { none }
}

pub fn discard(key: Str) { _ = await Storage.set_file(key, none) }
