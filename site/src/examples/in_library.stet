// Puts the examples in the list of maneuvers.
import storage
import widgets/toasts
import ../library
import ./examples { Example }

const id_prefix = "example-"

live has_visited = storage.slot("has-visited", false)

pub fn is_example(id: Str) -> Bool { id.starts_with(id_prefix) }

pub fn add_examples_on_first_visit() {
  if @has_visited.value { return }
  @has_visited.set(true)
  if library.ids.is_empty() { await add_examples() }
}

pub fn add_examples() {
  for example in Example.all {
    await library.keep(id_prefix + example.name, example.maneuver()) catch refusal {
      toasts.show("An example couldn't be added. {refusal.reason}", kind: :error)
      return
    }
  }
}
