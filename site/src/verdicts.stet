// The verdicts in the list of maneuvers. None is saved, so none can outlast a change to the rules.
import worker
import ./library
import ./maneuver { Card, Sources }
import ./rules/assessment { Verdict }
import ./rules/review { Review }
import ./saved_sources

// A verdict, with all that it follows from.
pub data Judgment { sources_key: Text, review: Review, verdict: Verdict }

var judgments = Map<Text, Judgment>()

// It's none until there's one for the maneuver just as it now is.
pub fn find(id: Str, card: Card) -> Verdict? {
  judgment = try @judgments.get(id)
  if judgment.sources_key == card.sources_key and judgment.review == card.review {
    judgment.verdict
  } else {
    none
  }
}

pub fn note(id: Str, judgment: Judgment) { @judgments[id] = judgment }

// They take turns, so that only one closed maneuver's files are in memory at a time.
pub action work_out(id: Text) {
  queue if running

  card = library.find(id) else return
  if find(id, card) is not none or library.open_id == id { return }
  (sources, review) = (await saved_sources.read_or_blanks(card.sources_key), card.review)
  verdict = await worker.run(() => verdict_on(sources, review)) else verdict_on(sources, review)

  // If it has been opened and changed meanwhile, its newer verdict stands.
  if library.find(id) is some(now) and find(id, now) is none {
    note(id, Judgment { sources_key: card.sources_key, review, verdict })
  }
}

fn verdict_on(sources: Sources, review: Review) -> Verdict {
  assessment.assess(review, sources.flight.recording(), sources.simulator.recording()).verdict
}
