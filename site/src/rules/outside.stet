// Finds the departures and gaps that a window leaves unjudged, so that it hides none of them.
import ./comparison { Comparison, Stretch }
import ./judged_time { JudgedTime }
import ./number { Number }
import ./span { Span }

// Whether `listed` has what lies outside the window, in the time that both files span, and nothing
// else.
pub spec fn is_listed(listed: [Stretch], compared: Comparison, shared: Span?) -> Bool {
  if not compared.judged.is_window { return listed.is_empty() }
  window = compared.judged
  both = shared else return listed.is_empty()
  (every stretch in listed {
    stretch.is_true_to(compared.flight, compared.simulator, compared.tolerance)
      and both.from <= stretch.from
      and stretch.to <= both.to
      and (stretch.to <= window.from or window.to <= stretch.from)
  })
    and every moment: Number {
      if both.from <= moment < both.to and not (window.from <= moment < window.to) {
        comparison.account_for(
          listed, compared.flight, compared.simulator, compared.tolerance, moment,
        )
      }
    }
}

// They're in order of time. One that crosses an end of the window is cut there.
pub fn stretches(compared: Comparison, shared: Span?) -> List<Stretch> {
  claim is_listed(result, compared, shared)

  if not compared.judged.is_window { return [] }
  window = compared.judged
  both = shared else return []
  before = stretches_between(compared, both.from, min(window.from, both.to))
  after = stretches_between(compared, max(window.to, both.from), both.to)
  before + after
}

fn stretches_between(compared: Comparison, from: Number, to: Number) -> List<Stretch> {
  if from >= to { return [] }
  part = JudgedTime { from, to, is_window: true }
  comparison.compare(compared.flight, compared.simulator, compared.tolerance, part).stretches()
}
