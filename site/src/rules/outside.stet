// Finds the departures and gaps that a window leaves unjudged, so that it hides none of them.
import ./comparison { Comparison, Stretch }
import ./number { Number }
import ./span { Span }

// Whether `listed` has what lies outside the window, in the time that both files span, and nothing
// else.
pub spec fn is_listed(listed: [Stretch], judged: Comparison, shared: Span?) -> Bool {
  (some(window), some(both)) = (judged.window, shared) else return listed.is_empty()
  (every stretch in listed {
    stretch.is_true_to(judged.flight, judged.simulator, judged.tolerance)
      and both.from <= stretch.from
      and stretch.to <= both.to
      and (stretch.to <= window.from or window.to <= stretch.from)
  })
    and every moment: Number {
      if both.from <= moment < both.to and not (window.from <= moment < window.to) {
        comparison.account_for(listed, judged.flight, judged.simulator, judged.tolerance, moment)
      }
    }
}

// They're in order of time. One that crosses an end of the window is cut there.
pub fn stretches(judged: Comparison, shared: Span?) -> List<Stretch> {
  claim is_listed(result, judged, shared)

  (some(window), some(both)) = (judged.window, shared) else return []
  before = stretches_between(judged, both.from, min(window.from, both.to))
  after = stretches_between(judged, max(window.to, both.from), both.to)
  before + after
}

fn stretches_between(judged: Comparison, from: Number, to: Number) -> List<Stretch> {
  part = span.between(from, to) else return []
  comparison.compare(judged.flight, judged.simulator, judged.tolerance, window: part).stretches()
}
