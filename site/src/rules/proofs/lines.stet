// Why two straight lines that are close at two moments are close at every moment between them.
part of comparison

// Each reading is rounded by less than a millionth, so the error can pass its ends by one at most.
proof fn error_is_between_its_ends(
  actual: Line,
  model: Line,
  from: Number,
  moment: Number,
  to: Number,
) {
  require actual.from <= from, model.from <= from, to <= actual.to, to <= model.to
  require from <= moment <= to, from < to
  claim is_between(
    model.reading_at(moment) - actual.reading_at(moment),
    model.reading_at(from) - actual.reading_at(from),
    model.reading_at(to) - actual.reading_at(to),
  )

  is_nearly_straight(actual, from, moment, to)
  is_nearly_straight(model, from, moment, to)
  first = (model.reading_at(from) - actual.reading_at(from)).units
  error = (model.reading_at(moment) - actual.reading_at(moment)).units
  last = (model.reading_at(to) - actual.reading_at(to)).units
  (before, after) = ((moment - from).units, (to - moment).units)
  small_bend_stays_between(first, error, last, before, after)
}

// How far `middle` is above the line from `first` to `last`, times the length of that line.
spec fn bend(first: Int, middle: Int, last: Int, before: Int, after: Int) -> Int {
  middle * (before + after) - first * after - last * before
}

proof fn small_bend_stays_between(first: Int, middle: Int, last: Int, before: Int, after: Int) {
  require before >= 0, after >= 0
  require -2 * (before + after) < bend(first, middle, last, before, after) < 2 * (before + after)
  claim min(first, last) - 1 <= middle <= max(first, last) + 1
}

proof fn is_nearly_straight(line: Line, from: Number, moment: Number, to: Number) {
  require line.from <= from <= moment <= to <= line.to, from < to
  claim -(to - from).units
    < bend(
      line.reading_at(from).units,
      line.reading_at(moment).units,
      line.reading_at(to).units,
      (moment - from).units,
      (to - moment).units,
    )
    < (to - from).units

  rounding_barely_bends(
    (line.last - line.first).units,
    (line.to - line.from).units,
    (from - line.from).units,
    (moment - from).units,
    (to - moment).units,
  )
}

proof fn rounding_barely_bends(rise: Int, run: Int, start: Int, before: Int, after: Int) {
  require run > 0, start >= 0, before >= 0, after >= 0, before + after > 0
  claim -(before + after)
    < bend(
      rise * start / run,
      rise * (start + before) / run,
      rise * (start + before + after) / run,
      before,
      after,
    )
    < before + after

  (first, middle, last) = (rise * start, rise * (start + before), rise * (start + before + after))

  // The exact line doesn't bend at all, so any bend comes from the remainders that were dropped.
  prove bend(first, middle, last, before, after) == 0
  prove run * bend(first / run, middle / run, last / run, before, after)
    == -bend(first % run, middle % run, last % run, before, after)
}
