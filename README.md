# Simulator Against Flight Test

This web page is for people who have to show that a training simulator responds like the real
airplane. You give it a flight recording of a maneuver, and the simulator's run of the same maneuver.
It shows where they differ, and tells a late recorder or a different starting condition from an
aircraft model that's wrong. You accept the differences that are justified or mark a fault, and it
writes a report that lists every allowance made.

It has no server, and keeps your recordings in your browser. It's written in Stet, whose pages are
experimental, and it has been tried only in Chromium.

## A first comparison

Run `stet run` in this folder, and open http://127.0.0.1:8080. A first visit shows five invented
examples: a delay with a trim error, wrong damping, a slow response, a dropout, and part of a longer
flight. To compare two files of your own, save this as flight.csv:

```csv
Time (s),Elevator (deg),Speed (kt)
0,-1,150
1,-1,150
2,-1,150
3,2,145
4,2,140
5,2,140
6,2,140
7,2,140
8,2,140
9,2,140
10,2,140
11,2,140
```

Save this as run.csv. It's the same maneuver, but 0.2 s late and 4 kt fast.

```csv
Time (s),Elevator (deg),Speed (kt)
-0.8,-1,154
0.2,-1,154
1.2,-1,154
2.2,-1,154
3.2,2,149
4.2,2,144
5.2,2,144
6.2,2,144
7.2,2,144
8.2,2,144
9.2,2,144
10.2,2,144
11.2,2,144
```

1. Press **Load a maneuver**. Choose flight.csv as the **Flight recording** and run.csv as the
   **Simulator run**, and press **Compare them**. The verdict is "Departs", with two findings:
   - Delay: "The simulator is 0.2 s late"
   - Starting condition: "Speed starts 4 kt high"
2. Press **Try this shift**, and the charts preview it. Type `Recorder started late` under
   **Why it's justified**, and press **Accept allowance**. The verdict is still "Departs".
3. Press **Try this offset**, type `Trimmed fast` in the same place, and press **Accept allowance**.
   The verdict is now "Agrees, with allowances".
4. Open **Report**, which you can print or download as one HTML file. Its first table is:

   | Allowance | Amount | Limit | Justification |
   |-|-|-|-|
   | Time shift | −0.2 s | ±0.5 s | Recorder started late |
   | Speed offset | −4 kt | ±6 kt | Trimmed fast |

With real files, open **Setup** first, to check each channel's role and to set the tolerances and the
limits on allowances. The first values are guesses, and aren't those of any regulation. Where the model
is wrong, press **Fault** above the channel's chart, and say what's wrong.

## What's proved, and what's only tested

The proofs start from the recordings as they've been read, and end at the verdict and the report's
tables of allowances and settings. They say nothing of a call that panics. They show these things for
every pair of recordings:

- **One time shift applies to all channels, and time is never stretched.** Each channel that isn't left
  out is compared with the simulator column that it's paired with. That column is moved by the run's
  zero, the one shift and the channel's offset, and the flight isn't moved. The only other change is
  that readings in degrees may have whole turns added, and the channel is then marked as one that wraps.
- **A gap never counts as agreement.** A maneuver passes only if both recordings cover all of the time
  that's judged, in each compared channel.
- **A pass means that the traces agree.** They're within tolerance at each end of that time, and at every
  sample of either in it. Between samples they're within it too, give or take a millionth.
- **Every allowance stays within its limit.** No code can make one that's beyond it.
- **Every allowance appears in the report.** The first table has one row for each, and no others. The row
  gives its name and reason, and its amount and limit to the last digit, with their signs and unit.

The finer rules below are proved where they say *(proved)*. Everything else is only tested, and that
includes these four jobs:

- **Reading the files,** and guessing which columns to pair, is only tested.
- **Measuring lag, overshoot, period and damping** is only tested. So is whether a recording has such a
  figure, how far noise could have moved it, and which control times it. The proofs take all that as
  given, so a wrong measurement can pass a wrong model or fail a right one.
- **The findings,** and the shift and offsets that they suggest, are only tested. No proof says that a
  delay or a starting condition is told from a wrong model.
- **The page itself** is only tested: its controls, its saving, that no verdict is out of date, and all
  that it draws, prints or downloads, including the words of the verdict and the conclusion.

The tests follow the example above, and hold the figures to the textbook's formulas for a damped spring.
They also generate flights with delays, noise, coarse sensors, drifts, turns and stray moves of the
controls. Two things are checked as the page runs. A saved maneuver that breaks a limit or lacks a
reason isn't loaded, and each figure has to lie within its own range for noise.

## Files and channels

- A file is CSV. Its first column is the time in seconds, and the others have headings such as
  `Pitch (deg)`. Numbers are read to the nearest millionth, and a NaN counts as a blank. Between rows, a
  channel is read on a straight line.
- A file needs a steady rate of at least one row a second, though the two files' rates may differ.
- A file may have up to 50 MB, 400,000 rows, 1,000 channels and 1,500,000 readings, which are its rows
  times its channels. A larger one is refused as it's chosen, since it could crash the page.
- Channels are paired by name and unit, and units are never converted. A flight channel that has no
  partner is a gap until it's left out, which the report says.
- A new maneuver has every channel of the flight, with none left out *(proved)*.
- A **gap** is exactly the time beside a blank, beyond a file's ends, or in a step of over 1.5 s or over
  1.5 times the file's median step. It runs from the last reading before it to the first after.
  So one missing row is a gap, if at least half of the steps keep to the file's rate *(proved)*.

Limits:

- A recorder that stutters through most of its steps passes for a slower one, and up to 1.5 s is bridged.
- A reading with a gap on each side isn't compared, however far out it is, so a channel that's recorded
  on every second row isn't compared at all. With nothing else wrong, the verdict is "Incomplete", and the
  report says that nothing departs.
- Rows that are too far apart for a quick move make an exact run depart. A control that moves in 0.2 s,
  recorded eight times a second, is out by 15% of its travel.
- A file that's cut off inside its last number is read without warning, and can blame an exact model.
- A unit with parentheses of its own is misread, as in `Accel (m/(s^2))`.
- An underscore before the unit stays in the name. So `Roll_rate_(deg/s)` isn't paired with
  `Roll rate (deg/s)`, and doesn't take its setup.

## Angles that wrap

- A channel whose unit is deg, degs, degree, degrees or ° is taken for an angle, whatever its name. In
  each file it goes the short way round from one reading to the next, so a turn from 350 to 10 is
  compared, measured and drawn as one from 350 to 370. All the other rules go by those readings.
- The run is put on the turn that's nearest the flight's at the start of the judged time, and again after
  a gap in either. So one file may read 0 to 360, and the other −180 to 180.
- Wherever that changes a reading, the channel's result says "Wraps at a full turn". The report names the
  channel and the first such time, under its table of channels.

Limits:

- An error of a whole number of turns isn't seen, if it's there from the start or comes in one row or one
  gap. That's so even if the channel is no angle, as with a temperature in "deg".
- A real change of over 180 deg in one row is read as a smaller one the other way.
- An angle in radians, or with no unit in the flight's file, doesn't wrap. It departs where it jumps.

## The judged time

The **judged time** is the whole flight, unless you set a window. If the run misses an end of it, even
because of the shift, that's a gap. So record the simulator for a little longer at each end.

A **window** is a part of the flight, on the flight's clock, with its ends included. Type it in
**Compare**, or take it from the zoomed charts.

- A window is accepted exactly when it's at least 2 s long, is within the flight and has a reason. A
  refusal changes nothing, and no code can make one that's shorter or has no reason *(proved)*.
- Departures, gaps, worst errors, dynamics and findings all go by the judged time. A file's rate is still
  that of the whole file, no tolerance changes, and a marked fault counts wherever it is.
- A window's end that falls between rows is read on the line that joins them, though noise and rounding
  are still taken from the rows themselves. With no window, dynamics go by the rows alone. A gap that
  reaches into a window counts, and one that only touches an end doesn't.
- "Outside the window" lists every gap outside it, and every moment there that's out by over a millionth
  more than the tolerance, in the time that both files span. It has nothing from inside the window, so
  whatever crosses an end is split there. The report has a row for each, however many there are, and
  none of them stops a pass *(proved, but for what each row says)*. The page lists them too.
- The charts open on the window, and "Show all" shows the rest, dimmed. The report's charts show the
  window, and its conclusion says how many of the flight's seconds were judged.

Limits:

- Flight that the run doesn't reach isn't listed outside the window, and no figures are measured there.
- The judged time should open while the airplane is steady, since lag and overshoot are measured from the
  readings at its start. If it opens in mid-maneuver, they can make an exact model depart. The suggested
  shift may be wrong too, and a finding may say that part of a control's record is missing when none is.

## Allowances and the run's zero

An **allowance** is the time shift or one channel's offset. The **run's zero** is the flight's time at
which the simulator's clock reads 0. Each file keeps its own clock until you set that, since zeroing them
would be a hidden shift. The shift is added to the zero, and only the shift counts against its limit.
In **Compare**, an allowance, a zero and a window are each previewed first, and can be changed or removed.

- An allowance is accepted exactly when it's within its limit and has a reason, and a limit can't be
  lowered under it *(proved)*. It needn't be the amount that was suggested.
- A zero is accepted exactly when it's at least 2 s, either way, and has a reason. A refusal changes
  nothing, and no code can make any other zero *(proved)*. A smaller one is a delay, and takes a shift.
- Setting, changing or removing the zero withdraws the shift and nothing else. Rewording its reason
  withdraws nothing. Pairing a channel with another column clears its offset *(proved)*.
- Once the model has been mended, load its new run from the maneuver's menu. That clears the allowances
  and the faults, and keeps the tolerances, the limits, the zero and the window *(proved)*.
- The report's second table has just the zero and the window that are in force, to the last digit and
  with their reasons *(proved)*.

Limits:

- The page can't check the zero, and a wrong one can hide a delay of any length.
- Tolerances and limits can be changed at any time, and that includes raising a limit. The report gives
  those in force, and not their history.
- A pairing that was made by hand is forgotten if a new run lacks that column, even once the right run
  is loaded again.

## Verdicts

These rules are all *proved*.

- A maneuver passes exactly when it has a control and a response, no fault is marked, each compared
  channel has no gap and is within tolerance, and no figure departs.
- A pass is "with allowances" exactly when it has an allowance, a zero or a window, or leaves a channel out.
- A pass is "on traces only" exactly when no figure was judged in any channel. It's said to be within
  "every tolerance", with no reservation, exactly when some channel has dynamics and all four figures were
  judged in each that does.
- The verdict is "Fault marked" exactly when a fault is.
- It's "Departs" only if a figure departs, or the traces are out of tolerance. With no fault, it's always
  "Departs" if a figure departs, or if the traces are out by over a millionth more than the tolerance,
  outside any gap and before the judged time's last instant. A maneuver that gets neither of those
  verdicts, and doesn't pass, is "Incomplete".
- A channel's list of departures and gaps leaves none out, and its worst error is the largest of those
  compared.

These are only tested. A **departure** runs from the last sample that's in tolerance to the next one that
is, and is listed with its own worst error. Each channel's result totals its departures and its gaps,
and the report prints the first 100 of the judged time.

## Dynamics

A channel whose role asks for dynamics has four **figures**: lag, overshoot, period and damping.

### How a figure is judged

These rules are all *proved*, given the figures and their ranges.

- Each figure is held to its own tolerance, and comes with a range for its noise. The flight's and the
  simulator's depart exactly when no values in those ranges are within tolerance. They agree exactly when
  they're within tolerance, and noise couldn't move either by more than the tolerance. Otherwise they're
  "Not judged", which doesn't stop a pass, even if they're outside their tolerance.
- A figure that only one recording has departs, and one that neither has is "Not judged".
- Nothing is measured across a gap in the channel or its control. The figures are then "Not measured",
  which stops a pass.
- If the flight's reading never changes in the judged time, and the simulator's readings differ by no
  more than the tolerance, that channel's figures are all "Not judged". This excuses nothing else: not a
  gap, a reading that's out of tolerance, another channel, or a still simulator where the flight moves.

The page and the report say why a figure is "Not judged", and that reason is only tested. Noise, a still
control, a still flight channel or a change of role can each leave a pass on traces only.

### How a figure is measured

- **The maneuver is timed by** the first control to go a quarter of its travel, of those that move by more
  than their tolerance.
- **Steady flight** lasts until two readings in a row are over three times the noise from the first few,
  and ends at the last one before that which is still at their level. A channel's travel and lag are
  measured from its own steady flight, however slowly it then moves.
- **Lag** is from the control to the response, each at a quarter of its travel. An earlier blip of under
  7.5 times the noise is passed over.
- **Overshoot** is a share of the step. If the response returns to trim, it's the swing to one side as a
  share of the swing to the other.
- **Lag and overshoot are measured only if** the control moves in both recordings, by over ten times its
  noise, and one response moves by over 15 times the noise and three times the rounding of the worse
  recording.
- **Period and damping** take two swings in a row, or three turning points, while the control is still.
  That's after it has come to rest, or in its longest hold before that, and the longer is tried first.
  It's the same part of the maneuver in both recordings. They're read from a curve that's smoothed over
  a fifth of a period, and the swings end at the first that's too faint or takes twice as long as the one
  before. Swings within the trace's tolerance count too.
- **A drift** is taken out of period and damping, as the straight line that best fits under each
  recording's swings. So one at a steady rate changes neither. Lag, overshoot and the traces keep it.
- **A swing is too faint** unless it's over 1% of the response's travel, ten times the noise that's left
  after smoothing, and twice the readings' rounding. That travel leaves out the drift, unless only one
  recording has swings. The noisier recording sets this limit for both. In one of them, the largest swing
  also has to be over seven times the noise before smoothing.
- **Only one recording oscillates** if it alone has two swings of 1.5 times that limit, and the other
  follows them by less than a third.
- **A figure's range** allows for noise to move a crossing by three times itself, and a peak or a swing by
  five. Rounding moves a crossing, a peak, a swing and the level that a response settles at by one step,
  which for lag and overshoot is never more than the channel's tolerance. Unless it oscillates, that
  level may also be out by its last row's change. A swing's peak may fall half a row from a reading.

### Limits

A range that's too wide would excuse a wrong model, and one that's too narrow would blame a right one.
The tests hold the ranges to the numbers above. Even so, a pass can miss these:

- A wrong motion within the tolerance, even an oscillation, isn't caught where the flight never changes.
- A response in the wrong direction passes if it's within the trace's tolerance, since lag and overshoot
  don't go by direction.
- Only one oscillation in a channel is judged, even in a pass that's "within every tolerance". So a short
  period under a phugoid, or a wobble after the swings have died, may be wrong.

These can blame a right model, and the last two can also pass a wrong one:

- Noise is taken to be what changes faster than the swings. Slow noise, such as turbulence or a heavily
  filtered sensor's wander, may be taken for the airplane's motion, in a steady climb as well as on the
  level. It affects lag as well as period and damping. A wander of 0.15 deg can make an exact model
  depart, on a well-damped step of 10 deg or in a climb of as much.
- A slow sensor whose readings are repeated in each row has noise that passes for swings. Record it at
  its own rate.
- One stray reading can make the lag depart, though it's within tolerance.
- A drift that curves is partly left in. Under swings of 3 deg, one whose rate grows by 0.1 deg/s each
  second turned a damping of 0.10 into 0.09, or 0.14 the other way.
- With two moves, a lag may run from one to the other, if the first is over a quarter of the control's
  travel and not of the response's, or the other way round. It can then be many seconds, or negative. A
  window around one move gives that move's lag.

## Findings

- **The suggested shift** comes from the control that times the maneuver, and from nothing else. With a
  window, the run's move is looked for in it, then within 2 s of it, and then anywhere. With none, it's
  the run's first move.
- **A suggested offset** comes from the time in which that control, and each that moves by more than its
  tolerance, is still steady. A control may wander by 1% of its travel in that time, and a difference
  that noise could explain counts as none.
- **The model is blamed** only if each of the flight's controls is paired, has no dropout and matches with
  that one shift, give or take a constant difference. The response then has to depart with the shift and
  its offset applied, or its dynamics have to differ.
- **If no shift is found that matches the controls,** the finding names three possible causes, which the
  files can't tell apart: other inputs, a wrong or missing zero, and rows that are too far apart.
- **If the files share no time,** with any zero and shift applied, the finding is that their clocks
  differ. It suggests no zero and no shift.
- **A delay of 2 s or more** that's beyond its limit adds that, if the clocks differ, the zero is what to
  set. It fills in no zero.
- **If the run misses an end of the judged time,** but covers at least 2 s of the flight, the finding
  offers a window. That's all of the flight that the run covers, even outside the present window.

Limits:

- A control that only the run has is ignored, so a pass can miss it, and whatever it does is put down to
  the model.
- A control that's set differently throughout is called a starting condition, even if the difference is
  far beyond its limit, and the model may be blamed for what follows from it.
- A starting condition is recognized only as a constant offset. One that settles, or that builds up in
  another channel, is put down to the model.
- A dropout in either file while the control moves can invent a delay, and offer it as the excuse for a
  model that's slow or quick.
- A shift that would match the controls may not be found, if a slow control moves first, or if there's no
  window and the run's control moves before the flight begins. The page then offers a wrong shift, and
  doesn't blame a wrong model, even where the controls match with no shift. Typing the shift still works.

## Copying a setup

In **Setup**, choose any other maneuver in this browser, and confirm, to copy its setup into the open one.
Maneuvers that share a name are offered with their places in the list, as in "climb (no. 6)".

- Each flight channel takes the role, the tolerance and the offset limit of the other's channel with the
  same name and unit, and is unchanged if there's none. Case is ignored in both, `_` within a name is a
  space, and a channel with no unit matches only one with none. Each keeps its simulator column *(proved)*.
- The limit on the time shift and the four tolerances for dynamics are copied, even if no channel matches.
  No allowance, fault, zero or window is gained, lost or changed *(proved)*.
- A limit stays as it is if an accepted allowance would be beyond the new one, and all the rest is copied
  *(proved)*. To take that limit too, change or withdraw the allowance, and copy again.
- The copy reports just which channels had no match, and every limit that it couldn't copy *(proved)*. The
  page says that, and what's copied, both before you confirm and afterwards.
- Nothing changes until you confirm. The other maneuver isn't changed, and later changes to either don't
  reach the other.

Limits:

- The note about a copy lasts until you leave Setup, and isn't in the report. So a maneuver can pass under
  a limit of its own that wasn't replaced, and the report gives only that limit.

## Saved work

- Only the room that the browser gives the site limits the number of maneuvers. Each takes about the size
  of its two files, and is accepted only once it's on disk. If there's no room, or the browser won't let
  the page save, the maneuver or the new run is refused, and nothing else changes.
- Only the open maneuver's files are in memory. The list's other verdicts are worked out afresh in each
  tab, one at a time, and say "Checking…" until then. None is saved, and one shows only while the files
  and the review that it came from are in force.
- Maneuvers that an earlier version of the page saved are moved over, with their allowances, the first
  time that this one opens.

Limits:

- That move is one way, and an earlier version can't see those maneuvers afterwards.
- There's no undo. Removing a fault, a zero or a window, withdrawing an allowance, pairing a channel with
  another column and leaving a reason half written each discard its words at once. A copied setup
  replaces the values that were there.
- If two tabs change one maneuver at the same instant, the later save wins.
- Large files take time. Five minutes of eight channels at 100 rows a second took about three seconds to
  open, even with 100 such maneuvers saved, and up to a second for each change. Each one's verdict in the
  list took 1.5 s, and moving 80 of them over took 10 s. A maneuver at the limits took about 20 s to open,
  and as long to preview. With 10,000 departures outside a window, the report took about a second, and
  with very noisy files at the limits, half a minute.

## Charts and printing

Point at a chart to read it, and drag across it to zoom. From the keyboard, the arrow keys, Home and End
read the chart that has the focus, and + and − zoom. The report prints whole on A4, from the page or from
the downloaded file, since a word that's too long for its place is broken.

## The code

    stet run --watch    # serves the page, and rebuilds it after each change
    stet test --scripts
    stet prove
    stet release        # writes the site to site/dist

site/src/rules has the rules and their claims, with no page in them. For the verdict, read trace.stet,
judged_time.stet, comparison.stet, pairing.stet and assessment.stet. The figures start at dynamics.stet,
and the findings at diagnosis.stet, which site/src/advice.stet puts into words. Beside the rules,
library.stet has the list of maneuvers, drawing/ works out the charts, report/ has the report, and views/
has the page. The tests' shared helpers are in steps.tests, rules/testing.tests and examples/.

Two scripts drive Chromium from Python. test/printing.py checks both reports at the width of A4, and
slow/many_maneuvers.py loads a hundred large maneuvers.

The page uses Stet's look, data tables, dialogs, menus, tabs, toasts, tooltips, uploads and icons. These
parts were left:

- extra/data_table, in the report alone, whose tables have to print whole and match the downloaded file.
- extra/zoomable, which magnifies a picture. A chart zooms only in time, and redraws its axes.
- extra/panes, since the page scrolls as one and its columns stack on a phone.
- widgets/combobox, since the maneuver to copy from is one of those in the sidebar. A plain select
  offers them with no typing, and opens a phone's own picker.
- widgets/shortcuts, since the only keys belong to the chart that has the focus.
