# Simulator Against Flight Test

A web page that compares a recorded flight maneuver with a simulator's run of it. It tells a late
recorder or a different starting condition from an aircraft model that's wrong, and writes a report
that lists every allowance made. It has no server, and keeps your recordings in your browser.

It's written in Stet, whose pages are experimental. It has been tried only in Chromium.

    stet run --watch    # serves it at http://127.0.0.1:8080
    stet test --scripts
    stet prove
    stet release        # writes the site to site/dist

## Using it

A first visit opens with five invented examples: a delay with a trim error, wrong damping, a slow
response, a dropout, and part of a longer flight.

1. **Load a maneuver** from two CSV files. The first column is the time in seconds, and the others
   have headings such as `Pitch (deg)`. Channels are paired by name and unit.
2. In **Setup**, check each channel's role, and set the tolerances and the limits on allowances. The
   first values are guesses, and aren't those of any regulation. Or copy another maneuver's setup.
3. In **Compare**, read the findings. Preview a time shift or an offset and accept it with a reason,
   or mark a fault. Point at a chart to read it, and drag across it to zoom. From the keyboard, the
   arrow keys, Home and End read the chart that has the focus, and + and − zoom.
4. In **Report**, print the result, or download it as one HTML file. Either prints whole on A4, since a
   word that's too long for its place is broken.

Once the model has been mended, load its new run from the maneuver's menu. That keeps the tolerances,
the zero and the window, and clears the allowances and the faults.

## How much it holds

- **There's no limit on the number of maneuvers but the room that the browser gives the site.** Each
  takes about the size of its two files. One is accepted only once it's on disk. If there's no room, or
  the browser won't let the page save, the maneuver or the new run is refused, and nothing else changes.
- **A file may have up to 50 MB, 400,000 rows, 1,000 channels and 1,500,000 readings,** which are its rows
  times its channels. A larger one is refused as it's chosen, since it could crash the page.
- **Only the open maneuver's files are in memory.** The list's other verdicts are worked out afresh in
  each tab, one at a time, and say "Checking…" until then. None is saved, and one shows only while the
  files and the review that it came from are in force.
- **Maneuvers that an earlier version of the page saved** are moved over the first time that this one
  opens, with their allowances. That took 10 s for 80 large ones. An earlier version can't see them after.

Five minutes of eight channels at 100 rows a second took about three seconds to open, even with 100 such
maneuvers saved, and up to a second for each change. Each one's verdict in the list took 1.5 s. A maneuver
at the limits took about 20 s to open, and as long to preview. With a window and 10,000 departures
outside it, the report took about a second, and with very noisy files at the limits, half a minute.

## Copying a setup

In **Setup**, choose any other maneuver in this browser, and confirm, to copy its setup into the open
one. The other maneuver isn't changed, and later changes to either don't reach the other.

- Each flight channel takes the role, the tolerance and the offset limit of the other's channel with the
  same name and unit. Case is ignored in both, and `_` within a name is a space. A channel with no unit
  matches only one with none. One with no match keeps what it has, and each keeps its simulator column.
- The limit on the time shift and the four tolerances for dynamics are copied, even if no channel matches.
- The open maneuver keeps its own allowances, faults, zero and window, and gets none of the other's.
- **A limit isn't copied if an allowance that's been accepted here would be beyond it,** just as it
  couldn't be typed. That limit and its allowance stay as they are, and all the rest is copied. To hold
  the maneuver to that limit too, change or withdraw the allowance, and copy again.
- The page says what's copied, and names each channel with no match and each limit that stays, both
  before you confirm and afterwards. That note lasts until you leave Setup, and isn't in the report.
- Maneuvers that share a name are offered with their places in the list, as in "climb (no. 6)".

## Part of a longer flight

A maneuver has two more settings, in **Compare**. Each is previewed, takes a reason, and can be changed
or removed. A pass with either is one "with allowances", and the report gives both, with their reasons,
in a table that follows the allowances.

**The run's zero** is the flight's time at which the simulator's clock reads 0. It moves all channels
alike. The time shift is added to it, and only the shift counts against its limit.

- **The page can't check the zero.** You type it, and a wrong one can hide a delay of any length.
- One of under 2 s, either way, is refused. That's a delay, and takes a time shift.
- Setting, changing or removing it withdraws the time shift, and keeps the offsets. Rewording its
  reason withdraws nothing.
- If the files share no time, with any zero and shift applied, the finding is that their clocks
  differ. It suggests no zero and no shift.
- A delay of 2 s or more that's beyond its limit adds that, if the clocks differ, the zero is what to
  set. It fills in no zero.

**The window** is the part of the flight that's judged, on the flight's clock, ends included. Type it,
or take it from the zoomed charts. One that's under 2 s long, or reaches beyond the flight, is refused.

- Departures, gaps, worst errors, dynamics, findings, suggestions and the rule for a still channel go
  by the window. So where this file speaks of the flight, it means the window if there is one. A file's
  rate is still that of the whole file, no tolerance changes, and a marked fault counts wherever it is.
- An end that falls between rows is read on the line that joins them. Noise and rounding are still
  taken from the rows themselves. A gap that reaches into the window counts, and one that only touches
  an end doesn't.
- Each departure and gap outside the window, in the time that both files span, is listed under
  "Outside the window", on the page and in the report, however many there are. One that crosses an end
  is split there. They don't stop a pass.
- If the run covers at least 2 s of the flight, but misses an end of what's judged, the finding offers
  a window. That's all of the flight that the run covers, even where it's outside the present window.
- The charts open on the window, and "Show all" shows the rest, dimmed. The report's charts show the
  window, and its conclusion says how many of the flight's seconds were judged.

## Angles that wrap

**A channel whose unit is deg, degs, degree, degrees or ° is taken for an angle,** whatever its name. In
each file, it's taken to go the short way round from one reading to the next. So a turn from 350 to 10
is compared, measured and drawn as one from 350 to 370. The run is put on the turn that's nearest the
flight's at the start of what's judged, and again after a gap in either. One file may read 0 to 360, and
the other −180 to 180.

Wherever that changes a reading, the channel's result says "Wraps at a full turn", and the report names
the channel and the first such time, under its table of channels.

- An error of a whole number of turns isn't seen in such a channel, if it's there from the start or comes
  in one row or one gap. That's so even if it's no angle, as with a temperature in "deg".
- A real change of over 180 deg in one row is read as a smaller one the other way.
- An angle in radians, or with no unit in the flight's file, doesn't wrap. It departs where it jumps.

## The rules that it keeps

The proofs start from the recordings as they've been read, and end at the verdict and the report's
tables of allowances and settings. They say nothing of a call that panics. For every rule below, these
jobs are only tested:

- **Reading the files,** with each number to the nearest millionth, and guessing which columns to pair.
- **Measuring the figures,** which are a channel's lag, overshoot, period and damping. That includes
  whether a recording has a figure, how far noise could have moved it, and which control it's timed by.
  The proofs take all that as given, so a wrong measurement can pass a wrong model or fail a right one.
- **The findings,** and the shift and offsets that they suggest. No proof says that a delay or a starting
  condition is told from a wrong model.
- **The page:** that its controls make the changes that they name, that what it accepts is saved and can be
  opened again, that no verdict is out of date, and all that it draws, prints or downloads, including
  the words of the verdict and the conclusion.

Limits, below, has the cases in which the figures and the findings are known to mislead.

In this table, "the judged time" is the window, ends included, or the whole flight if there's none.

| Rule | Proved | Not covered |
|-|-|-|
| One time shift applies to all channels, and time is never stretched | Each channel that isn't left out is compared with the simulator column that it's paired with. Every simulator sample is moved by the maneuver's zero, its one shift and its channel's offset, and by nothing else. The flight isn't moved. The one exception is that readings in degrees may have whole turns added, and the channel is then marked as one that wraps. A new maneuver has every channel of the flight, with none left out. | How many turns are added, and the report's words about it, are only tested. The rows below speak of the readings with those turns. |
| A gap never counts as agreement | A maneuver passes only if both recordings cover all of the judged time, in each compared channel. A gap is exactly the time beside a blank, beyond a file's ends, or in a step of over 1.5 s or over 1.5 times the file's median step. So one missing row is a gap, if at least half of the steps keep to the file's rate. | The gaps' total length is only tested. |
| A pass means that the traces agree | The traces are within tolerance at each end of the judged time, and at every sample of either in it. Between samples, each is read on a straight line, and they're within tolerance there too, give or take a millionth. | |
| A pass means that the dynamics agree, where they're judged | In a channel whose role asks for dynamics, a figure that departs or is "Not measured" stops a pass. No figure is measured across a gap in the channel or its control. Each figure is held to its own tolerance, and one that only one recording has departs, unless the sensor was still, as below. | A figure that's "Not judged" doesn't stop a pass, even if it's outside its tolerance. |
| Noise doesn't make a figure depart | Each figure comes with a range for its noise. The flight's and the simulator's depart exactly when no values in those ranges are within tolerance. They agree exactly when they're within tolerance, and noise couldn't move either by more than the tolerance. Otherwise they're "Not judged". | A range that's too wide would excuse a wrong model, and one that's too narrow would blame a right one. Tests hold the ranges to the numbers that are given further down. |
| A still sensor doesn't blame the model, and excuses nothing else | A sensor is still if the flight's reading never changes in the judged time, and the simulator's readings differ by no more than the tolerance. That channel's figures are then "Not judged", and no other channel gets that excuse. A gap or a reading that's out of tolerance still stops a pass. | |
| A good maneuver passes, and no other | A maneuver passes exactly when it has a control and a response, no fault is marked, each compared channel has no gap and is within tolerance, and no figure departs. A pass is "with allowances" exactly when it has an allowance, a zero or a window, or leaves a channel out. | |
| A pass doesn't overstate what was judged | Its verdict says "on traces only" exactly when no figure was judged in any channel. It's said to be within "every tolerance", with no reservation, exactly when some channel has dynamics and all four figures were judged in each that does. | The reason that's given for a figure's being "Not judged" is only tested. |
| A departure is shown, and a gap isn't blamed | The verdict is "Departs" only if a figure departs, or the traces are out of tolerance. Unless a fault is marked, it's always "Departs" if a figure departs, or if the traces are out by over a millionth more than the tolerance, outside any gap and before the judged time's last instant. A channel's list of departures and gaps leaves none out, and the channel's worst error is the largest of those compared. | A reading with a gap on each side isn't compared, however far out it is. Each departure's own worst error is only tested. The report prints the first 100 departures and gaps of the judged time. |
| Every allowance stays within its limit | No code can make an allowance that's beyond its limit. One is accepted exactly when it's within the limit and has a reason, and a limit can't be lowered under it. A new run clears the allowances and the faults, and keeps the tolerances, the limits, the zero and the window. Pairing a channel with another column clears its offset. | The engineer can raise a limit at any time. |
| Every allowance appears in the report | The report's first table has one row for each accepted allowance, and no others. The row gives its name and reason, and its amount and limit to the last digit, with their signs and unit. | |
| A window hides no departure or gap in the time that both files span | In each compared channel, every gap outside the window is listed, as is every moment there that's out by over a millionth more than the tolerance. Nothing in that list is inside the window. The report's table has as many rows as the list, however long it is. | Flight that the run doesn't reach isn't listed, and no figures are measured outside the window. What each row says is only tested. |
| A zero or a window is in force only with its reason | No code can make either without a reason, or a zero of under 2 s, or a window that's under 2 s long. Each is accepted exactly when it meets those rules and, for a window, is within the flight. A refusal changes nothing. Setting, changing or removing the zero withdraws the shift and nothing else. The report's second table has just the zero and the window that are in force, to the last digit and with their reasons. | Nothing checks that the zero is right. The conclusion's count of seconds is only tested. |
| A copied setup goes only to channels of the same name and unit | Each channel takes its role, tolerance and offset limit from a channel of the same name and unit, and is unchanged if there's none. It keeps its simulator column. The limit on the shift and the tolerances for dynamics are copied too. A limit isn't copied if an accepted allowance would be beyond it, and otherwise is. No allowance, fault, zero or window is gained, lost or changed. The copy reports just which channels had no match, and every limit that it couldn't copy. | It's only tested that nothing changes until you confirm, and that the two maneuvers stay independent. |

Tests use generated files to check that every reading is kept, that a delayed copy of a flight passes
once that's allowed for, and that any two files get a report. The figures are tested against the
textbook's formulas for a damped spring, and on generated flights with delays, noise, coarse sensors
and stray moves of the controls. Generated flights also check that more steady flight changes no lag,
that a suggested offset is only what differs before a control moves, that a steady drift changes neither
period nor damping, and that a turn is judged alike on any bearing. test/printing.py checks both reports
at the width of A4, and slow/many_maneuvers.py loads a hundred large maneuvers.

Two things are checked as the page runs. A saved maneuver that breaks a limit, or lacks a reason, isn't
loaded, and each measured figure has to lie within its own range for noise.

## Limits

- **A flight channel that never changes** has its lag, overshoot, period and damping "Not judged", if
  the simulator's highest and lowest readings during the flight differ by no more than the channel's
  tolerance. The page and the report say why. So a wrong motion that small isn't caught there. A gap
  or a reading that's out of tolerance still counts, as does a still simulator where the flight moves.
- **Lag and overshoot are "Not judged" where noise could explain the difference,** even if the figures
  are outside their tolerance.
- **A drift is taken to be straight.** Period and damping are measured once the straight line that best
  fits under each recording's swings is taken out, so one at a steady rate changes neither. Whatever
  curves is left in, and can pass a wrong model or blame a good one. Under swings of 3 deg, a drift
  whose rate grows by 0.1 deg/s each second turned a damping of 0.10 into 0.09, or 0.14 the other way.
  Lag, overshoot and the traces keep their drift.
- **Slow noise may be taken for the airplane's motion,** since swings within the trace's tolerance are
  still judged. A wander of 0.15 deg on a well-damped step of 10 deg can make an exact model depart.
- **A window should open while the airplane is steady,** as a whole flight should. Lag and overshoot are
  measured from the readings at its start, so if it opens in mid-maneuver they can make an exact model
  depart. The suggested shift may then be wrong too, and a finding may say that part of a control's
  record is missing when none is.
- **With two moves, a lag may run from one to the other,** if the first is over a quarter of the control's
  travel and not of the response's, or the other way round. It can then be many seconds, or negative. A
  window around one move gives that move's lag.
- **Rows that are too far apart for a quick move make an exact run depart,** since a file is read on
  straight lines between its rows. A control that moves in 0.2 s, recorded eight times a second, is out
  by 15% of its travel. The files can't tell that from other inputs, or from a wrong or missing zero, so
  the finding says only that no shift was found that matches the controls, and names all three.
- **A file's rate is taken from its median step.** So a recorder that stutters through most of its
  steps passes for a slower one, and up to 1.5 s is bridged.
- **There's no undo.** Removing a fault, a zero or a window, withdrawing an allowance, pairing a
  channel with another column and leaving a reason half written each discard its words at once. A
  copied setup replaces the values that were there.

A pass can miss these:

- **A response in the wrong direction,** if it's within the trace's tolerance. Lag and overshoot don't
  go by direction.
- **A second oscillation in a channel.** Only one is judged, even in a pass that's "within every
  tolerance". So a short period under a phugoid, or a wobble after the swings have died, may be wrong.
- **A control that only the run has,** which is ignored. Whatever it does is put down to the model.

The findings can mislead in these cases, which REVIEWS.md has in full:

- **A control that's set differently throughout** is called a starting condition, and the model may be
  blamed for what follows from it, even if the difference is far beyond its limit.
- **A starting condition is recognized only as a constant offset.** One that settles, or that builds up
  in another channel, is put down to the model.
- **One stray reading can make an exact model depart,** by its lag, though it's within tolerance. So can a
  file that's cut off inside its last number, which is read without warning.
- **A slow sensor whose readings are repeated in each row** can too, since its noise passes for swings.
  Record it at its own rate.
- **A dropout while the control moves** can invent a delay, and offer it as the excuse for a slow model.
- **A shift that would match the controls may not be found,** if the run's control moves before the
  flight begins, or a slow control moves first. Typing the shift still works.

Headings and pairing have these:

- **A unit with parentheses of its own is misread,** as in `Accel (m/(s^2))`.
- **An underscore before the unit stays in the name.** So `Roll_rate_(deg/s)` isn't paired with
  `Roll rate (deg/s)`, and doesn't take its setup.
- **A pairing that was made by hand is forgotten** if a new run lacks that column, even once the right
  run is loaded again.

## What the brief left open

- **The whole flight recording is judged, unless there's a window.** If the simulator's run doesn't
  reach one end of it, even because of the shift, that's a gap and the verdict is "Incomplete". So record
  the simulator for a little longer at each end. Each file keeps its own clock until you set the run's
  zero, since zeroing them would be a hidden shift.
- **A gap** is a blank cell, a NaN, or a step over 1.5 times the file's median. It runs from the last
  reading before it to the first after. So a file needs a steady rate, of at least one row a second,
  though the two files' rates may differ. Numbers are read to the nearest millionth.
- **A departure** runs from the last sample that's in tolerance to the next one that is.
- **The maneuver is timed by** the first control to go a quarter of its travel, of those that move by more
  than their tolerance.
- **Steady flight** lasts until two readings in a row are over three times the noise from the first few,
  and ends at the last one before that which is still at their level. A channel's travel and lag are
  measured from its own steady flight, however slowly it then moves.
- **The suggested shift** comes from that control alone, and **a suggested offset** from the time in
  which that control, and each that moves by more than its tolerance, is still steady. A control may
  wander by 1% of its travel in that time, and a difference that noise could explain counts as none. The
  model is blamed only if each of the flight's controls is paired, has no dropout and matches with that
  one shift, give or take a constant difference, and the response still departs with both applied, or
  its dynamics then differ. The engineer may accept any other amount that's within its limit. With a
  window, the run's move is looked for in it, then within 2 s of it, and then anywhere.
- **Lag** is from the control to the response, each at a quarter of its travel, and an earlier blip of
  under 7.5 times the noise is passed over. **Overshoot** is a share of the step, or if the response
  returns to trim, its swing to one side as a share of its swing to the other. **Period and damping**
  take three turning points while the control is still, over the same part of the maneuver in both
  recordings. That's after it has come to rest, or in its longest hold before that, and the longer is
  tried first. They're read from a curve that's smoothed over a fifth of a period, and the swings end
  at the first that's too faint or takes twice as long as the one before. No figure is measured across
  a gap.
- **Lag and overshoot are "Not judged"** unless the control moves in both recordings, by over ten times
  its noise, and one response moves by over 15 times the noise and three times the rounding of the
  worse recording. If only one has them then, that's a departure. Noise is taken to move a crossing by
  up to three times itself, and a peak by five. Rounding moves a crossing, a peak and the level that a
  response settles at by one step, which is never more than the channel's tolerance. Unless it
  oscillates, that level may also be out by its last row's change. A figure that's left in doubt isn't
  judged, as below.
- **A swing is too faint** unless it's over 1% of the response's travel, and ten times the noise that's
  left after smoothing, and twice the readings' rounding. That travel leaves out the drift, unless only
  one recording has swings. The noisier recording sets the limit for both. In one of them, the largest
  swing also has to be over seven times the noise before smoothing. Without two such swings in a row,
  period and damping are "Not judged", which neither departs nor stops a pass. The page and the report
  say why. Near the limit:
  - Noise is taken to change a swing by up to five times itself, or rounding by one step, and a peak
    may fall half a row from a reading. If that could move a figure by more than its tolerance, or is
    all that puts it outside, the figure is "Not judged" too. One that's further out than noise could
    put it departs.
  - One recording plainly oscillates and the other plainly doesn't, which departs, if it alone has two
    swings of 1.5 times the limit, and the other follows them by less than a third.
  - Noise is what changes faster than the swings. A disturbance as slow as they are, such as
    turbulence or a heavily filtered sensor's wander, can be taken for the airplane's own motion.
- **A pass needs a control and a response.** A flight channel that has no partner is a gap until it's
  left out, which the report says. Units are never converted.
- **A pass doesn't need dynamics.** If no lag, overshoot, period or damping was judged in any channel,
  it's "Agrees on traces only", or "Agrees on traces only, with allowances". Noise, a still control, a
  still flight channel or a change of role can each lead to that.
- **Tolerances and limits can be changed at any time.** The report gives those in force, and not their
  history. If two tabs change one maneuver at the same instant, the later save wins.

## The code

site/src/rules has the rules and their claims, with no page in them. Start with trace.stet,
comparison.stet and assessment.stet. Its proofs/ has the lemmas about straight lines. Beside it,
drawing/ works out the charts, report/ the report and examples/ the examples. library.stet has what's
saved, verdicts.stet the list's verdicts, and views/ the page. The scripts in test/ and slow/ drive
Chromium from Python.

It uses Stet's look, data tables, dialogs, menus, tabs, toasts, tooltips, uploads and icons. These
parts were left:

- extra/data_table, in the report alone, whose tables have to print whole and match the downloaded file.
- extra/zoomable, which magnifies a picture. A chart zooms only in time, and redraws its axes.
- extra/panes, since the page scrolls as one and its columns stack on a phone.
- widgets/combobox, since the maneuver to copy from is one of those in the sidebar. A plain select
  offers them with no typing, and opens a phone's own picker.
- widgets/shortcuts, since the only keys belong to the chart that has the focus.
