# Reviews

## 2027-01-09, at b2d5652

I tried the built page in Chromium, and found five bugs.

These held up:
- 150 random pairs of files, with gaps, unlike rates, shifts, offsets and windows. Each verdict matched
  that of a separate model of the rules for traces.
- 63 exact models, under seven kinds of control input, with noise, rounding and unlike rates. All passed.
- Copying a setup twice, over allowances that are beyond its limits, and again after withdrawing one.
- Reloads, a second tab that replaces the run or deletes the maneuver, and a save that fails.
- Clocks since 1970, readings of ±4 billion, markup in a reason, a file pasted twice, and other
  separators and line ends.
- 500 channels, which loaded in 3 s. An hour of eight channels at 50 rows a second, in both files, took
  17 s to load and 9 s to take a window.

### Bugs, worst first

Files have 20 rows a second and no noise, each change is steady, and the setup is the first guesses,
unless a case says otherwise. Two flights are used:

- **The slow pull** is from 0 to 50 s. From 2 to 42 s, Elevator (deg) rises from −1 to 7, and Speed (kt)
  falls from 150 to 110. Its runs are from −1 to 51 s.
- **The step** is from 0 to 10 s. Elevator (deg) rises from −1 to 2 between 2 and 2.2 s, and Speed (kt)
  falls from 150 to 140 between 2 and 6 s.

**1. In a slow pull, the lag is wrong, so a slow model passes and an exact one is blamed.**

- Input: the slow pull, and a run that's the same but for a Speed that's 0.5 s late.
- Right: lags of 0 and 0.5 s, and "Departs", since the tolerance is 0.15 s. README.md takes lag from the
  control to the response, "each at a quarter of its travel", and the flight's both get there at 12 s.
- Seen: "Lag 2.96 s, 3.09 s, +0.13 s, Agrees", and the verdict **"Agrees"**. With 15 s more of steady
  flight at the start of both files, it gives the right lags and "Departs".
- The slow pull at one row a second, against an exact run at 20, should agree. It "Departs", under
  "Aircraft model": "Lag is 2.96 s, against 2.25 s in flight".
- A small move before a large one does it too. In a flight of 20 s, Elevator rises by 1 from 2 to 2.2 s
  and by 4 from 12 to 12.2 s, and Speed falls by 6 from 2 to 4 s and by 20 from 12 to 16 s. In the run,
  from −1 to 21 s, Speed is 0.5 s late. Both lags are given as **−12.01 s**, and it "Agrees".

**2. A wrong model is called a starting condition, and the offset that's offered passes it.**

- Input: the slow pull, and a run that's the same, but whose Speed falls to 106.8.
- Right: "Aircraft model", with no offset. Both read exactly 150 kt until the control moves, and
  README.md takes a suggested offset "from the time before it moves". Telling these apart is what
  SPEC.md asks for first.
- Seen: "Starting condition. Speed starts 0.3 kt low. It's already off before the control moves. An
  offset of +0.3 kt brings it into tolerance". Accepting that gives **"Agrees, with allowances"**. With
  15 s more of steady flight at the start of both files, the finding is "Aircraft model".

**3. The model is blamed though a control was set differently, by far more than can be allowed.**

- Input: the step, with a Throttle (%) of 60 throughout. The run, from −1 to 11 s, has a Throttle of 90
  throughout, and so from 0 s its Speed gains 1 kt a second on the flight's. Throttle's tolerance is 2,
  and its offset limit is 4.
- Right: no blame on the model. README.md blames it "only if every control is paired, has no dropout
  and matches with that one shift". Throttle matches with no shift, nor with any offset in its limit.
- Seen: "Throttle starts 30 % high … it can't be accepted", and then **"Aircraft model. Speed responds
  differently"**, with a button to mark a fault.

**4. With no window, a control's move before the flight begins spoils the shift and the findings.**

- Input: the step, and a run from −3 to 13 s that's the same but 0.2 s late. The run's Elevator also
  reads 0 from −2 to −1.5 s, as in a check of the controls.
- Right: "The simulator is 0.2 s late", as the page says without that early move. Typing a shift of
  −0.2 s passes such a run. README.md asks for runs that are longer at each end.
- Seen: **"The simulator wasn't flown the same way. No shift makes the controls match"**. The editor
  offers "Line up the controls, at +4.325 s".
- If that run isn't late, and its Speed falls to 130, the finding should be "Aircraft model". It's "No
  shift makes the controls match, so the model can't be blamed for Speed", beside an Elevator that's
  "Within ±0.3 deg" with no shift at all.

**5. A unit that has parentheses of its own is misread.**

- Input: a column headed `Accel (m/(s^2))` in both files.
- Right: the channel Accel, in m/(s^2).
- Seen: a channel called `Accel (m/`, which is "Within ±1 s^2)".

### For the owner to decide

These look deliberate, or SPEC.md leaves them open, but each could mislead a user.

- **A heading that crosses north blames the model.** In a turn from 350 to 10 deg, a run that's 0.3 deg
  ahead "Departs", under "Aircraft model". README.md doesn't mention angles that wrap.
- **A response in the wrong direction can pass.** Pitch rises by 0.7 deg in flight, and falls by 0.7 in
  the run. That's within ±1.5 deg, lag and overshoot both agree, and the verdict is "Agrees".
- **A reading with a gap on each side is never compared.** With one that's 50 kt out, the report says
  "Nothing departs" and gives a worst error of 0 kt. A channel that's recorded on every second row
  isn't compared at all. The verdict is "Incomplete" in both cases.
- **One stray reading can blame an exact model.** In the step, a reading that's 2.8 kt high at 1 s is
  within tolerance, but gives a lag of −1.06 s and "Aircraft model". A file that's cut off inside its
  last number, 14 for 140, is read without warning and blames the model too.
- **Slow noise can too,** as README.md says. A wander of 0.15 deg on a step of 10 gave "Aircraft model".
- **A limit that wasn't copied isn't in the report as such.** After copying a limit of ±1.5 kt over an
  offset of −2 kt, the maneuver still "Agrees, with allowances" under its own ±6 kt. Only Setup warns,
  until it's left.
- **A zero can excuse a delay.** A run that's 2.5 s late passes "with allowances" once that's its zero.
- **A still sensor excuses an oscillation** of ±1.4 kt in the run, which "Agrees on traces only".

## 2027-01-09, second review, at 3d46653

I tried the built page in Chromium where the first review didn't, and found seven more bugs. The code
hasn't changed since that review, so its five are still open.

These held up:
- Growing and undamped oscillations, a noisy frequency sweep that's late, and runs that begin or end in
  the middle of a doublet.
- Changing a zero under accepted allowances, and opening the report while an offset is only previewed.
- Entries in Setup that are refused, or left by a click elsewhere. Going Back to the page after another
  tab has changed it.
- Sorting and paging the departures, the second page of 60 channels, and zooming from the keyboard.
- Decimal commas, a byte order mark, and rows with too few or too many cells.

### Bugs, worst first

The files, the setup and **the step** are as in the first review, and a run is 1 s longer at each end
than its flight, unless a case says otherwise.

**1. With enough maneuvers the page crashes as it opens, and none of the saved work can be reached.**

- Input: load one maneuver after another in one tab. Each is five minutes of eight channels at 100 rows
  a second, the size that README.md times, which is 1.8 MB a file.
- Right: the page opens in a few seconds, or refuses a maneuver that it couldn't open again. The ticket
  says "We hold many maneuvers", and README.md gives no limit.
- Seen: 81 were accepted with no warning, and the tab crashed on the 82nd. After that **each new tab
  crashed as it opened,** three times out of three, after about 70 s. So no maneuver could be read,
  downloaded or deleted. The machine had 24 GB, and Chromium allowed the page's heap 4.4 GB.
- It's slow long before that. Opening took 9 s with 10 of them, 27 s with 30 and 59 s with 60, when the
  heap was 3.5 GB. With 100 maneuvers of two minutes at 60 rows a second, it took 41 s.

**2. A steady drift makes the damping wrong, so a wrong model passes and a good one is blamed.**

- Input: a flight of 20 s, like a Dutch roll with a wing slowly dropping. Rudder (deg) rises from 0 to 5
  between 2 and 2.1 s, and returns between 2.5 and 2.6 s. Bank (deg) is 0 until 2 s, and u seconds later
  is `3·exp(−z·w·u/√(1−z²))·sin(w·u) + d·u`, with w = 2π/3. The drift d is −1 in both files. The damping
  ratio z is 0.10 in flight, and 0.07 in the run.
- Right: 0.100 against 0.070, and "Departs", since the tolerance is 0.02. That's what the page gives with
  d = 0, and a drift doesn't change how quickly the swings fade.
- Seen: 0.081 against 0.062, and **"Agrees"**.
- With d = +1 and a run whose z is 0.11, it should agree. It "Departs", under "Aircraft model": "Damping
  ratio is 0.511, against **0.473** in flight".
- Swings that grow are reported as fading. With z = −0.02, a size of 2 in place of 3, d = +1 and a flight
  of 11 s, it gives a damping ratio of +0.048 and a time to half of 6.8 s.

**3. A dropout in the control invents a delay, which is offered as the excuse for a slow model.**

- Input: the step, but with Speed falling to 110. In the run, Speed is 0.4 s late, and Elevator is on time
  but blank after 1.9 s and before 4 s.
- Right: "Cause unknown", and no shift. Nothing shows when the run's control moved, and every reading that
  it has matches with no shift. README.md says "Nothing is measured across a gap". Without the blanks, the
  finding is "Aircraft model".
- Seen, beside the finding of a gap: **"Delay. The simulator is 0.375 s late.** A shift of −0.375 s lines
  the controls up, and is needed for Speed". Accepting it clears Speed's departure, and "Departs" becomes
  "Incomplete". The same blanks in the flight make a model that's 0.4 s quick "0.375 s early".

**4. If a slow control moves first, a plain delay is called a run that was flown differently.**

- Input: a flight of 20 s, in which Throttle (%) rises from 60 to 65 between 2 and 7 s, and is recorded
  rounded down to 0.1. Elevator and Speed are the step's, 6 s later. The run is exact and unrounded, and
  all of it is 0.2 s late.
- Right: "Delay". Typing a shift of −0.2 s gives "Agrees, with allowances". README.md takes the suggestion
  from the first control alone, but the page goes on to say that no shift would do.
- Seen: **"The simulator wasn't flown the same way. No shift makes the controls match** … Run it again
  with the flight's inputs". The editor offers −0.175 s. Noise of 0.1 on Throttle, in place of the
  rounding, did the same in two tries of four.

**5. A slower sensor whose readings are repeated in each row can blame an exact model.**

- Input: a flight of 20 s at 50 rows a second, with the step's Elevator. Pitch (deg) rises from 2 to 12
  between 2 and 6 s. It's read ten times a second, and each reading fills five rows. Each reading has its
  own noise, from Python's `random.gauss(0, 0.05)` after `random.seed(2)`. The run is exact, at 50 rows.
- Right: "Agrees", as the same readings get in a file of ten rows a second. This isn't the slow noise that
  README.md warns of, since it changes at every reading.
- Seen: **"Aircraft model.** Period is none, against 1.78 s in flight". Two of the seeds 0 to 19 did that,
  and none did at ten rows a second.

**6. A long link in one reason cuts the other reasons off the printed report.**

- Input: the step, with a run that's 0.2 s late and 4 kt high. Accept the shift, with a link as its reason,
  whose query is 173 characters with no space or hyphen. Accept the offset, with a sentence of 211
  characters. Print the report, or the downloaded file, to an A4 PDF.
- Right: both reasons in full. README.md says that the report's tables "have to print whole".
- Seen: both run off the paper. The sentence stops at "has agreed to this offset for the f", and loses
  the rest of "first evaluation only, and NOT for the final qualification".

**7. Minor: an underscore before the unit stops a match.**

- Input: copy the setup from a maneuver with `Roll rate (deg/s)` to one with `Roll_rate_(deg/s)`.
- Right: they match, since the ticket takes `_` for a space.
- Seen: "No match, so unchanged: Roll_rate_ (deg/s)". A flight and a run so headed aren't paired either.

### For the owner to decide

- **Only one oscillation in a channel is judged, yet the pass says "within every tolerance".** With a
  phugoid of 4 deg and a short period of 2 deg in Pitch, a run with half the short period's damping
  "Agrees". So does a run that begins a lasting wobble of ±1.2 deg after the flight's swings have died.
- **A starting condition is recognized only as a constant offset.** A run that starts 5 kt fast and settles
  onto the flight's trace is put down to "Aircraft model". If it starts climbing 3 ft/s too fast, that
  channel is a "Starting condition", but the altitude that it gains is "Aircraft model".
- **A control that only the run has is ignored.** If the run's Throttle falls from 60 to 20, and the flight
  has no such column, the speed that's lost is "Aircraft model". No finding mentions the throttle.
- **A flight that opens in mid-motion is said to have data missing.** With a sine on the control from the
  first row, and a run that's 0.2 s late, a finding reads "Part of a control's record is missing". None is.
- **Loading the wrong run forgets a pairing that was made by hand,** if it lacks that column. Loading the
  right run again leaves the channel with "nothing to compare with".
