# Reviews

## 2027-01-09, at b2d5652

I tried the built page in Chromium, and found five bugs.

These held up:
- 150 random pairs of files, with gaps, unlike rates, shifts, offsets and windows. Each verdict matched
  that of a separate model of the rules for traces.
- 63 exact models, under seven kinds of control input, with noise, rounding and unlike rates. All passed.
- Copying a setup twice, over allowances that are beyond its limits, and again after withdrawing one.
- Reloads, a second tab that replaces the run or deletes the maneuver, and a save that fails.
- Clocks since 1970, readings of ±4 billion, markup in a reason, a file pasted twice, and other
  separators and line ends.
- 500 channels, which loaded in 3 s. An hour of eight channels at 50 rows a second, in both files, took
  17 s to load and 9 s to take a window.

### Bugs, worst first

Files have 20 rows a second and no noise, each change is steady, and the setup is the first guesses,
unless a case says otherwise. Two flights are used:

- **The slow pull** is from 0 to 50 s. From 2 to 42 s, Elevator (deg) rises from −1 to 7, and Speed (kt)
  falls from 150 to 110. Its runs are from −1 to 51 s.
- **The step** is from 0 to 10 s. Elevator (deg) rises from −1 to 2 between 2 and 2.2 s, and Speed (kt)
  falls from 150 to 140 between 2 and 6 s.

**1. In a slow pull, the lag is wrong, so a slow model passes and an exact one is blamed.**

- Input: the slow pull, and a run that's the same but for a Speed that's 0.5 s late.
- Right: lags of 0 and 0.5 s, and "Departs", since the tolerance is 0.15 s. README.md takes lag from the
  control to the response, "each at a quarter of its travel", and the flight's both get there at 12 s.
- Seen: "Lag 2.96 s, 3.09 s, +0.13 s, Agrees", and the verdict **"Agrees"**. With 15 s more of steady
  flight at the start of both files, it gives the right lags and "Departs".
- The slow pull at one row a second, against an exact run at 20, should agree. It "Departs", under
  "Aircraft model": "Lag is 2.96 s, against 2.25 s in flight".
- A small move before a large one does it too. In a flight of 20 s, Elevator rises by 1 from 2 to 2.2 s
  and by 4 from 12 to 12.2 s, and Speed falls by 6 from 2 to 4 s and by 20 from 12 to 16 s. In the run,
  from −1 to 21 s, Speed is 0.5 s late. Both lags are given as **−12.01 s**, and it "Agrees".

**2. A wrong model is called a starting condition, and the offset that's offered passes it.**

- Input: the slow pull, and a run that's the same, but whose Speed falls to 106.8.
- Right: "Aircraft model", with no offset. Both read exactly 150 kt until the control moves, and
  README.md takes a suggested offset "from the time before it moves". Telling these apart is what
  SPEC.md asks for first.
- Seen: "Starting condition. Speed starts 0.3 kt low. It's already off before the control moves. An
  offset of +0.3 kt brings it into tolerance". Accepting that gives **"Agrees, with allowances"**. With
  15 s more of steady flight at the start of both files, the finding is "Aircraft model".

**3. The model is blamed though a control was set differently, by far more than can be allowed.**

- Input: the step, with a Throttle (%) of 60 throughout. The run, from −1 to 11 s, has a Throttle of 90
  throughout, and so from 0 s its Speed gains 1 kt a second on the flight's. Throttle's tolerance is 2,
  and its offset limit is 4.
- Right: no blame on the model. README.md blames it "only if every control is paired, has no dropout
  and matches with that one shift". Throttle matches with no shift, nor with any offset in its limit.
- Seen: "Throttle starts 30 % high … it can't be accepted", and then **"Aircraft model. Speed responds
  differently"**, with a button to mark a fault.

**4. With no window, a control's move before the flight begins spoils the shift and the findings.**

- Input: the step, and a run from −3 to 13 s that's the same but 0.2 s late. The run's Elevator also
  reads 0 from −2 to −1.5 s, as in a check of the controls.
- Right: "The simulator is 0.2 s late", as the page says without that early move. Typing a shift of
  −0.2 s passes such a run. README.md asks for runs that are longer at each end.
- Seen: **"The simulator wasn't flown the same way. No shift makes the controls match"**. The editor
  offers "Line up the controls, at +4.325 s".
- If that run isn't late, and its Speed falls to 130, the finding should be "Aircraft model". It's "No
  shift makes the controls match, so the model can't be blamed for Speed", beside an Elevator that's
  "Within ±0.3 deg" with no shift at all.

**5. A unit that has parentheses of its own is misread.**

- Input: a column headed `Accel (m/(s^2))` in both files.
- Right: the channel Accel, in m/(s^2).
- Seen: a channel called `Accel (m/`, which is "Within ±1 s^2)".

### For the owner to decide

These look deliberate, or SPEC.md leaves them open, but each could mislead a user.

- **A heading that crosses north blames the model.** In a turn from 350 to 10 deg, a run that's 0.3 deg
  ahead "Departs", under "Aircraft model". README.md doesn't mention angles that wrap.
- **A response in the wrong direction can pass.** Pitch rises by 0.7 deg in flight, and falls by 0.7 in
  the run. That's within ±1.5 deg, lag and overshoot both agree, and the verdict is "Agrees".
- **A reading with a gap on each side is never compared.** With one that's 50 kt out, the report says
  "Nothing departs" and gives a worst error of 0 kt. A channel that's recorded on every second row
  isn't compared at all. The verdict is "Incomplete" in both cases.
- **One stray reading can blame an exact model.** In the step, a reading that's 2.8 kt high at 1 s is
  within tolerance, but gives a lag of −1.06 s and "Aircraft model". A file that's cut off inside its
  last number, 14 for 140, is read without warning and blames the model too.
- **Slow noise can too,** as README.md says. A wander of 0.15 deg on a step of 10 gave "Aircraft model".
- **A limit that wasn't copied isn't in the report as such.** After copying a limit of ±1.5 kt over an
  offset of −2 kt, the maneuver still "Agrees, with allowances" under its own ±6 kt. Only Setup warns,
  until it's left.
- **A zero can excuse a delay.** A run that's 2.5 s late passes "with allowances" once that's its zero.
- **A still sensor excuses an oscillation** of ±1.4 kt in the run, which "Agrees on traces only".
