# Reviews

## 2027-01-07, of 0c5df8e

Everything here was seen through the built server. Uploads have `concentration=0.1` and
`spacing=0.5`. The curves are worked out from charge balance, for 0.1 M titrant and 50 mL of sample.

### What was tried
- About 19,000 curves: ten analytes, rising and falling, with even, dynamic, manual and very fine
  dosing, few readings, gaps, coarse meters, close endpoints and endpoints near either end. With a
  quiet electrode that keeps up, and a titrant that flows, one weak endpoint was missed and none added.
- Odd headings, units, encodings, separators, field values, sample names and file names, a file that's
  cut short or holds its table twice, and each value of `decimals`.
- Eight awkward uploads of 4 MiB, which took 1.2 s at most, and the limit of 1 GiB.
- A stranger on each route for runs, 300 callers that hang up, analyzing again during a deletion,
  deleting an account during uploads, five kills while busy, a second server on the same data, a
  damaged, lost or linked copy, and the last release's data. No run was lost, leaked or left behind.

### Bugs, worst first

**1. A weak acid whose pH doesn't move with the first dose gets a false first endpoint, and an amount
that's 10 to 35 times too low.** An air bubble in the burette's tip gives such a curve.

Input: the headings `Volume (mL),pH` and these 28 readings of acetic acid, from 0 to 13.5 mL in steps
of 0.5 mL. They have no noise, and never fall.

    3.23 3.23 3.58 3.83 4.01 4.16 4.28 4.38 4.48 4.57 4.66 4.74 4.83 4.92
    5.01 5.10 5.20 5.32 5.46 5.64 5.89 6.46 10.70 11.12 11.33 11.46 11.57 11.65

The right answer is one endpoint, at about 10.745 mL, and about 1.0745 mmol, which `expected=1` gives.
The curve has one jump, and its early rise only leads into the buffer region, which gets no endpoint
by rule 5 of NOTES.md. "Its limits" in README.md names no such fault.

The program gave 201, with endpoints at 1.003961 and 10.745079 mL, `analyte_mmol` 0.1003961 and no
warning. Without the repeated first pH, it gives one endpoint. These go wrong too:
- The same curve upside down. Its first 20 readings alone, which have no jump, also get 1.003961 mL.
- Steps of 0.05 mL, where the first 0.1 mL delivers nothing: 30 of 30 runs had a false endpoint. Acetic
  acid that needs 20 mL got 0.567190 and 20.099578 mL, and 0.056719 mmol for about 2.01.
- An electrode that lags, so that each reading moves 40% of the way from the last to the true pH.
  Acetic acid that needs 15 mL, in steps of 0.25 mL, got 0.913321 and 15.126099 mL.
- A bubble later on. Acetic acid that needs 20 mL, in steps of 0.1 mL, with nothing delivered from 17
  to 17.5 mL, got 15.988399 and 20.499359 mL. The first is in the smooth buffer region, 1 mL before
  the pause.

**2. A column of increments is taken for the measurement, if its heading says "change" or "slope".**

Input: the readings above, less the first, from 0 to 13 mL, under `Volume (mL),pH change,pH`. The
middle column has each pH less the one before, and 0.00 at first.

The right answer is an endpoint at 10.245079 mL, as with `ΔpH` for that heading. NOTES.md says that
increments and derivatives don't fit.

The program gave 201 and no endpoints. `Change in pH` and `pH slope` do the same. And a sound table
under `Change in volume (mL),Volume (mL),pH`, or `Volume change (mL)`, with 0.5 all down its first
column, gets 422 and `volumes_not_increasing` for every reading but the first.

### Gaps for the owner to decide
These look deliberate, or are named in README.md or NOTES.md. Each can hurt a user, and nothing warns
of the wrong numbers. Curve A is the one in test/run.py, whose endpoint is at 20.237490 mL.
- **The first volume heading wins.** Curve A under `Burette reading (mL),Volume added (mL),pH`, with a
  burette that began at 3.2 mL, gives 23.437490 mL and an amount that's 16% too high.
- **A unit that isn't recognized can be read as mL,** so that results are 1,000 times too high. That
  happened to `Volume NaOH µL` with a no-break space before the unit, to `Volume （µL）` with
  full-width brackets, and to `Volume µL` in code page 850 or under a remark with one Latin-1 byte.
- **Thousands can be read as decimals.** In µL, rows such as `20,000;6,95` give results that are 1,000
  times too low.
- **Two columns with no headings are always volume and then pH,** which README.md doesn't say. Bug 2's
  readings with the pH first give an endpoint at 4.753382 mL.
- **The search's named limits are real.** A wander of 0.02 pH added an endpoint in 16 of 100 runs. A pH
  in whole numbers gave five for acetic acid, and 0.085 mmol for 2. Citric acid in steps of 1 mL lost
  its second. A spike just before a jump moved its endpoint from 10.25 to 9.79 mL.
- **The default method doubles sulfuric acid,** giving 2 mmol for 1.
- **Rounding can be coarse, or finer than asked.** With `decimals=1`, an endpoint at 0.149 mL is shown
  as 0.1 mL, and the amount is a third too low. One at 20.03 mL, with readings from 20.0, keeps two
  places. That's NOTES.md's open question.
- **A start erases any file in data/copies/ that no run has, and doesn't log it.** With that folder
  linked to another disk through `MORE_DATA`, an unrelated notebook.txt there was erased.
- **Without data/copies/, which Stet's backups leave out, a run can't be analyzed again.** It gets 409,
  as does one from the last release, though its original still downloads.
- **Anyone may sign up and store 1 GiB,** which takes 2 GiB of disk. The limit did refuse the 257th
  file of 4 MiB, with 403 and only `over_quota` as its message.

## 2027-01-07, a second review, of 07f79f7

The code is the same, so the findings above still stand. This looked where that review didn't, again
through the built server, and with the same fields and simulated curves.

Curve H is hydrochloric acid, under `Volume (mL),pH`, from 0 to 14 mL in steps of 0.5 mL. It gives
one endpoint, at 10.247626 mL, and 1.0247626 mmol.

    1.69 1.72 1.74 1.77 1.80 1.83 1.87 1.90 1.94 1.98 2.02 2.07 2.12 2.18 2.25
    2.33 2.42 2.54 2.69 2.93 3.48 10.70 11.12 11.33 11.46 11.57 11.65 11.72 11.77

### What was tried
- About 40,000 curves with short glitches, frozen or missing readings, and smaller sets with stairs,
  coarse meters, errors in the volumes, drop counters, a bad start or end, and endpoints 0.3 mL apart.
- About 30,000 random curves with steps from 0.000001 to 4 mL. None panicked or was slow.
- Headings with scale factors, rates and other words, headings on two rows, and quoted cells.
- A member with 10,000 runs: the limit on both forms, every page of the list, deleting the account,
  taking its name again, and a kill while its files were being erased. Also a write that fails, a
  negative pH in the sheet, and other kinds of request body. No bug was found in these.

### Bugs, worst first

**1. A short spike that returns to the curve gives a false endpoint, far from any jump. It nearly
always does on acetic acid if one high reading is followed by one low one.**

Input: curve H, with 2.44 at 4.0 mL and 1.48 at 4.5 mL, which are 0.5 too high and 0.5 too low.

The right answer is curve H's, by rule 9 of NOTES.md, and either bad reading alone gives it.
README.md's limits don't cover this glitch: it's 11 readings from the jump, lasts two, and is far
larger than the 0.12 pH that the curve gains meanwhile.

The program gave 201, with endpoints at 3.733861 and 10.247626 mL, 0.3733861 mmol and no warning.
These go wrong too:
- Acetic acid that needs 20.1 mL, in steps of 0.1 mL, with that glitch at each of 66 places from 3 to
  16 mL. All 66 were wrong, as they were with 0.2 up and 0.2 down. With 1 up and 0.2 down, 61 were.
- Curve H with a plain spike of 0.5, so that 4.0 to 5.5 mL read 2.44, 2.48, 2.52 and 2.57. That gave
  3.656359 and 10.247626 mL, and 0.3656359 mmol.
- A larger glitch moves or hides a true endpoint, and then `expected` doesn't help. In
  examples/phosphoric.csv, put 8.743 at 12.75 mL and 4.943 at 13.75 mL. That gave 10.044340, 14.270960
  and 20.259057 mL, and `expected=2` kept the first, which should be 10.13. Phosphoric acid that needs
  10.13 mL, in steps of 0.5 mL, with 2 up at 14 mL and 2 down at 14.5 mL, lost its first endpoint. It
  gave 14.747387 and 20.247314 mL, and 1.4747387 mmol for about 1.02, with or without `expected=2`.

**2. A pH that moves in stairs gets a row of false endpoints around its jump.** A meter that updates
less often than the volume is logged gives such a curve, as does titrant that falls in drops.

Input: the headings `Volume (mL),pH`, and each pH of curve H five times over, from 0 to 14.4 mL in
steps of 0.1 mL.

The right answer is one endpoint, at 10.45 mL, and 1.045 mmol, which `expected=1` gives. The acid has
one jump, and NOTES.md says that stairs of up to 0.5 pH, with flat stretches between them, aren't
jumps. README.md's limits name only a pH in whole numbers.

The program gave 201, with endpoints at 9.95, 10.45 and 10.95 mL, 0.995 mmol and no warning. The last
is a stair of 0.42 pH. These go wrong too:
- Hydrochloric acid that needs 20.1 mL, logged every 0.05 mL from 0 to 30 mL, with a new pH at every
  fifth reading. That gave 19.225, 19.725, 20.225, 20.725 and 21.225 mL, and 1.9225 mmol for about
  2.01. The four false ones are stairs of 0.11 to 0.24 pH. With other amounts, 30 of 30 runs had four
  or five endpoints.
- The same, logged every 0.01 mL, so that the pH moves with each drop of 0.05 mL. With `spacing=0.1`,
  30 of 30 runs had four or five endpoints. With `spacing=0.5`, each had one.

**3. A pH or volume column is passed over if its heading has the word "sample", and a later column is
analyzed in its place.**

Input: curve H under `Volume (mL),Sample pH,Blank pH`, where the blank's pH is 3 up to 1.0 mL and 11
after that.

The right answer is curve H's, as with `Acid pH` for that heading. NOTES.md says that the first heading
that fits is used, and this one is no increment, derivative or voltage.

The program gave 201, with the blank's endpoint, 1.25 mL, and 0.125 mmol. Curve H under
`Volume added to sample (mL),pH,Total volume (mL)`, with 50 mL more in the last column, gave
60.247626 mL and 6.0247626 mmol. With no other column to take, as in `Volume (mL),pH of sample`, the
file gets 422 and is said to name no pH and volume columns.

**4. A unit with a scale factor is read as plain mL, so results are 1,000 times too high.**

Input: curve H's pHs under `V/10⁻³ mL,pH`, with volumes from 0 to 1400 in steps of 50.

The right answer is 1.024763 mL, as with `V (µL)`, or a refusal, as with `V (10^-3 mL)`. NOTES.md says
that a heading doesn't fit if its unit is in doubt, and gives `V (10^-3 L)` as an example.

The program gave 201, with 1024.762620 mL and 102.476262 mmol. `V (×10⁻³ mL)`, `V (mL x 10^-3)` and
`V/10⁻³ cm³` are read as mL too.

### Gaps for the owner to decide
Nothing warns of the wrong numbers here either.
- **A bad start gives a false first endpoint,** much as in the first review's bug 1. Curve H with 0.00
  for its first two pHs gives 0.752174 mL and 0.0752174 mmol. Acetic acid that needs 20.1 mL, in steps
  of 0.1 mL, with an electrode that's still settling from pH 7, gave 2.293470 mL first.
- **A lasting shift of 0.1 pH is an endpoint,** as when the electrode is moved. At 8 mL of that acetic
  acid, it gave 0.8050725 mmol for about 2.01. README.md's limits don't name it.
- **A unit that's given outside the last row of headings is ignored.** Volumes in µL are read as mL if
  `V,pH` comes right under `Volume (µL),pH`, if a remark says `Volume unit: µL`, or if a `Unit` column
  says so in every row.
- **The first pH heading wins.** Curve H under `Volume (mL),Target pH,pH` has no endpoints.
- **A rate can be taken for the volume.** With a constant first column headed `Rate (mL/hr)` or
  `Flow (mL per min)`, a sound table gets `volumes_not_increasing`. `Rate (mL/h)` works.
- **Decimal commas in a file that's separated by commas can be misread,** if it has spare headings.
  Under `Volume (mL),pH,Temp,Note`, `4,0,1,94` is read as pH 0 at 4 mL, and the run has no endpoints.
