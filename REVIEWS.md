# Reviews

## 2027-01-07, of 0c5df8e

Everything here was seen through the built server. Uploads have `concentration=0.1` and
`spacing=0.5`. The curves are worked out from charge balance, for 0.1 M titrant and 50 mL of sample.

### What was tried
- About 19,000 curves: ten analytes, rising and falling, with even, dynamic, manual and very fine
  dosing, few readings, gaps, coarse meters, close endpoints and endpoints near either end. With a
  quiet electrode that keeps up, and a titrant that flows, one weak endpoint was missed and none added.
- Odd headings, units, encodings, separators, field values, sample names and file names, a file that's
  cut short or holds its table twice, and each value of `decimals`.
- Eight awkward uploads of 4 MiB, which took 1.2 s at most, and the limit of 1 GiB.
- A stranger on each route for runs, 300 callers that hang up, analyzing again during a deletion,
  deleting an account during uploads, five kills while busy, a second server on the same data, a
  damaged, lost or linked copy, and the last release's data. No run was lost, leaked or left behind.

### Bugs, worst first

**1. A weak acid whose pH doesn't move with the first dose gets a false first endpoint, and an amount
that's 10 to 35 times too low.** An air bubble in the burette's tip gives such a curve.

Input: the headings `Volume (mL),pH` and these 28 readings of acetic acid, from 0 to 13.5 mL in steps
of 0.5 mL. They have no noise, and never fall.

    3.23 3.23 3.58 3.83 4.01 4.16 4.28 4.38 4.48 4.57 4.66 4.74 4.83 4.92
    5.01 5.10 5.20 5.32 5.46 5.64 5.89 6.46 10.70 11.12 11.33 11.46 11.57 11.65

The right answer is one endpoint, at about 10.745 mL, and about 1.0745 mmol, which `expected=1` gives.
The curve has one jump, and its early rise only leads into the buffer region, which gets no endpoint
by rule 5 of NOTES.md. "Its limits" in README.md names no such fault.

The program gave 201, with endpoints at 1.003961 and 10.745079 mL, `analyte_mmol` 0.1003961 and no
warning. Without the repeated first pH, it gives one endpoint. These go wrong too:
- The same curve upside down. Its first 20 readings alone, which have no jump, also get 1.003961 mL.
- Steps of 0.05 mL, where the first 0.1 mL delivers nothing: 30 of 30 runs had a false endpoint. Acetic
  acid that needs 20 mL got 0.567190 and 20.099578 mL, and 0.056719 mmol for about 2.01.
- An electrode that lags, so that each reading moves 40% of the way from the last to the true pH.
  Acetic acid that needs 15 mL, in steps of 0.25 mL, got 0.913321 and 15.126099 mL.
- A bubble later on. Acetic acid that needs 20 mL, in steps of 0.1 mL, with nothing delivered from 17
  to 17.5 mL, got 15.988399 and 20.499359 mL. The first is in the smooth buffer region, 1 mL before
  the pause.

**2. A column of increments is taken for the measurement, if its heading says "change" or "slope".**

Input: the readings above, less the first, from 0 to 13 mL, under `Volume (mL),pH change,pH`. The
middle column has each pH less the one before, and 0.00 at first.

The right answer is an endpoint at 10.245079 mL, as with `ΔpH` for that heading. NOTES.md says that
increments and derivatives don't fit.

The program gave 201 and no endpoints. `Change in pH` and `pH slope` do the same. And a sound table
under `Change in volume (mL),Volume (mL),pH`, or `Volume change (mL)`, with 0.5 all down its first
column, gets 422 and `volumes_not_increasing` for every reading but the first.

### Gaps for the owner to decide
These look deliberate, or are named in README.md or NOTES.md. Each can hurt a user, and nothing warns
of the wrong numbers. Curve A is the one in test/run.py, whose endpoint is at 20.237490 mL.
- **The first volume heading wins.** Curve A under `Burette reading (mL),Volume added (mL),pH`, with a
  burette that began at 3.2 mL, gives 23.437490 mL and an amount that's 16% too high.
- **A unit that isn't recognized can be read as mL,** so that results are 1,000 times too high. That
  happened to `Volume NaOH µL` with a no-break space before the unit, to `Volume （µL）` with
  full-width brackets, and to `Volume µL` in code page 850 or under a remark with one Latin-1 byte.
- **Thousands can be read as decimals.** In µL, rows such as `20,000;6,95` give results that are 1,000
  times too low.
- **Two columns with no headings are always volume and then pH,** which README.md doesn't say. Bug 2's
  readings with the pH first give an endpoint at 4.753382 mL.
- **The search's named limits are real.** A wander of 0.02 pH added an endpoint in 16 of 100 runs. A pH
  in whole numbers gave five for acetic acid, and 0.085 mmol for 2. Citric acid in steps of 1 mL lost
  its second. A spike just before a jump moved its endpoint from 10.25 to 9.79 mL.
- **The default method doubles sulfuric acid,** giving 2 mmol for 1.
- **Rounding can be coarse, or finer than asked.** With `decimals=1`, an endpoint at 0.149 mL is shown
  as 0.1 mL, and the amount is a third too low. One at 20.03 mL, with readings from 20.0, keeps two
  places. That's NOTES.md's open question.
- **A start erases any file in data/copies/ that no run has, and doesn't log it.** With that folder
  linked to another disk through `MORE_DATA`, an unrelated notebook.txt there was erased.
- **Without data/copies/, which Stet's backups leave out, a run can't be analyzed again.** It gets 409,
  as does one from the last release, though its original still downloads.
- **Anyone may sign up and store 1 GiB,** which takes 2 GiB of disk. The limit did refuse the 257th
  file of 4 MiB, with 403 and only `over_quota` as its message.
