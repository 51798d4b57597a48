# Titration Endpoint Finder

This is an HTTP service for lab staff and students who run pH titrations. You upload your titrator's
export of volume against pH, and it finds the equivalence points, so that you needn't read the curve
by eye. It stores the run, and reports each endpoint, the pH at each half-equivalence point and the
analyte's amount, concentration, mass and purity. You can download those as a sheet for your notebook.

The rules that the endpoints follow and the arithmetic on them are proved. Finding the endpoints and
choosing your file's columns are only tested, and can go wrong with no warning.
[Where the search goes wrong](#where-the-search-goes-wrong) and
[What's proved and what's tested](#whats-proved-and-whats-tested) say more.

## A first run

Build the server and start it, from this folder. It listens on http://127.0.0.1:8080. Read
[Running a server](#running-a-server) before you let anyone else reach it.

    stet build
    tmp/main

Then run these commands in a second terminal, in the same folder. They need `curl` and `jq`. They sign
you up, upload a simulated titration of phosphoric acid, print its endpoints and download its sheet.

    TOKEN=$(curl -s 127.0.0.1:8080/join \
      --json '{"name": "ann", "password": "a long password"}' | jq -r .token)

    RUN=$(curl -s 127.0.0.1:8080/runs -H "Authorization: Bearer $TOKEN" \
      -F file=@examples/phosphoric.csv -F 'sample=Phosphoric acid' \
      -F concentration=0.1 -F spacing=0.5)
    echo "$RUN" | jq -c '[.endpoints[].volume_ml]'

    ID=$(echo "$RUN" | jq -r .id)
    curl -s "127.0.0.1:8080/runs/$ID/results.csv" -H "Authorization: Bearer $TOKEN"

You get this answer, with your own time under "Uploaded":

    [10.131535,20.260068]
    Sample,Uploaded,Titrant (mol/L),Spacing (mL),Analyte (mmol),Endpoint,Equivalence volume (mL),Half-equivalence volume (mL),Half-equivalence pH,Titrant since previous endpoint (mmol),Analyte (mol/L),Analyte (mg),Purity (%),No amount,Endpoints found,Endpoints expected,Chosen endpoint,Ratio (mol titrant/mol analyte),Blank (mL),Sample volume (mL),Molar mass (g/mol),Sample mass (g),Reanalysis of,Decimals
    Phosphoric acid,2027-01-07T21:17:29.475Z,0.100000,0.500000,1.013153500,1,10.131535,5.065767,2.4751,1.013153500,,,,,2,,1,1.000000,0.000000,,,,,6
    Phosphoric acid,2027-01-07T21:17:29.475Z,0.100000,0.500000,1.013153500,2,20.260068,15.195801,7.1984,1.012853300,,,,,2,,1,1.000000,0.000000,,,,,6

So the acid has endpoints at 10.13 and 20.26 mL, its half-equivalence pHs are 2.48 and 7.20, and there
is 1.013 mmol of it. To get a token another time, send the same name and password to `/login`.

## Routes and limits

Send your token with each request, except to sign up or log in.

| Route | What it does |
|-|-|
| `POST /runs` | It analyzes an upload, and stores it as a run. |
| `POST /runs/:id/reanalyze` | It analyzes a run's file again, as a new run. |
| `GET /runs` | It lists your runs, newest first. For the next page, pass this one's `next` as `from`. |
| `GET /runs/:id` | It shows a run. |
| `GET /runs/:id/results.csv` | It downloads a sheet with a row for each endpoint. |
| `GET /runs/:id/original` | It downloads the file that was uploaded. |
| `DELETE /runs/:id` | It deletes a run and its file. |
| `POST /join`, `POST /login`, `POST /logout` | They sign you up, in and out. |
| `DELETE /me` | It deletes your account, with its runs and files. |

An upload is a multipart form. It needs these four fields, and may have those of
[your method](#your-method). A field that's missing, wrong or unknown gets 400, with its name as `field`.

| Field | Meaning | Allowed |
|-|-|-|
| `file` | The titrator's export | A name of up to 255 bytes |
| `sample` | The sample's name | 1 to 200 characters |
| `concentration` | The titrant's, in mol/L | Above 0 and up to 100, with up to 6 places |
| `spacing` | The least distance between two separate endpoints, in mL | Above 0 and up to 10000, with up to 6 places |

- The whole form may have up to 4 MiB.
- A curve needs at least two readings, and may have up to 100 jumps, however few you expect. Its
  volumes may be from 0 to 10,000 mL, and its pH from -20 to 20.
- You may keep 10,000 runs and 1 GiB of files. Each run's file counts once, even if the run was made
  by analyzing again.
- A page of the list has 50 runs, unless you pass a `limit` from 1 to 200.

## Your file

An export is text, separated by commas, semicolons or tabs, with a volume heading such as `V`,
`Volume (µL)` or `NaOH (mL)`, and a `pH` heading. Volumes are in mL, µL or L. It may have other
columns, and remarks above the headings. A file of just two columns of numbers needs no headings.

A volume's heading doesn't fit if it has a scale, as in `V/10⁻³ mL`, or a word that may be another
unit, as in `Volume drops`. With no unit at all, it's in mL.

A number after `±`, `+/-` or `+-` is an uncertainty, and one after `#` is a run's number. Neither is a
scale, or changes the column's unit or numbers, so `Volume of NaOH / cm³ ± 0.05` and
`Volume (mL) Run #10` fit. Give the column a unit of its own: `Volume (± 0.05 mL)` doesn't fit.

A change, a slope or a rate never fits, as in `pH change`, `ΔV` or `Flow (mL/min)`. Nor does the
sample's own volume, though `Sample pH` and `Volume added to sample` do. **Of several headings that
fit, a plain `pH` wins, and so does a volume whose heading says "added". Otherwise the first is used.**

If a heading that names a volume is ruled out for its unit, a scale or an unknown word, then a heading
with "total", "burette" or "buret" isn't used in its place, unless it says "added". So
`V/10⁻³ mL,Total volume (mL),pH` gets 422 and `no_table`, in any order. Volts, a change, a rate and the
sample's own volume don't bring this rule into play. **Any other volume that fits is still used,**
with no warning, even if it isn't the titrant's.

An export that can't be used gets 422, and isn't stored. The reply lists any lines that are at fault,
as it does here for volumes that fail to increase:

    {"error":"volumes_not_increasing","message":"In these rows, the volume isn't greater than in the reading before.","rows":[5,8]}

**Some files are misread, with no warning:**
- Only the last row of headings and a row of units give the unit. One that's in a remark, in an
  earlier row of headings or in a column of its own is ignored.
- A comma that groups thousands, or is both the separator and the decimal mark, can be misread.
- A change, a rate or a scale is known by its usual signs and English words, so one that's written
  another way can be missed.
- Two columns with no headings are taken for the volume and then the pH.

## Your method

**By default, the analyte amount is the titrant up to the first endpoint, one for one.** That doubles
it for sulfuric acid, or where the spacing drops a diprotic acid's first endpoint, and nothing marks
such a run. These optional fields of the form say otherwise. An empty one counts as left out, and
numbers have up to 6 places.

| Field | Meaning | Allowed | Default |
|-|-|-|-|
| `expected` | How many endpoints to report | Whole, 1 to 100 | none |
| `endpoint` | Which reported endpoint gives the amount | Whole, 1 to `expected` (or 100), or `last` | 1 |
| `ratio` | Moles of titrant per mole of analyte, up to that endpoint | 0.1 to 100 | 1 |
| `blank` | Titrant that a blank uses, in mL | 0 to 10000 | 0 |
| `sample_volume` | In mL | 0.01 to 10000 | none |
| `molar_mass` | In g/mol | 1 to 10000 | none |
| `sample_mass` | In g; needs `molar_mass` | 0.0001 to 10000 | none |
| `decimals` | Decimal places of each endpoint's volume | Whole, 1 to 6 | 6 |

The spacing applies first, and `endpoints_found` counts what it leaves. Of those, only the `expected`
steepest are reported, however clear the others are. Half-equivalence points and `titrant_mmol` follow
the reported endpoints, and ignore the blank and ratio.

Each reported volume is rounded to `decimals` places, with halves going up. Everything else is worked
out from the rounded volumes, so you can check it by hand. Your readings and blank aren't rounded.

**Rounding never costs you an endpoint.** If it would put one at or beyond your first or last reading,
or two closer than the spacing, all of that run's endpoints get the fewest further places that avoid
that. So with `decimals=1`, 20.04 mL stays 20.04 mL if the readings begin at 20.0 mL. The method still
shows the `decimals` that you asked for.

## Your results

A run has an `id`, shows the eight fields above as `method`, and lists its `endpoints`. Each of those
has these numbers:
- `volume_ml` is the equivalence volume.
- `half_volume_ml` is halfway to it from the reported endpoint before, or from 0 mL for the first.
- `half_ph` is the pH at that volume, on the line between the two readings that bracket it. It's null
  if no two do.
- `titrant_mmol` is the titrant that was used since the endpoint before, or since 0 mL.

The run also has four results for the analyte. Each is rounded once, from exact values, with halves
going up, and is null if a field that it needs is missing.

| Result | Formula | Places |
|-|-|-|
| `analyte_mmol` | (the chosen endpoint's volume − blank) × concentration ÷ ratio | 9 |
| `analyte_mol_per_l` | The amount ÷ sample volume | 9 |
| `analyte_mg` | The amount × molar mass | 6 |
| `purity_percent` | That mass as a percentage of the sample mass. It may exceed 100 | 4 |

`no_amount` is normally null. It's `too_few_endpoints` if there are fewer than expected, or the chosen
one doesn't exist. Otherwise it's `blank_too_large` if the blank is at least that endpoint's volume.
Either way all four results are null, and the run is still saved with its endpoints. So a curve with
no jump is saved too, with no endpoints and `too_few_endpoints`.

The sheet has the columns that [the first run](#a-first-run) shows, in that order. There, an
equivalence volume is written with `decimals` places, as in `20.260`, or more if it has them.

## Analyzing a run again

To try another method without uploading the file again, send `POST /runs/:id/reanalyze` the same
multipart form, but no `file`. For the first run, `-F endpoint=last -F ratio=2` would take the amount
from its second endpoint.

A field that's left out keeps that run's value, and an empty one is cleared, as if it had never been
given. The answer is what uploading that run's file with the resulting fields would give: a new run,
or the same refusal. The new run's `reanalysis_of` is the old id, which is null for an upload. The old
run never changes, and deleting either leaves the other whole.

**A run that was stored before there was `decimals` can't be analyzed again.** That gets 409 and
`upload_again`, and stores nothing. The run still shows, so download its original and upload that. The
same goes for a run whose file in data/copies/ has been lost or damaged.

## How endpoints are found

The curve is smoothed more and more, and a jump is taken from the first pass in which its slope
stands out from the noise (src/jumps.stet). So close jumps stay apart, and weak ones still show. Its
endpoint is where the smoothed second derivative changes sign (src/inflections.stet). The spacing
and `expected` then decide which are reported (src/analysis.stet). Rounding to `decimals` comes last,
so it can move a reported volume out of the step in which it was found.

If your meter updates less often than the volume is logged, so that the pH is repeated exactly in
between, the search uses only the updates (src/stairs.stet). Each endpoint is then halfway between
the two readings of its stair, which can be up to an update late.

A glitch of up to four readings that returns to the curve is put back on it, whether it goes up, down
or both (src/glitches.stet). That's only for the search: a half-equivalence pH uses your readings as
they were sent.

Readings can't always tell a jump from a glitch, so a simple rule decides (src/kept_jumps.stet). The
rise to a reading is a jump that the curve *keeps* if:
- The reading has at least five readings before it, and three after it.
- Its pH is 2 or more above each of the five just before it.
- No later reading gives back more than a quarter of its rise from the one before.

Such a jump gets one endpoint, if the spacing and `expected` allow: between that reading and the one
before, or within the jump's steep steps if it takes several. Neither a sinking after it nor the
climb back adds one (src/sinkings.stet). The same goes, upside down, for a curve that falls. Two
other rises can meet the rule, and are no jumps: a long dip's return to the curve, and one long dose
across a buffer region, if the curve is steeper on both sides of it.

A weak acid's *opening rise* into its buffer region is no endpoint, even if it starts late or slowly
(src/opening.stet). That's any rise whose steepest step begins within 0.5 pH of your first reading,
unless it's sharp. It's sharp if the steps that are at least half as steep gain 2 pH together, or if
it goes on to gain no more than a quarter of what that step did. If your readings begin after 0 mL,
the pH is taken to have moved as fast before them, and that counts toward the 0.5.

## Where the search goes wrong

These figures are from simulated curves. No real instrument's export has been tried.

With a quiet electrode, whose noise is up to 0.003 pH and doesn't wander, a sharp endpoint is within
half a dosing step of the true one. A weak one can be several steps off.

**An electrode that wanders can add a false endpoint, from about 0.003 pH.** Nothing marks such an
endpoint. It often comes first, and then the analyte amount is far too low, and the next endpoint's
half-equivalence pH is wrong too. `expected` leaves it out if the true ones are all steeper. Without
that, these are the worst shares of runs that had one:

| Wander (standard deviation) | Acetic | Phosphoric | Phthalic | Citric |
|-|-|-|-|-|
| 0.002 pH | none seen | none seen | none seen | none seen |
| 0.003 pH | none seen | none seen | none seen | 0.8% |
| 0.005 pH | 0.2% | none seen | 0.2% | 2.6% |
| 0.01 pH | 7.4% | 2.4% | 4.0% | 14% |
| 0.02 pH | 64% | 35% | 44% | 63% |

Each is the worst of 150 kinds of curve, with 1,000 runs of each: 99 to 1,599 evenly spaced readings
over 25 to 42 mL, a pH with two or three places, and a wander that keeps 0.5 to 0.98 of itself from
one reading to the next. Another curve could do worse, and most do better. Acetic acid over 30 mL,
in steps of 0.05 or 0.1 mL, with a wander of 0.01 pH that keeps 0.9, gets a false endpoint in about
1% of runs. Noise that's the same throughout and doesn't wander added none up to 0.01 pH, and under
0.1% at 0.02.

**A weak endpoint can be missed,** and if it's the first, the analyte amount is too high. On 799
readings of citric acid, a wander of 0.002 pH hid one in 2% of runs, 0.005 pH in 11% and 0.01 pH in
20%. Coarse steps hide them even with a quiet electrode, more so if the pH has only two places. With
steps of 1 mL, or dynamic dosing that aims at 0.25 pH a step, citric acid lost one or both of its weak
endpoints in nearly every run. Take finer steps: those of 0.05 mL show all three.

**A rise that the rule for kept jumps doesn't cover may be taken for a jump or for a glitch.** That
includes a jump in steps so fine that none gains 2 pH. If the pH sinks back after such a rise, its
endpoint can come late or be missed, and the climb back can add one. Nothing marks such a run.

**The rule for the opening rise can be wrong either way.** A true endpoint that close to your first
pH is lost unless it's sharp, as with a little strong acid in much acetic acid. A very weak acid, such
as boric, can open so sharply that a slow start still adds an endpoint. So can a lagging electrode, if
the readings begin well after 0 mL, and very rarely noise of 0.01 pH. Nothing marks such a run.

**Other faults in the readings can mislead it too:**
- A bad first reading, a pause in delivery or a lasting shift in pH can add an endpoint.
- A burst of noise added an endpoint in 1% of runs. If it's as strong as 0.1 pH and lasts 10 readings
  or fewer, that was up to 24%.
- A spike or a dip can still add, move or hide an endpoint if it's on or beside a jump, or smaller
  than what the curve gains while it lasts. So one reading that's 0.1 pH off added an endpoint in up
  to 9% of runs with steps of 0.5 or 1 mL. One of five readings or more can mislead if it comes or
  goes slowly, or is longer than the curve on one side of it.
- Of other short glitches, about 2 in 1,000 added an endpoint or moved a sharp one by over 0.01 mL,
  mostly those that were barely larger than the curve's gain or its noise. A weak endpoint moves more
  easily, and one that's barely found, such as citric acid's, came or went in 2.5% of runs.
- A climb back counts as a new jump if it goes 2 or more past the pH that had been reached. So does
  one that goes 0.5 past it, in a step that meets the rule for kept jumps. A sinking that's within
  the noise isn't seen, so the climb from it can add an endpoint too.
- An overshoot can hide the next endpoint, if that's a weak one and less than about 1 pH above it.
- If the pH is in whole numbers, its steps are taken for endpoints. So are a slow meter's stairs, if
  noise keeps the pH from being repeated exactly. A glitch among stairs added an endpoint in about 2
  runs in 1,000. Two true jumps in consecutive updates are taken for one.

## Running a server

The server listens on 127.0.0.1:8080 and keeps its data in data/. The environment variables HOST, PORT
and DATA change those.

**Anyone who can reach the service may sign up, and its total storage has no limit.** Only each
member's is limited, so you have to control who can reach it, and watch the disk.

Each file is on the disk twice, though it counts once toward a member's limit. The second copy is in
data/copies/, for analyzing it again. Stet's own backups leave that folder out, so back it up too.
**A start erases any stray file among the copies,** so keep nothing else in that folder.

## What's proved and what's tested

**No proof says that an endpoint is a true equivalence point, or that any is found.** The search for
jumps is only tested, and [can be wrong](#where-the-search-goes-wrong). What's proved is that the
rules and the arithmetic hold for whatever volumes it finds.

The proofs say what an answer is, and not that there always is one. They trust Stet's libraries,
including sign-in, the store and the readers of forms and CSV.

### Proved

**Reading your file** (src/instrument.stet and src/headings/header.stet)
- If the file is read, its readings keep the file's order, and each comes from the line that it names.
- No row is skipped. Under the headings and any row of units, each row is blank or is a reading.
- A table isn't passed over for a later one that has another separator.

**Choosing the volume and pH columns and the volume's unit is only tested.** So are decoding the text,
reading a row's cells and numbers, telling a blank row, and which files are refused as unreadable. The
rules below are about the readings as they were read, so they'd hold even for the wrong column or unit.

**Reading your form** (src/fields.stet, src/method.stet and src/upload.stet)
- A form that's accepted has no unknown field, and each value is the one that you sent, within its range.
- An empty field gets its default. So does one that you leave out, except that analyzing again keeps
  the old run's value.
- `endpoint` is never more than `expected`, and a sample mass always has a molar mass.

It's only tested that spaces are trimmed, that a valid form is accepted, and that a refusal names the
field that's wrong.

**Volumes that fail to increase** (src/upload.stet and src/curve.stet)
- If a volume isn't greater than the one before, the upload is rejected. You're told each such row
  once, from the top down, and no other.
- Any other curve of two or more readings is accepted, in its own order, unless the search finds too
  many jumps.

**Which endpoints are reported** (src/analysis.stet, src/rounding.stet and src/kept_jumps.stet)
- Every endpoint is strictly between your first and last measured volumes.
- Endpoints are in increasing volume, and no two are closer than your spacing.
- Every endpoint is a volume that the search found, rounded with halves going up. It has `decimals`
  places, or the fewest more that keep the two rules above. Rounding drops none, and by default moves
  none.
- The search ranks what it finds. The spacing drops a volume only if a higher-ranked one stays, less
  than the spacing away.
- `endpoints_found` counts what the spacing leaves. All of those are reported, or just the `expected`
  that rank highest.
- On a rising curve, the test for a kept jump picks exactly the readings that meet its three conditions.

It's only tested that the steepest ranks highest, and **that a kept jump then gets its endpoint**.
That includes telling which way the curve goes, and leaving out a climb back, a dip's return or a
buffer region.

**Your results** (src/upload.stet, src/analysis.stet, src/curve.stet and src/assay.stet)
- They're for your file's readings, and your form's spacing, concentration and method.
- Each half-equivalence volume is halfway from the reported endpoint before, or from 0 mL, and
  `titrant_mmol` is the titrant used since then. Both are right to the last place.
- Each half-equivalence pH is on the line between the two neighboring readings that bracket its
  volume, to the last place. It's left out only if no two readings do.
- The amount, concentration, mass and purity follow from the chosen endpoint's reported volume by the
  formulas above, to the last place, and can't overflow. Each is null exactly when "Your results" says,
  and a run with no amount gives the right reason.
- With the default method, the amount is the first endpoint's `titrant_mmol`.

**Storing and showing a run** (src/runs.stet, src/report.stet and src/sheet.stet)
- A new run has your sample name, your file's name and the results that were worked out for it. It
  changes no other run. The bytes that are handed over to be stored and copied are your file's.
- Analyzing again starts from your run with that id and the bytes read from its copy, and then works
  as an upload does. The new run has that id as `reanalysis_of`.
- A run is shown and listed with its stored details, method and endpoints, in order and unchanged, and
  the results that follow from them. Its JSON loses no digit.
- The sheet has a row for each endpoint. Its volumes, pH, amounts, concentrations, masses, purity,
  ratio and molar mass are those same numbers, with no digit lost.
- Deleting a run removes that run, and no other.

These are proved of the functions that the routes call. It's only tested that each route goes on to
save, delete or send the result, with the right status and JSON names, and that a list leaves out no
run. The sheet's headings, its CSV text, its other columns and how many places it gives a volume are
only tested too.

**Who can reach a run** (src/access.stet, src/state.stet and src/main.stet)
- No route edits a saved run, changes another member's runs, or stores a run under another's name.
- A stored run can be read only for its owner, and your list has only your own.
- Showing, downloading, analyzing again or deleting finds a run by its id exactly when it's yours.
  Other members' runs make no difference to that answer or its refusal.

It's only tested that others' runs make no difference to your list's pages or your uploads. Nothing
checks what the time of a reply gives away.

**No proof covers a run's files once they're on the disk.** Writing, reading and erasing the right
file is only tested, though a copy's SHA-256 is checked against the original's on every read. Anyone
who can read the data folder can read every member's files.

### Checked on every change to the stored data
- A member has at most 10,000 runs.
- No two runs share a copy of a file.
- No run is edited, changed by another member or stored under another's name, which is also proved.

The file store enforces the limit of 1 GiB a member, which no test here reaches.

### Only tested
The tests also cover these, which nothing proves:
- The search finds the jumps, places their endpoints and ranks the steepest first. Its tests use curves
  worked out from charge balance, with noise, bursts, wander, glitches, overshoots, coarse meters and
  uneven steps, and generated curves that start slowly, glitch, move in stairs, or jump, sink and
  climb back. They repeat some of the measurements above, and fail if those get worse.
- Analyzing again answers as an upload of the resulting fields does, over generated changes.
- Runs and their files survive crashes and disk faults, byte for byte, until they're deleted.
- Deleting a run or an account erases its files and their copies. A start erases a copy that no run
  has, and a rejected upload isn't written.
- A run from before there was `decimals` shows, downloads and gets `upload_again` (test/run.py).
- The built server takes the largest uploads, and analyzes them again (test/run.py).

## Working on the code

NOTES.md has the rules that must always hold, and the finer ones that this page leaves out. A change
has to pass `stet prove --thorough`, and then `stet test --thorough --scripts`.

An upload goes through the code in this order:
1. src/runs.stet has the routes, and src/upload.stet reads the form.
2. src/instrument.stet reads the file's table. In src/headings/, header.stet decides where its header
   ends, and columns.stet chooses its columns.
3. src/signal.stet repairs the curve, src/jumps.stet finds its jumps, and src/inflections.stet places
   their endpoints.
4. src/analysis.stet chooses which to report, and src/assay.stet works out the analyte's results.
5. src/state.stet stores the run, and src/report.stet and src/sheet.stet show it.

A module's tests are beside it. Those that run the whole server in a simulation are in src/scenes/,
by subject, and in src/main.tests. test/run.py runs the built server.
