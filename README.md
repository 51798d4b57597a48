# Titration Endpoint Finder

An HTTP service that finds the equivalence points on pH titration curves. Upload a titrator's
export, and it stores the run and reports each endpoint, the pH at each half-equivalence point and
the amount of analyte.

## Running it

    stet build
    tmp/main

It listens on http://127.0.0.1:8080 and keeps its data in data/. HOST, PORT and DATA change those.

**Anyone who can reach the service may sign up, and its total storage has no limit.** Only each
member's is limited, so whoever runs it has to control who can reach it, and watch the disk.

Sign up, and send the token that comes back with each request:

    curl 127.0.0.1:8080/join --json '{"name": "ann", "password": "a long password"}'
    curl 127.0.0.1:8080/runs -H "Authorization: Bearer $TOKEN" -F file=@examples/phosphoric.csv \
      -F 'sample=Phosphoric acid' -F concentration=0.1 -F spacing=0.5
    curl 127.0.0.1:8080/runs/$ID/results.csv -H "Authorization: Bearer $TOKEN"

`concentration` is the titrant's, in mol/L. `spacing` is the least distance between two separate
endpoints, in mL. The reply has the run's `id`, `analyte_mmol` and `endpoints`, each with its
`volume_ml`, `half_volume_ml`, `half_ph` and `titrant_mmol`.

**The analyte amount is the titrant up to the first endpoint, one for one,** since the form gives no
stoichiometry. That doubles it for sulfuric acid, or where the spacing drops a diprotic acid's first
endpoint, and nothing marks such a run.

| Route | What it does |
|-|-|
| `POST /runs` | Analyzes and stores an upload of up to 4 MiB |
| `GET /runs` | Lists your runs, newest first. It takes `limit`, and the last page's `next` as `from` |
| `GET /runs/:id` | Shows a run |
| `GET /runs/:id/results.csv` | Downloads a sheet with a row for each endpoint |
| `GET /runs/:id/original` | Downloads the file that was uploaded |
| `DELETE /runs/:id` | Deletes a run and its file |
| `POST /join`, `POST /login`, `POST /logout`, `DELETE /me` | Manage your account |

An export is text, separated by commas, semicolons or tabs, with a volume heading such as `V`,
`Volume (µL)` or `NaOH (mL)`, and a `pH` heading. Volumes are in mL, µL or L. It may have other
columns, and remarks above the headings. A file of just two columns of numbers needs no headings. An
export that can't be used gets 422, with the lines of the file that are at fault:

    {"error":"volumes_not_increasing","message":"In these rows, the volume isn't greater than in the reading before.","rows":[5,8]}

## How endpoints are found

The curve is smoothed more and more, and a jump is taken from the first pass in which its slope
stands out from the noise (src/jumps.stet). So close jumps stay apart, and weak ones still show. Its
endpoint is where the smoothed second derivative changes sign (src/inflections.stet). The spacing
then decides which are reported (src/analysis.stet).

Readings can't always tell a jump from a glitch, so a simple rule decides (src/kept_jumps.stet). The
rise to a reading is a jump that the curve *keeps* if:
- The reading has at least five readings before it, and three after it.
- Its pH is 2 or more above each of the five just before it.
- No later reading gives back more than a quarter of its rise from the one before.

Such a jump gets one endpoint, if the spacing allows: between that reading and the one before, or
within the jump's steep steps if it takes several. Neither a sinking after it nor the climb back adds
one (src/sinkings.stet). The same goes, upside down, for a curve that falls. Two other rises can
meet the rule without being jumps: a long dip's return to the curve, and one long dose across a
buffer region, if the curve is steeper on both sides of it.

### Its limits

These figures are from simulated curves. No real instrument's export has been tried.

With a quiet electrode, whose noise is up to 0.003 pH and doesn't wander, a sharp endpoint is within
half a dosing step of the true one. A weak one can be several steps off.

**An electrode that wanders can add a false endpoint, from about 0.003 pH.** Nothing marks such an
endpoint. It often comes first, and then the analyte amount is far too low, and the next endpoint's
half-equivalence pH is wrong too. These are the worst shares of runs that had one:

| Wander (standard deviation) | Acetic | Phosphoric | Phthalic | Citric |
|-|-|-|-|-|
| 0.002 pH | none seen | none seen | none seen | none seen |
| 0.003 pH | none seen | none seen | none seen | 0.8% |
| 0.005 pH | 0.2% | none seen | 0.2% | 2.6% |
| 0.01 pH | 7.4% | 2.4% | 4.0% | 14% |
| 0.02 pH | 64% | 35% | 44% | 63% |

Each is the worst of 150 kinds of curve, with 1,000 runs of each: 99 to 1,599 evenly spaced readings over 25 to
42 mL, a pH with two or three places, and a wander that keeps 0.5 to 0.98 of itself from one reading
to the next. Another curve could do worse, and most do better. Acetic acid over 30 mL, in steps of
0.05 or 0.1 mL, with a wander of 0.01 pH that keeps 0.9, gets a false endpoint in about 1% of runs.
Noise that's the same throughout and doesn't wander added none up to 0.01 pH, and under 0.1% at 0.02.

**A weak endpoint can be missed,** and if it's the first, the analyte amount is too high. On 799
readings of citric acid, a wander of 0.002 pH hid one in 2% of runs, 0.005 pH in 11% and 0.01 pH in
20%. Coarse steps hide them even with a quiet electrode, more so if the pH has only two places. With
steps of 1 mL, or dynamic dosing that aims at 0.25 pH a step, citric acid lost one or both of its weak
endpoints in nearly every run. Take finer steps: those of 0.05 mL show all three.

**A rise that the rule for kept jumps doesn't cover may be taken for a jump or for a glitch.** That
includes a jump in steps so fine that none gains 2 pH. If the pH sinks back after such a rise, its
endpoint can come late or be missed, and the climb back can add one. Nothing marks such a run.

**Other faults in the readings can mislead it too:**
- A burst of noise added an endpoint in 1% of runs. If it's as strong as 0.1 pH and lasts 10 readings
  or fewer, that was up to 24%.
- One reading that's 0.1 pH off added an endpoint in up to 5% of runs with steps of 0.5 or 1 mL.
- A spike or a dip can still add, move or hide an endpoint if it's on or beside a jump, or smaller
  than what the curve gains while it lasts. So can one of five readings or more that comes or goes
  slowly, or is longer than the curve on one side of it.
- A climb back counts as a new jump if it goes 2 or more past the pH that had been reached. So does
  one that goes 0.5 past it, in a step that meets the rule for kept jumps. A sinking that's within
  the noise isn't seen, so the climb from it can add an endpoint too.
- An overshoot can hide the next endpoint, if that's a weak one and less than about 1 pH above it.
- If the pH is in whole numbers, its steps are taken for endpoints.

## What's checked

The proofs are about calls that return. They trust Stet's libraries, including sign-in, the store
and the readers of forms and CSV.

### Proved

**From the file to its readings** (src/instrument.stet)
- If an export is read, each reading comes from the line that it names, and they're in the file's
  order. Under the headings and any row of units, every row that isn't blank is one of them.
- No table with another separator has a reading above them.
- This stops at decoding the text, splitting a line into cells, telling a blank row, recognizing
  headings and units, and turning a row's cells into a volume in mL and a pH. Those are only tested,
  as is which exports are refused as unreadable.

**Which rises meet the rule for kept jumps** (src/kept_jumps.stet)
- On a rising curve, the readings that are picked are exactly those that meet its three conditions.
- Telling which way the curve goes, leaving out a climb back, a dip's return or a buffer region, and
  giving each of the rest its endpoint are only tested.

**From the readings to the results** (src/upload.stet, src/analysis.stet and src/curve.stet),
whatever volumes the search proposes
- The results are for those readings, and for the form's own spacing and concentration.
- Two or more readings are rejected if a volume ever fails to increase, with each such row once, in
  increasing order, and no other. Otherwise they're accepted as they came, unless the search finds
  too many jumps.
- Every endpoint is strictly between the first and last measured volumes.
- Endpoints are in increasing volume, and no two are closer than the spacing.
- Every endpoint is a proposed volume. A proposed volume inside the curve is left out only if one
  that was proposed before it is reported, less than the spacing away.
- Each half-equivalence pH is on the line between the two neighboring readings that bracket its
  volume, to its last decimal place. It's left out only if no two readings do.
- Each half-equivalence volume and each endpoint's amount of titrant is right to its last place.
- The analyte amount is the first endpoint's volume times the concentration, to its last place, and
  is left out only if there's no endpoint.
- None of this says that an endpoint is a true equivalence point. See "Its limits" above.

**From the results to the reply** (src/runs.stet, src/report.stet and src/sheet.stet)
- An upload stores the form's own sample name and file name, with the results that were accepted for
  it, and changes no other run. The bytes that it hands to the file store are the form's file.
- A run that's shown, listed or returned by an upload has the stored details and endpoints, in order
  and unchanged, and its JSON reads back with no digit lost.
- The sheet is given a row for each endpoint, whose volumes, pH, amounts and concentration read back
  as those same numbers.
- Deleting a run removes that run, and no other.
- These are about the functions that the routes call, and stop where a value is handed to a library.
  That each route goes on to save, delete or send it is only tested. So are the status, the JSON's
  field names, the sheet's headings, order and CSV text, and that a list leaves out no run.

**Who can reach a run** (src/access.stet and src/state.stet)
- No route edits a saved run, changes another member's runs, or stores a run under another's name.
- A run can be read only for its owner, and a list has only the member's own.
- Looking a run up by its id, as showing, downloading and deleting do, finds it exactly when it's
  the member's. Other members' runs make no difference to that answer or its refusal.
- That they make no difference to a list's pages or to an upload is only tested. Nothing checks how
  long a reply takes.

### Checked on every change to the stored data
- A member has at most 10,000 runs.
- No run is edited, changed by another member or stored under another's name, which is also proved.

The file store enforces the limit of 1 GiB a member, which no test here reaches.

### Only tested
Besides what's named above:
- Finding the jumps, placing their endpoints and proposing the steepest first. The tests use curves
  worked out from charge balance, with noise, bursts, wander, glitches, overshoots, coarse meters and
  uneven steps, and generated curves that jump, sink and climb back. They repeat some of the
  measurements in "Its limits", and fail if those get worse.
- That a valid form is accepted, and that a wrong one is refused with the field's name.
- That runs and their files survive crashes and disk faults, byte for byte, until they're deleted.
- That deleting a run or an account erases its files, and that a rejected upload isn't written.
- The largest uploads, through the built server (test/run.py).
