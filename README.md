# Titration Endpoint Finder

An HTTP service that finds the equivalence points on pH titration curves. Upload a titrator's
export, and it stores the run and reports each endpoint, the pH at each half-equivalence point and
the amount of analyte.

## Running it

    stet build
    tmp/main

It listens on http://127.0.0.1:8080 and keeps its data in data/. HOST, PORT and DATA change those.
Sign up, and send the token that comes back with each request:

    curl 127.0.0.1:8080/join --json '{"name": "ann", "password": "a long password"}'
    curl 127.0.0.1:8080/runs -H "Authorization: Bearer $TOKEN" -F file=@examples/phosphoric.csv \
      -F 'sample=Phosphoric acid' -F concentration=0.1 -F spacing=0.5
    curl 127.0.0.1:8080/runs/$ID/results.csv -H "Authorization: Bearer $TOKEN"

`concentration` is the titrant's, in mol/L. `spacing` is the least distance between two separate
endpoints, in mL. The reply has the run's `id`, `analyte_mmol` and `endpoints`, each with its
`volume_ml`, `half_volume_ml`, `half_ph` and `titrant_mmol`.

| Route | What it does |
|-|-|
| `POST /runs` | Analyzes and stores an upload of up to 4 MiB |
| `GET /runs` | Lists your runs, newest first. It takes `limit`, and the last page's `next` as `from` |
| `GET /runs/:id` | Shows a run |
| `GET /runs/:id/results.csv` | Downloads a sheet with a row for each endpoint |
| `GET /runs/:id/original` | Downloads the file that was uploaded |
| `DELETE /runs/:id` | Deletes a run and its file |
| `POST /join`, `POST /login`, `POST /logout`, `DELETE /me` | Manage your account |

An export is text, separated by commas, semicolons or tabs, with a volume heading such as `V`,
`Volume (µL)` or `NaOH (mL)`, and a `pH` heading. It may have other columns, and remarks above the
headings. A file of just two columns of numbers needs no headings. An export that can't be used
gets 422, with the lines of the file that are at fault:

    {"error":"volumes_not_increasing","message":"In these rows, the volume isn't greater than in the reading before.","rows":[5,8]}

## How endpoints are found

The curve is smoothed more and more, and a jump is taken from the first pass in which its slope
stands out from the noise (src/jumps.stet). So close jumps stay apart, and weak ones still show. Its
endpoint is where the smoothed second derivative changes sign (src/inflections.stet). The spacing
then decides which are reported (src/analysis.stet).

### Its limits

These figures are from simulated curves. No real instrument's export has been tried.

With a quiet electrode, whose noise is up to 0.003 pH and doesn't wander, a sharp endpoint is within
half a dosing step of the true one. A weak one can be several steps off.

**An electrode that wanders can add a false endpoint, from about 0.003 pH.** Nothing marks such an
endpoint. It often comes first, and then the analyte amount is far too low, and the next endpoint's
half-equivalence pH is wrong too. These are the worst shares of runs that had one:

| Wander (standard deviation) | Acetic | Phosphoric | Phthalic | Citric |
|-|-|-|-|-|
| 0.002 pH | none seen | none seen | none seen | none seen |
| 0.003 pH | none seen | none seen | none seen | 0.8% |
| 0.005 pH | 0.2% | none seen | 0.2% | 2.6% |
| 0.01 pH | 7.4% | 2.4% | 4.0% | 14% |
| 0.02 pH | 64% | 35% | 44% | 63% |

Each is the worst of 150 kinds of curve, with 1,000 runs of each: 99 to 1,599 evenly spaced readings over 25 to
42 mL, a pH with two or three places, and a wander that keeps 0.5 to 0.98 of itself from one reading
to the next. Another curve could do worse, and most do better. Acetic acid over 30 mL, in steps of
0.05 or 0.1 mL, with a wander of 0.01 pH that keeps 0.9, gets a false endpoint in about 1% of runs.
Noise that doesn't wander added none up to 0.01 pH, and under 0.1% at 0.02 pH.

**A weak endpoint can be missed,** and if it's the first, the analyte amount is too high. On 799
readings of citric acid, a wander of 0.002 pH hid one in 2% of runs, 0.005 pH in 11% and 0.01 pH in
20%. Coarse steps or a pH with two places hide them too, even with a quiet electrode.

## What's checked

**Proved,** for any readings and whatever volumes the search proposes:
- Every endpoint is strictly between the first and last measured volumes.
- Endpoints are in increasing volume, and no two are closer than the spacing.
- A proposed volume inside the curve is left out only if one that was proposed before it is
  reported, less than the spacing away.
- Two or more readings are refused exactly when a volume fails to increase, with every such row and
  no other. Otherwise they're kept as they came.
- Each half-equivalence pH is on the line between the two neighboring readings that bracket its
  volume, to its last decimal place. It's left out only if no two readings do.
- Each half-equivalence volume and each endpoint's amount of titrant is right to its last place.

**Checked on every change to the stored data:** a member can change only their own runs, and a
saved run is never edited.

**Only tested:**
- Reading the form and the export, including row numbers and units.
- Finding the jumps, placing their endpoints and proposing the steepest first. The tests use curves
  worked out from charge balance, with noise, wander, glitches and uneven steps.
- Carrying the results into the JSON and the sheet.
- That runs and their files survive crashes and disk faults, and that no route shows one member's
  runs to another.
