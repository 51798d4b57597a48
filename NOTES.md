# Notes

## What must always hold
1. Every endpoint lies strictly between my first and last measured volumes.
2. My endpoints are listed in increasing volume, and no two are closer than the spacing I declared.
3. If my volumes ever fail to increase, the upload is rejected and I'm told every such row. My
   readings are never reordered.
4. Each half-equivalence pH comes only from the two readings that bracket its volume.
5. I get one endpoint for each clear jump in pH, and none for anything else, within README.md's
   limits. The spacing may leave some out, and if I said how many to expect, only that many of the
   steepest are reported.
   - A jump that my curve keeps, by README.md's rule, has its endpoint where the pH jumped, though
     rounding may move its reported volume out of a short step. A sharp jump near the start has its
     own too. Two stairs that my slow meter makes of one jump share one, even if each is a kept jump.
   - I get none for noise, for a buffer region, or for the opening rise into one, however late or
     slowly that starts. I get none for a sinking after a jump or the climb back, for a spike or a dip
     that returns to the curve, or for the other stairs of a meter that repeats its pH exactly.
   - A long dose across a buffer region gets none, and nor does a long dip's return, even if it meets
     the rule for a kept jump.
   - A glitch of up to four readings adds, moves and hides none, whether it goes up, down or both.
6. A run that I was told is saved is kept, with my file byte for byte, until I delete it.
7. Nobody else can see or change my runs, not even staff.
8. My amount, concentration, mass and purity come from the endpoint that I chose, by README.md's
   formulas, to the last place. If they can't, I get none and am told why, never another endpoint's.
   I can work them out by hand from the volumes that I'm shown.
9. Analyzing a run again gives what uploading its file would, and never changes or loses the old run.
   If the service has no copy of the file that it can read, I'm told to upload it again, and nothing
   is stored.
10. My columns are read as their headings say, or not at all.
    - A change, a slope or a rate is never taken for my measurement.
    - Volumes whose heading gives another unit or a scale are never read as mL. An uncertainty or a
      run's number after the unit changes none of my results.
    - A total volume or a burette reading never stands in for a volume whose heading was ruled out,
      unless it says "added".

## Other rules
- A row number is a line of the file, counted from 1, with its remarks, headings and blank lines.
- One volume that's far too high is reported at the row after it, where the volumes stop rising.
- Under the headings, there may be one row of units, which has to agree with them. Any other line
  that isn't blank or a reading, such as a footer, rejects the upload. Those rows are reported before
  any that are out of order.
- A unit that's alone in brackets is the column's, whatever else the heading says, but for a scale. A
  heading doesn't fit if its unit is in doubt, as in `Volume of L-histidine`. In the brackets of one
  with no unit, there may only be a common titrant and its concentration, as in `V (0.1 M NaOH)`. Any
  unknown word after "volume" is taken for a unit too, unless it's in a name that follows "of", as in
  `Volume of vinegar`.
- A number in a volume's heading is taken for a scale if it has an exponent or a times sign, unless
  it's a concentration. So is 10, or a number of three or more characters, that's beside no name or
  unit.
- An uncertainty may have an exponent, as in `± 5e-2`, and a percent sign or a unit of its own. A times
  sign after it still makes a scale, as in `± 5 × 10⁻²`. A unit that's alone in brackets is never the
  uncertainty's. A run's number is whole. Both may also be in a row of units, or in a plain `pH`.
- A heading names a volume, and so can keep a total from being used, if it has "volume", a `V` that
  isn't volts, or a unit of volume that isn't a concentration's. So `NaOH (×10⁻³ mL)` and
  `NaOH (drops)` do, but `Drops` alone and `NaOH (g)` don't. A volume that's ruled out by the row of
  units counts too, if the total's unit is in that row. "Total", "buret" and "added" may be part of a
  word, as in `Vtotal`.
- A comma inside a number is a decimal comma. A row whose volume and pH have different marks, such
  as `1,500` and `4.2`, is unreadable.
- The file's table is the first that has a reading, whatever its separator. All that's above its
  headings is a remark. A second table rejects the upload, as a footer does. If the headings are
  refused, a remark that looks like headings stands in for them, so the answer can be
  `unreadable_rows` and not `no_table`.
- A form that has the same field or file twice is refused. A form that's sent twice makes two runs,
  even with the same idempotency key.
- An unknown field is refused even if it's empty, and is named before any other that's wrong. So is a
  file under any name but `file`, or a `file` that's sent as text.
- `expected`, `endpoint` and `decimals` are written without a decimal point, and `last` is in lower
  case.
- A change, a slope or a rate is known by its English name, a `d` or `Δ`, or a division by time or
  by dose. Volts don't fit either, as in `E (V)`. A plain `pH` may have capitals or brackets. A volume
  with the word "sample" fits if it's added to or into the sample, or has the word "titrant".
- An export may be in UTF-8, Latin-1, or little-endian UTF-16 with a byte-order mark.
- As a file is read, each volume is rounded to 6 decimal places in mL, and each pH to 4.
- The pH may rise or fall with the titrant. A kept jump shows which, unless the pH had first gone 2
  or more the other way. Readings that go sharply the other way are leveled or left out, but only in
  the search for endpoints.
- A kept jump's steep steps are the unbroken ones around it that are at least a quarter as steep. Two
  kept jumps that are joined by such steps may share an endpoint.
- A rise is a long dip's return if the pH had come within 1 of the return's, after staying above the
  middle of that rise for longer than the dip lasted. Otherwise it's a jump.
- If a fall could end a spike or begin a dip, each of five readings or more, the shorter is the
  glitch. It has to return to the curve, and to gain half of that fall in its first or last four steps.
- A curve that moves only in ticks of up to 0.5 pH, with flat stretches between them, is taken to
  be from a coarse meter. Those ticks aren't jumps.
- A curve is from a slow meter if most of its ten tallest stairs are beside a repeated pH. Stairs
  under 0.05 pH or close to its lowest don't count, and at least two have to, with one under 2 pH.
  Its steps are then those between updates, though every reading counts toward a kept jump.
- Finding a weak endpoint is favored over avoiding a false one, so rule 5 gives way when an electrode
  wanders. Citric acid's weak endpoints needn't be found with coarse or dynamic dosing.
- Endpoints that are exactly the spacing apart count as separate. Of two that are closer, the steeper
  stays. For that and for `expected`, steepness is a jump's greatest smoothed slope, in pH per mL.
- An endpoint is found to 6 places. The spacing and `expected` apply to that volume, so `decimals` never
  changes which are reported.
- A run's endpoints are found once, when it's made, so a later version of the search doesn't change
  them. Analyzing it again uses today's search.
- A run that was stored before there were methods shows the default one. If it has no endpoints, its
  `no_amount` is `too_few_endpoints`. One from before there was `decimals` shows 6 for that.
- Analyzing again answers `upload_again` before it names a field that's wrong.
- A run that's made by analyzing again has the time of that as `uploaded`. Its `reanalysis_of` stays
  after the old run is deleted.
