# Notes

## Open questions
- **Who may see a run?** SPEC.md doesn't say. People sign up, and each sees only their own runs, so
  staff can't see a student's.
- **What is the analyte amount of a polyprotic acid?** The form gives no stoichiometry and no sample
  volume. So the amount is in millimoles, and is the titrant used up to the first endpoint, one for
  one. That's too high if the curve doesn't show the first proton's endpoint, as with sulfuric acid,
  or if the spacing drops it. Each endpoint also gives the titrant used since the one before it.
- **Which of two endpoints stays when they're closer than the spacing?** The steeper one.
- **Where is a later half-equivalence point?** Halfway between its endpoint and the one before it.
  The first is halfway from 0 mL. If no two readings bracket it, it has no pH.

## What must always hold
1. Every endpoint lies strictly between my first and last measured volumes.
2. My endpoints are listed in increasing volume, and no two are closer than the spacing I declared.
3. If my volumes ever fail to increase, the upload is rejected and I'm told every such row. My
   readings are never reordered.
4. Each half-equivalence pH comes only from the two readings that bracket its volume.
5. I get an endpoint for each clear jump in pH that the spacing allows, and none for noise or for a
   buffer region.
6. A run that I was told is saved is kept, with my file byte for byte, until I delete it.
7. Nobody else can see or change my runs.
