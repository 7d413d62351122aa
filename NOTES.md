# Notes

## Open questions
SPEC.md leaves these open. Each has the answer that the program gives today.

- **Is grain that no load leads to this year's?** No, since it may be last year's. The report shows
  it as unexplained, and withholds the crop's yields while it's over 5% of the harvest.
- **Does a later sale correct a measurement?** No. The first measurement after a bin is filled
  stands, so shrink in storage doesn't lower a yield. An adjuster voids a wrong one.
- **When does a crop year begin?** On July 1, in UTC, so that early harvests and crops that
  overwinter in the field both fall inside it.
- **Which standards apply?** Each crop has one standard moisture, in src/grain.stet, which the
  insurer should confirm. Drier grain is adjusted up, as wetter grain is down. Grade and packing
  aren't adjusted for.

## Rules that must always hold
1. Grain that's measured in a bin, and later sold, fed, moved or measured again, counts once.
2. The fields' shares add up exactly to the farm's harvest.
3. Last year's grain never raises this year's harvest.
4. Fields that the records can't separate are reported together, and none is given an invented
   yield. Nor is a field whose records are missing.
5. Evidence is never changed or erased, and only adjusters say what stands in a bin.
6. Nobody sees or changes a farm that they aren't assigned to.
