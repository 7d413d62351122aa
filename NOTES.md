# Notes

## Open questions
None.

## Rules that must always hold
1. Grain that's measured in a bin, and later sold, fed, moved or measured again, counts once.
2. The fields' shares add up exactly to the farm's harvest.
3. Last year's grain never raises this year's harvest.
4. Fields that the records can't separate are reported together, and none is given an invented
   yield. Nor is a field whose records are missing.
5. Evidence is never changed or erased, and only adjusters say what stands in a bin.
6. Nobody sees or changes a farm that they aren't assigned to.
7. No yield is given while the grain that's unexplained or missing in harvest is over 5% of the
   crop's harvest.
8. A true measurement between the first and last loads never hides a loss that comes after it.
9. No yield, single or combined, rests on a lot that disagrees with its loads.
10. No yield rests on an opening stock that only an earlier year's transfer weight vouches for.
11. A bin that took no load and gave no transfer never lowers a harvest by losing its own stock.
12. If the records and their weights are true, what each field grew is within its range.
13. A division only moves grain among fields. It never changes what a crop, a pool or a lot weighs,
    or whether a pool waits.
14. Fields that share a record with no live division are reported together, and none has a yield of
    its own, even if its range's ends meet.
15. Each of the year's fields has exactly one row in the sheet, whatever its name.
16. The sheet never disagrees with a report of the same records.
17. Over 5,000 kg found in a span of known stock is never excused for coming before harvest.
18. Say that several fields filled several of a pool's bins. No yield, single or combined, rests on
    it if one of those gained nothing, or their gains are over 5% and 5,000 kg from its harvest.
19. A repeat with the same key never enters a second record, however late.

## Other rules
- Grain that no load leads to isn't counted as this year's, since it may be last year's.
- The first measurement after a bin is filled stands, so that grain's shrink in storage doesn't
  lower its yield, and a later sale doesn't correct it. An adjuster voids a wrong one.
- A bin with no history is empty, unless grain is taken from it before any goes in. So a farm's
  first year needs a carryover, or a measurement before harvest, for each bin of old grain.
- A pool with loads waits for the carryover of any of its bins whose opening stock is unknown or
  unconfirmed. No yield waits for such a bin that no transfer ties to the harvest. So if last year's
  unmeasured grain is moved with no record, it counts as new, and nothing is missing.
- A bin with no history needs no carryover when an unweighed transfer goes into it. So its own old
  grain can pass for what came in, and raise the harvest of the bin that gave it, unless both are
  measured before harvest.
- A report is worked out afresh, so a late or voided record changes it.
- Bought grain and seed have no record of their own. Seed can be entered as a feeding. Bought grain
  needs a bin to itself, left out of the records.
- A crop year begins on July 1, in UTC.
- Each crop has one standard moisture, in src/grain.stet. Drier grain is adjusted up, as wetter
  grain is down. Grade and packing aren't adjusted for.
- A load's weight only divides and checks a lot. The amount comes from measurements, sales and
  feedings.
- A divided record is cited by its own id, once in its span and once in each share that it's in.
- A division stays live when its record is voided, though it has no effect. Its fields can't be
  removed until an adjuster voids it too.
- A division that doesn't fit its record gets 400, even if that record is already divided.
- Loads that together come to 0 standard kg divide nothing. If they're all of a lot's loads, its
  fields are reported together, even after a division, and `joined_by` may be empty.
- `joined_by` goes by the lots as they're reported. A waiting pool may be one lot, so an unweighed
  load can be listed until its bin is measured, and not after.
- A field that's reported together with one whose pool is waiting waits too.
- A bin that's filled again after a measurement is another filled bin, with its own gain and lot,
  even if transfers put both fillings in one pool.
- If a filled bin gained nothing by its transfers' weights, those weights aren't believed, and the
  whole pool is one lot. With several fields it waits, and its weights so far go by its loads.
- A transfer with no weight has to be followed by a measurement of both bins. Until then their
  pool's yields are withheld, even if they were given before.
- Grain isn't missing in harvest while a transfer with no weight may have taken it to a bin that
  hasn't been measured since.
- In a pool with loads, a loss beyond the gains so far can be missing in harvest, as when a bin is
  emptied and refilled with less, or the filled bin isn't measured yet. So `missing_in_harvest_kg`
  can be more than `missing_kg`.
- If a pool lost grain both in harvest and outside it, a gain cancels the loss outside it first.
- Where grain that was measured after the last load is mixed with some that wasn't, a loss is of the
  grain that wasn't, up to its amount. Sales, feedings and weighed transfers take the measured grain
  first, and a transfer with no weight may have taken either.
- But whether a span's own stock is missing in harvest, in a pool with loads, goes by that stock's
  dates alone. If it was measured after the last load, it isn't, whatever was moved in on top.
- Grain that turns up before harvest among the bins of unweighed transfers stays out of the harvest,
  even if one of them lost as much of its own stock. It's then `stray_kg`.
- A bin holds one crop at a time, so a measurement or a carryover finds none of any other crop.
- A carryover is also the last measurement of the year before. A bin has one for each year.
- With no carryover or new measurement, a bin opens with what last year's records left in it.
- `carryover_kg` takes the bins of an unweighed transfer together, until both have been measured.
- A bin's measurement can't have the same time as another of its records. Otherwise, records with
  the same time are taken as loads, then transfers, then sales, then feedings, then measurements,
  each as entered.
- A record can't be dated over five minutes ahead. The fields that it names have to have its crop
  in the crop year of its date, or for a crop failure in April to June, in that year or the next.
- A buyer's receipt number can be entered once on a farm, unless it's voided. Only case and spaces
  at either end are ignored, in buyers' and bins' names too, so "A-1041" and "A 1041" are two.
- A late repeat gets its first reply even if its record has been voided since. So a record that's
  entered again on purpose needs a new key.
- A crop failure doesn't cancel a field's loads, if it has any.
- A field's year and crop can't change. It can be removed while only voided records name it.
- A field that's insured for 0 kg is uninsured land, and still takes its share.
- A report lists only the crops that have a field in its year.
- In the sheet, a field that's reported together with others has no `shortfall_kg` even if both ends
  of its range leave the same one, and there are no columns for ranges. While it waits, its `note`
  is only its `waiting_for`.
- Only a name's first character can get it an apostrophe in the sheet. So a name that has a space or
  a tab before its `=` is written as it is.
- A farm may have 1,000 bins, 10,000 fields and 50,000 records, including voided ones, over all
  years. A record may name 50 fields. Adjusters have no quota of their own, so a farmer can use up
  the records, and then nobody can enter a measurement.
- Bins, fields and records are numbered across all farms, so a gap between two of a farm's ids says
  how many the others added in between, though not whose or what.
