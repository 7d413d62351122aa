# Notes

## Open questions
None.

## Rules that must always hold
1. Grain that's measured in a bin, and later sold, fed, moved or measured again, counts once.
2. The fields' shares add up exactly to the farm's harvest.
3. Last year's grain never raises this year's harvest. So grain that no load leads to isn't counted.
4. No field is given an invented yield. Fields that the records can't separate, such as those that
   share a record with no live division, are reported together. None has a yield of its own, even if
   its range's ends meet, and nor has a field whose records are missing.
5. Evidence is never changed or erased, and only adjusters say what stands in a bin.
6. Nobody sees or changes a farm that they aren't assigned to.
7. No yield is given while the grain that's unexplained or missing in harvest is over 5% of the
   crop's harvest. A true measurement between the first and last loads never hides a later loss from
   that, and over 5,000 kg found in a span of known stock is never excused for coming before
   harvest.
8. No yield, single or combined, rests on a pool whose records contradict each other. They do if a
   lot disagrees with its loads. Where several fields filled several of its bins, they also do if
   one of those gained nothing, or their gains are over 5% and 5,000 kg from its harvest.
9. No yield rests on an opening stock that only an earlier year's transfer weight vouches for.
10. A bin that took no load and gave no transfer never lowers a harvest by losing its own stock.
11. If the records and their weights are true, what each field grew is within its range.
12. A division only moves grain among fields. It never changes what a crop, a pool or a lot weighs,
    or whether a pool waits.
13. The sheet has exactly one row for each of the year's fields, whatever its name, and never
    disagrees with a report of the same records.
14. A repeat with the same key never enters a second record, however late.

## Other rules
These are the rules that neither SPEC.md nor README.md gives.

### Records
- A record can't be dated over five minutes ahead. The fields that it names have to have its crop,
  in the crop year that it belongs to.
- A bin's measurement can't have the same time as another of its records. Otherwise, records with
  the same time are taken as loads, then transfers, then sales, then feedings, then measurements,
  each as entered.
- A bin has one carryover for each year, which is also its last measurement of the year before.
- A buyer's receipt number can be entered once on a farm, unless it's voided, so one receipt can't
  cover two bins. Only case and spaces at either end are ignored, in buyers' and bins' names too, so
  "A-1041" and "A 1041" are two.
- A late repeat gets its first reply even if its record has been voided since. So a record that's
  entered again on purpose needs a new key.
- A division that doesn't fit its record gets 400, even if that record is already divided.
- A division stays live when its record is voided, though it has no effect. Its fields can't be
  removed until an adjuster voids it too.
- Bought grain and seed have no record of their own. Seed can be entered as a feeding. Bought grain
  needs a bin to itself, left out of the records.
- A farm may have 1,000 bins, 10,000 fields and 50,000 records, including voided ones, over all
  years. A record may name 50 fields. Adjusters have no quota of their own, so a farmer can use up
  the records, and then nobody can enter a measurement.
- Bins, fields and records are numbered across all farms, so a gap between two of a farm's ids says
  how many the others added in between, though not whose or what.

### The harvest
- Each crop has one standard moisture, in src/grain.stet. Drier grain is adjusted up, as wetter
  grain is down. Grade and packing aren't adjusted for.
- The first measurement after a bin is filled stands, so that grain's shrink in storage doesn't
  lower its yield, and a later sale doesn't correct it. An adjuster voids a wrong one.
- A bin that's filled again after a measurement is another filled bin, with its own gain and lot,
  even if transfers put both fillings in one pool.
- If a filled bin gained nothing, its whole pool is one lot even when it has just one field. That
  lot's shares go by its loads.
- A transfer with no weight has to be followed by a measurement of both bins. Until then their
  pool's yields are withheld, even if they were given before, and no grain that the transfer may
  have taken to an unmeasured bin is missing in harvest.
- A crop failure doesn't cancel a field's loads, if it has any.

### Old grain
- A bin with no history is empty, unless grain is taken from it before any goes in. So a farm's
  first year needs a carryover, or a measurement before harvest, for each bin of old grain. Nothing
  asks for one when an unweighed transfer goes into such a bin. Its own old grain can then pass for
  what came in, and raise the giving bin's harvest, unless both are measured before harvest.
- No yield waits for an `unknown` or `unconfirmed` bin that no transfer ties to the harvest. So if
  last year's unmeasured grain is moved with no record, it counts as new, and nothing is missing.
- `carryover_kg` takes the bins of an unweighed transfer together, until both have been measured.
- Grain that turns up before harvest among the bins of unweighed transfers stays out of the harvest,
  even if one of them lost as much of its own stock. It's then `stray_kg`.

### Missing grain
- In a pool with loads, a loss beyond the gains so far can be missing in harvest, as when a bin is
  emptied and refilled with less, or the filled bin isn't measured yet. So `missing_in_harvest_kg`
  can be more than `missing_kg`.
- If a pool lost grain both in harvest and outside it, a gain cancels the loss outside it first.
- Where grain that was measured after the last load is mixed with some that wasn't, a loss is of the
  grain that wasn't, up to its amount. Sales, feedings and weighed transfers take the measured grain
  first, and a transfer with no weight may have taken either. But in a pool with loads, a span's own
  stock goes by its own dates alone. If it was measured after the last load, it isn't missing in
  harvest, whatever was moved in on top.

### Results
- A report lists only the crops that have a field in its year.
- A field that's insured for 0 kg is uninsured land, and still takes its share.
- A field that's reported together with one whose pool is waiting waits too.
- Loads that together come to 0 standard kg divide nothing. If they're all of a lot's loads, its
  fields are reported together, even after a division, and `joined_by` may be empty.
- `joined_by` goes by the lots as they're reported. A waiting pool may be one lot, so an unweighed
  load can be listed until its bin is measured, and not after.
- A divided record is cited by its own id, once in its span and once in each share that it's in.
