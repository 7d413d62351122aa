# Reviews
The three bugs below are fixed, as are gaps 13 and 19, and the owner has settled gap 10. README.md
has the rules that hold today.

## 2027-01-08, of 5dc0dd7
Below, Home and Far are 2026 wheat fields of 160 acres, each insured for 144 t. Grain is clean and
at 14.5%. A load is unweighed unless its weight is given. Each case was run on a new farm.

### Bug: a bin that the adjuster found empty can fill up unnoticed, and the shortfall is payable
In each input, the adjuster enters a 2026 carryover of **0 kg** for X, the farm's only bin.

| | Then | Home's figures in the sheet | `carryover_kg` |
|-|-|-|-|
| a | Aug 25: 140 t is sold from X. Sep 1: 10 t is sold straight from Home. Oct 15: X measures 0 | `10000,62.5,134000,` | 0 |
| b | Oct 15: X measures 140 t. Oct 20: 10 t is sold straight from Home | `10000,62.5,134000,` | 140000 |
| c | Aug 1: Home's crop failure. Aug 5: X measures 0. Oct 15: X measures 140 t | `0,0.0,144000,` | null |

**The right answer** is 140,000 `unexplained_kg`, and no figures, with the note `explanation`. The
records say that the farm had no old wheat on July 1, so the 140 t can't be last year's. README.md
says that `unexplained_kg` "turned up with no load behind it", and rule 7 gives no yield while that's
over 5% of the harvest. It also says that *old* grain that turns up before harvest is carryover, but
none of its limits says that this overrides an adjuster's carryover.

**The program** gave Home a yield and a shortfall of 134 or 144 t, with an empty `note` and
`unexplained_kg` 0. In a and c, the 140 t is in none of the crop's totals, and shows only as a span's
`found_kg`. Case a takes just one forgotten load: with Home's load into X on Aug 20, and X measured
empty after the sale, Home has 150 t and no shortfall. And the farmer's own dates decide it: with
the 10 t sale on Aug 24 in a, or on Oct 10 in b, Home does wait for an `explanation`.

### Gaps for the owner to decide
README.md or NOTES.md names each of these, so they aren't counted as bugs. In 1 to 9, the sheet has
figures that can be wrong, with an empty `note`. Should any of them wait, or carry a warning?

1. **A loss comes off the harvest if its bin gave any transfer.** A has a carryover of 50 t, and gives
   X 1 t. Home loads X. X measures 151 t, and A 0. If A's other 49 t was fed with no record, Home grew
   150 t, but it gets 101 t and is 43 t short.
2. **Last year's books are believed.** X measured 100 t in October 2025, and its sale was never
   entered. Home loads it in 2026, and it measures 160 t. Home gets 60 t, and is 84 t short.
3. **A measurement under the wrong crop empties the bin.** Home loads X, 30 t is sold from it, and its
   other 120 t is measured as durum. Home gets 30 t, and is 114 t short. With no durum field, the
   120 t is in no crop's figures.
4. **A transfer's wrong weight moves grain between fields.** Home loads X and Far loads Y, 100 t each.
   A transfer of 10 t from Y to X is typed as 100 t. X measures 110 t, and Y 90 t. Home gets 10 t, and
   Far 190 t. Weighed loads catch that, but not this: X and Y each give Z "50 t", and Y's was 70 t.
   Home gets 111,111 kg, though its own load, transfer and bin all agree on 100 t.
5. **Grain counts twice if bins are measured on different days.** X measures Home's 100 t on Oct 15.
   It's moved with no record onto Far's 60 t in Y. On Oct 30, Y measures 160 t and X 0. Far gets 160 t,
   so its shortfall of 84 t is lost. The 100 t is in `missing_kg`, which the sheet doesn't show.
6. **Old grain raises a harvest.** X's carryover of 50 t is moved to Y with no record, and X measures 0
   on Aug 20. Home then loads Y, which measures 150 t. Home gets 150 t, and grew 100 t. The same
   happens, with nothing missing, if the 50 t was in a bin with no history.
7. **A field's missing loads go to its neighbour.** Both fill X, which measures 200 t, but only Home's
   load is entered. Far waits for `load_records`, and Home gets a yield on all 200 t.
8. **An error under 15% is paid.** Home's 150 t and Far's 50 t go into X, which measures 200 t. Far's
   loads are entered with 25 t too much, as by a repeat with no key. Home gets 133,333 kg, and is
   10,667 kg short.
9. **One receipt counts twice** as "A-1041" and "A 1041". A 70 t sale from Home gives it 140 t.
10. **Fields that are reported together have nothing to pay from in the sheet** (NOTES.md's open
    question). One shared load of 1 t left Far's row empty, though its least shortfall was 84 t.
11. **A name such as a tab and then `=1+1` gets no apostrophe,** as the ticket has it. Only the admin
    names fields.

### Tried, with no bug found
- About 4,500 random farms through HTTP, each with two crops, three years and shuffled paperwork.
  Half had true records and some divisions: every yield was what grew, and every range held it. The
  rest had wrong and missing records. No call failed, the results added up, every record that a span
  cites was in the report, and each sheet agreed with its report.
- Odd names, numbers and times, including NUL, line breaks, leap seconds and the edges of July 1.
  Paging through a farm's lists.
- A stranger, a removed member, another farm's ids, 32 repeats of one key from 16 callers, and races
  among a load, its field's removal, a measurement and one receipt twice. A restart.
- Changing, deleting, un-voiding and truncating records in SQL, which the database refused.
- Four farms of 50,000 records: all measurements of twelve crops, all loads into one bin, and two of
  transfers back and forth. Each report and sheet took 0.3 to 2.1 s.

## 2027-01-08, a second review, of 2b0ca32
The program is the same as above, and so are Home, Far and the grain. The bug above is still open.

### Bug 1: old grain that went into one bin comes off another bin's field, which is paid for it
The 2026 carryovers are 50 t for A, and 0 for X and Y.
- Aug 1: all of A is moved to X, and the farmer guesses **10 t**. That's the only wrong figure.
- Sep 1: Home puts a weighed 150 t into X, and Far a weighed 150 t into Y.
- Sep 5: 5 t is moved from Y to X.
- Oct 15: A measures 0, X 205 t and Y 145 t.

**The right answer** is 150 t for each field and no shortfall, or else a wait. Y began empty, took
only Far's load, and was given nothing. So whatever either transfer weighed, Far grew at least the
145 t that the adjuster found in Y, and it's insured for 144 t. The spec has last year's grain
removed and the rest apportioned by load records. README.md lets A's loss come off the *pool's*
harvest, as it "may have gone with the transfers", but no transfer leads from A to Y.

**The program** gave these rows, though the report shows Y's `gain_kg` as 150000:

    1,Home,wheat,160.00,144000,167647,1047.8,0,
    2,Far,wheat,160.00,144000,132353,827.2,11647,

With unweighed loads, 200 t in A and 355 t in X, Far got 91,837 kg and was 52,163 kg short, again
with no note. Without the true transfer of Sep 5, or with no weight on the one of Aug 1, both
fields get 150 t. This differs from gap 4 above, where the records can't say which weight is wrong.

### Bug 2: a repeat with the same key is entered again after a day
The farmer posts a feeding of 80 t straight from Home with an `Idempotency-Key`, and sends the same
request 25 hours later, as a phone might that lost the reply and then its signal.

**The right answer** is the first reply and one record. README.md says that such a write "is done
once", and neither it nor NOTES.md gives a time limit.

**The program** answered 201 with a new id. Home went from 80 t to 160 t, and its shortfall from
64 t to 0, with no note. For that run, I moved the stored key's times back 25 hours. On a test's
simulated clock, with nothing else touched, a load was kept once at 23 hours and twice at 25.

### More gaps for the owner to decide
README.md or NOTES.md allows each of these. In 12 to 19, the sheet's `note` is empty.

12. **A farmer alone can clear an `explanation`.** Home's weighed 10 t is measured in X. Z has a
    carryover of 0 and measures 140 t on Oct 15, so Home waits. The farmer adds a bin Q, and a
    transfer of 140 t from Q to Z on July 5. Home is then 134 t short, `carryover_kg` is 140000, and
    nobody has to look at Q. A June 20 transfer does it too, with Q and Z both measured empty in May
    and no carryovers. Is that what rules 5 and 10 mean to allow?
13. **One filled bin that gained nothing turns off the check of each bin against its loads.** Home
    puts a weighed 150 t into X, and Far a weighed 25 t into Y. X gives Y 1 t, and measures 149 t.
    If Y measures 2 t, both wait for a `correction`. If it measures 0, which is further off, Far
    gets 21,286 kg of Home's grain and Home is 16,286 kg short. Or say that X and Y measure 159 t and
    41 t, against loads of 100 t each and that transfer, and so wait. Add a third bin, which got 1 t
    from Home and 1 t from X and measures 1 t, and the fields get 101 t and 100 t.
14. **A shortfall is given before the field is finished.** Nothing records that a harvest is over.
    After Home's first 10 t, sold from the field or measured in a bin, it's 134 t short.
15. **Measuring the bin that a transfer left doesn't always check its weight.** A's carryover of
    100 t goes to X and W, as "50 t" each, but truly 80 t and 20 t. Home puts 100 t into X. A measures
    0 and X 180 t. Home gets 130 t until W is measured too, and nothing asks for that.
16. **A sale under the wrong crop is lost.** Home loads X, 120 t is sold from it as durum, and X
    measures 30 t of wheat. Home is 114 t short. With no durum field, no figure shows the sale.
17. **Another crop's load doesn't empty a bin.** X has a carryover of 50 t of wheat. Canola is loaded
    into it and sold in August. Home then loads it, and it measures 150 t. Home gets 100 t.
18. **A bin's unrecorded loss comes off the harvest, up to what the bin was given.** B's carryover of
    50 t is fed with no record. Home puts 150 t into X, which gives B 50 t. X measures 100 t, and B
    50 t. Home is 44 t short, and nothing is missing.
19. **An empty hopper bin can count as grain.** README.md says that an empty bin has a `depth_m` of
    0, and that `hopper_m` is "a cone below the wall". Entered so, a bin 6 m across with a 3 m hopper
    added 22,619 kg to Home. `hopper_m` has to be 0 too, which README.md doesn't say.
20. **The worse the crop, the less it takes to hold up its claim.** Home grew 20 t. Another bin's
    carryover of 300 t measures 302 t in October, which is 0.7% off, and Home waits for an
    `explanation`.
21. **One receipt can't cover two bins.** Its second sale gets `duplicate_receipt`, so the farmer has
    to alter the number or enter a transfer that didn't happen.

### Tried, with no bug found
- 2,000 random farms with true records, and measurements up to 2% off. No figure was further from
  what grew than those errors add up to. About 3% of the results that had records waited.
- Misspelt, doubled, null and too precise JSON members, times under a microsecond apart, the years
  2000 and 2100, and one key for another farm, body or caller, or after its caller was removed.
- Two copies of the server on one database, and 1,800 keyed loads from 12 callers, while one copy
  was killed and the database's connections were cut, four times each. Each load was kept once.
  Of the same division or measurement sent to both copies at once, one was kept.
- An upgrade from the first version's database (7ca77cc), with each kind of record that it had, and
  with another time zone and date style. The records were unchanged, and an old load could be divided.
- Three more farms of 49,900 records: a chain of filled bins and weighed transfers, 26 years of
  twelve crops, and a summer of unweighed transfers. No report or sheet took over 1.0 s, or over
  1.5 s with 16 sheets at once.
