# Reviews

## 2027-01-08, of 5dc0dd7
Below, Home and Far are 2026 wheat fields of 160 acres, each insured for 144 t. Grain is clean and
at 14.5%. A load is unweighed unless its weight is given. Each case was run on a new farm.

### Bug: a bin that the adjuster found empty can fill up unnoticed, and the shortfall is payable
In each input, the adjuster enters a 2026 carryover of **0 kg** for X, the farm's only bin.

| | Then | Home's figures in the sheet | `carryover_kg` |
|-|-|-|-|
| a | Aug 25: 140 t is sold from X. Sep 1: 10 t is sold straight from Home. Oct 15: X measures 0 | `10000,62.5,134000,` | 0 |
| b | Oct 15: X measures 140 t. Oct 20: 10 t is sold straight from Home | `10000,62.5,134000,` | 140000 |
| c | Aug 1: Home's crop failure. Aug 5: X measures 0. Oct 15: X measures 140 t | `0,0.0,144000,` | null |

**The right answer** is 140,000 `unexplained_kg`, and no figures, with the note `explanation`. The
records say that the farm had no old wheat on July 1, so the 140 t can't be last year's. README.md
says that `unexplained_kg` "turned up with no load behind it", and rule 7 gives no yield while that's
over 5% of the harvest. It also says that *old* grain that turns up before harvest is carryover, but
none of its limits says that this overrides an adjuster's carryover.

**The program** gave Home a yield and a shortfall of 134 or 144 t, with an empty `note` and
`unexplained_kg` 0. In a and c, the 140 t is in none of the crop's totals, and shows only as a span's
`found_kg`. Case a takes just one forgotten load: with Home's load into X on Aug 20, and X measured
empty after the sale, Home has 150 t and no shortfall. And the farmer's own dates decide it: with
the 10 t sale on Aug 24 in a, or on Oct 10 in b, Home does wait for an `explanation`.

### Gaps for the owner to decide
README.md or NOTES.md names each of these, so they aren't counted as bugs. In 1 to 9, the sheet has
figures that can be wrong, with an empty `note`. Should any of them wait, or carry a warning?

1. **A loss comes off the harvest if its bin gave any transfer.** A has a carryover of 50 t, and gives
   X 1 t. Home loads X. X measures 151 t, and A 0. If A's other 49 t was fed with no record, Home grew
   150 t, but it gets 101 t and is 43 t short.
2. **Last year's books are believed.** X measured 100 t in October 2025, and its sale was never
   entered. Home loads it in 2026, and it measures 160 t. Home gets 60 t, and is 84 t short.
3. **A measurement under the wrong crop empties the bin.** Home loads X, 30 t is sold from it, and its
   other 120 t is measured as durum. Home gets 30 t, and is 114 t short. With no durum field, the
   120 t is in no crop's figures.
4. **A transfer's wrong weight moves grain between fields.** Home loads X and Far loads Y, 100 t each.
   A transfer of 10 t from Y to X is typed as 100 t. X measures 110 t, and Y 90 t. Home gets 10 t, and
   Far 190 t. Weighed loads catch that, but not this: X and Y each give Z "50 t", and Y's was 70 t.
   Home gets 111,111 kg, though its own load, transfer and bin all agree on 100 t.
5. **Grain counts twice if bins are measured on different days.** X measures Home's 100 t on Oct 15.
   It's moved with no record onto Far's 60 t in Y. On Oct 30, Y measures 160 t and X 0. Far gets 160 t,
   so its shortfall of 84 t is lost. The 100 t is in `missing_kg`, which the sheet doesn't show.
6. **Old grain raises a harvest.** X's carryover of 50 t is moved to Y with no record, and X measures 0
   on Aug 20. Home then loads Y, which measures 150 t. Home gets 150 t, and grew 100 t. The same
   happens, with nothing missing, if the 50 t was in a bin with no history.
7. **A field's missing loads go to its neighbour.** Both fill X, which measures 200 t, but only Home's
   load is entered. Far waits for `load_records`, and Home gets a yield on all 200 t.
8. **An error under 15% is paid.** Home's 150 t and Far's 50 t go into X, which measures 200 t. Far's
   loads are entered with 25 t too much, as by a repeat with no key. Home gets 133,333 kg, and is
   10,667 kg short.
9. **One receipt counts twice** as "A-1041" and "A 1041". A 70 t sale from Home gives it 140 t.
10. **Fields that are reported together have nothing to pay from in the sheet** (NOTES.md's open
    question). One shared load of 1 t left Far's row empty, though its least shortfall was 84 t.
11. **A name such as a tab and then `=1+1` gets no apostrophe,** as the ticket has it. Only the admin
    names fields.

### Tried, with no bug found
- About 4,500 random farms through HTTP, each with two crops, three years and shuffled paperwork.
  Half had true records and some divisions: every yield was what grew, and every range held it. The
  rest had wrong and missing records. No call failed, the results added up, every record that a span
  cites was in the report, and each sheet agreed with its report.
- Odd names, numbers and times, including NUL, line breaks, leap seconds and the edges of July 1.
  Paging through a farm's lists.
- A stranger, a removed member, another farm's ids, 32 repeats of one key from 16 callers, and races
  among a load, its field's removal, a measurement and one receipt twice. A restart.
- Changing, deleting, un-voiding and truncating records in SQL, which the database refused.
- Four farms of 50,000 records: all measurements of twelve crops, all loads into one bin, and two of
  transfers back and forth. Each report and sheet took 0.3 to 2.1 s.
