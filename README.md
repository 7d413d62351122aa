# Which Field Filled the Bin

A crop insurer has to know what each field produced, though its grain has since been mixed, moved,
sold or fed. This HTTP service works that out from a farm's records, which it keeps in Postgres.

- An **admin** sets up each farm, its people and its insured fields.
- A **farmer** enters the truckloads that came off the fields, the transfers between bins, and the
  sales and feedings.
- An **adjuster** measures the grain in the bins, and says how much was left from earlier years,
  which is a bin's **carryover**.
- A **reviewer** downloads a sheet of each field's yield and shortfall, and a report of the
  evidence.

Measurements, sales and feedings say how much grew, and the loads' weights divide it among the
fields. Where the records can't say what a field produced, it gets no figure, and a note says why.
A **crop year** runs from July 1 to June 30, in UTC, and is named for the year that it begins in.

It's proved that the fields' results add up exactly to the harvest. If the records are true, it's
also proved that grain counts once, and that last year's never raises the harvest. That each field
gets the right share is only tested. [What's checked](#whats-checked) has the details.

## Running a season
You need Stet, Postgres 14 or later, curl 7.82 or later, and openssl. Run `stet build` at the top of
the project, which writes tmp/main. Then paste each block below into one bash shell, in that same
folder.

The first block starts the server in the background, and waits until it's up. Unless `DATABASE_URL`
is set, it runs on a new temporary database. The ids in this example need an empty one.

```sh
export ADMIN_TOKEN=$(openssl rand -hex 16)
DATA=$(mktemp -d) kit/bin/with-database tmp/main 2>server.log &
server=$!
URL=http://127.0.0.1:${PORT:-8080}
curl -s --retry 60 --retry-connrefused --retry-delay 1 "$URL/healthz"
```

The admin adds a farm with three people and two fields, and the farmer adds a bin.

```sh
post() { curl -sS --fail-with-body "$URL$2" -H "Authorization: Bearer $1" --json "$3" $4; }
get() { curl -sS --fail-with-body "$URL$2" -H "Authorization: Bearer $1"; }
person() {  # Adds an account, assigns it to farm 1, and prints its token.
  id=$(post $ADMIN_TOKEN /accounts "{\"name\":\"$1\"}" | tr -dc 0-9)
  post $ADMIN_TOKEN /farms/1/members/$id "{\"role\":\"$2\"}" -XPUT
  post $ADMIN_TOKEN /accounts/$id/token '' | cut -d'"' -f4
}

post $ADMIN_TOKEN /farms '{"name":"Coulee Farm"}'
farmer=$(person Ann farmer); adjuster=$(person Bo adjuster); reviewer=$(person Cy reviewer)
post $ADMIN_TOKEN /farms/1/fields '{"name":"Home","year":2026,"crop":"wheat","acres":80,"insured_kg_per_acre":900}'
post $ADMIN_TOKEN /farms/1/fields '{"name":"Far","year":2026,"crop":"wheat","acres":60,"insured_kg_per_acre":900}'
post $farmer /farms/1/bins '{"name":"East"}'
```

Both fields go into that bin, on top of 20,000 kg of last year's wheat. The adjuster measures it,
the farmer later sells some, and the reviewer downloads the sheet.

```sh
post $adjuster /farms/1/carryovers '{"year":2026,"crop":"wheat","bin":1,"weight":{"kg":20000,"moisture_percent":14.5}}'
post $farmer /farms/1/loads '{"at":"2026-09-01T15:00:00-06:00","crop":"wheat","fields":[1],"bin":1,"weight":{"kg":75000,"moisture_percent":16}}'
post $farmer /farms/1/loads '{"at":"2026-09-03T15:00:00-06:00","crop":"wheat","fields":[2],"bin":1,"weight":{"kg":25000,"moisture_percent":16}}'
post $adjuster /farms/1/measurements '{"at":"2026-10-15T10:00:00-06:00","crop":"wheat","bin":1,
  "grain":{"floor":{"shape":"round","diameter_m":6},"depth_m":5,"peak_m":1.2,"test_weight_kg_per_hl":80,"moisture_percent":14.5}}'
post $farmer /farms/1/sales '{"at":"2026-12-01T09:00:00-06:00","crop":"wheat","from":{"bin":1},
  "buyer":"Prairie Mill","receipt":"A-1041","weight":{"kg":42000,"moisture_percent":14,"dockage_percent":1.5}}'
echo; get $reviewer /farms/1/harvests/2026/fields.csv
```
```csv
field,name,crop,acres,insured_kg,harvest_kg,kg_per_acre,shortfall_kg,note
1,Home,wheat,80.00,72000,76609,957.6,0,
2,Far,wheat,60.00,54000,25536,425.6,28464,
```

The bin measures 122,145 kg. Less the carryover, the harvest is 102,145 kg, and the later sale adds
nothing. Home's load was three times Far's, so Home gets three quarters. Far is 28,464 kg short of
what it's insured for.

Then the ticket turns up for a truck that was filled in both fields, which becomes record 6.

```sh
post $farmer /farms/1/loads '{"at":"2026-09-02T15:00:00-06:00","crop":"wheat","fields":[1,2],"bin":1,"weight":{"kg":8000,"moisture_percent":16}}'
echo; get $reviewer /farms/1/harvests/2026/fields.csv
```
```csv
field,name,crop,acres,insured_kg,harvest_kg,kg_per_acre,shortfall_kg,note
1,Home,wheat,80.00,72000,,,,reported_together
2,Far,wheat,60.00,54000,,,,reported_together
```

Nothing says how that load divided, so neither field has a yield of its own. The full report, from
`get $reviewer /farms/1/harvests/2026`, shows that together they're 23,855 kg short. It also gives
the least and the most that each can have grown:

    "ranges": [
      {"field":1,"least_kg":70934,"most_kg":78501,"least_shortfall_kg":0,"most_shortfall_kg":1066},
      {"field":2,"least_kg":23644,"most_kg":31211,"least_shortfall_kg":22789,"most_shortfall_kg":30356}],
    "least_shortfall_kg": 23855, "joined_by": [6], "divided_by": []

The grain cart's scale shows how the load divided. Once the adjuster enters that, each field has its
own yield again.

```sh
post $adjuster /farms/1/divisions '{"record":6,"parts":[{"field":1,"kg":3000},{"field":2,"kg":5000}],"reason":"cart scale"}'
echo; get $reviewer /farms/1/harvests/2026/fields.csv
```
```csv
field,name,crop,acres,insured_kg,harvest_kg,kg_per_acre,shortfall_kg,note
1,Home,wheat,80.00,72000,73772,922.2,0,
2,Far,wheat,60.00,54000,28373,472.9,25627,
```

Stop the server with `kill $server`. To keep real records, run tmp/main with `DATABASE_URL` set to
your own database, and an `ADMIN_TOKEN` of at least 16 bytes. It creates its tables, and listens on
127.0.0.1:8080 unless `HOST` or `PORT` says otherwise.

## Reading the sheet
`fields.csv` has a row for each of the year's fields, of every crop, in order of id, and no totals.
It's made from the report, which is worked out afresh each time, so a late or voided record changes
both. Its weights are of clean grain at the crop's standard moisture.

`field` is the id, and `insured_kg` is the field's acres times its insured level, to the nearest
kilogram. `harvest_kg`, `kg_per_acre` and `shortfall_kg` are what it produced, its yield, and how
far short of `insured_kg` it fell. Either all three are given and `note` is empty, or all three are
empty and `note` says why. **An empty cell isn't a zero.**

A field that's waiting for records has one or more of these words as its note, as in
`correction explanation`. The report lists the same words as `waiting_for`.

| `note` | What's wrong | What to enter |
|-|-|-|
| `measurement` | Some of its grain may be in a bin that hasn't been measured since it went in. | Measure each such bin, even if it's now empty. After June 30, give its next carryover. |
| `carryover` | Its grain may be in with old grain whose amount nobody has checked. | Give the carryover of each bin whose `opening_basis` in the report is `unknown` or `unconfirmed`. |
| `load_records` | Nothing says where its grain went. | Enter its loads or sales, or its crop failure. |
| `correction` | Loads went in but no new grain was found, or what was found doesn't fit the loads or the transfers. | Void the record that's wrong and enter it again, or enter the one that's missing. |
| `explanation` | Too much of its crop has turned up, or vanished in harvest, with no record. | Enter the loads, transfers, carryovers or sales behind it. |

The note is `reported_together` if the field waits for nothing, but the records can't separate it
from other fields. Its result in the report has their `combined_yield`, its range, and the
`least_shortfall_kg` that **can be paid now** on them all. `joined_by` lists the records to divide
or weigh.

- A name whose very first character is `=`, `+`, `-` or `@` gets an apostrophe in front, so that a
  spreadsheet doesn't run it. A name with a comma, a double quote or a line break is then put in
  double quotes, with its own double quotes doubled. So a row can take more than one line.
- The file is UTF-8 with no byte order mark, and its lines end in CR LF. If a name such as Côté
  looks wrong in a spreadsheet, import it as UTF-8.

### Before you pay from it
A row with no note is only as good as its records. These mistakes may leave no sign in the sheet,
and [The finer rules](#the-finer-rules) gives the limits of each check.
- **The field isn't finished.** Nothing records that it is, so a shortfall shows from its first
  counted grain.
- **A record is under the wrong crop.** Such a sale or measurement is lost to the right crop, and
  nothing need wait, though weighed loads can catch it. A measurement or a carryover of one crop
  says that its bin has none of any other. But another crop's load doesn't empty a bin, so the old
  crop's grain stays in its account, and can come off a later harvest.
- **A farmer's transfer from a bin with no history can clear an `explanation`.** If it's dated
  before the crop's first load, the grain passes for old, and no adjuster has to look at that bin.
- **Old grain was never recorded in any way.** Nothing can find it, so check each bin whose
  `opening_basis` in the report is `assumed_empty`.

## Routes
A request has its sender's token as `Authorization: Bearer`. Everyone on a farm can read all of it.
A list takes `limit`, and has a `next` to pass as `after` if there's more. Paths that begin with `…`
are under `/farms/:farm`.

| Who | Route | Body |
|-|-|-|
| admin | `POST /accounts`, `POST /farms` | `name` |
| admin | `POST /accounts/:id/token` | none. It replaces the last token |
| admin | `PUT` or `DELETE …/members/:account` | `role`: `farmer`, `adjuster` or `reviewer` |
| admin | `POST …/fields` | `name`, `year`, `crop`, `acres`, `insured_kg_per_acre` |
| admin | `PUT …/fields/:id/coverage`, `DELETE …/fields/:id` | `acres`, `insured_kg_per_acre` |
| all but reviewers | `POST …/bins` | `name` |
| farmer | `POST …/loads` | `at`, `crop`, `fields`, `bin`, `weight` if it's known |
| farmer | `POST …/transfers` | `at`, `crop`, `from_bin`, `to_bin`, `weight` if it's known |
| farmer | `POST …/sales` | `at`, `crop`, `from`, `buyer`, `receipt`, `weight` |
| farmer | `POST …/feedings` | `at`, `crop`, `from`, `weight` |
| adjuster | `POST …/measurements` | `at`, `crop`, `bin`, `grain` |
| adjuster | `POST …/carryovers` | `year`, `crop`, `bin`, and the `weight` that it held on July 1 |
| adjuster | `POST …/crop-failures` | `at`, `crop`, `field`, `cause` |
| adjuster | `POST …/divisions` | `record`, `parts`, `reason` |
| the role that enters it | `POST …/records/:id/void` | `reason` |
| everyone | `GET /farms`, `…/members`, `…/bins`, `…/fields?year=`, `…/records?year=&bin=&field=`, `…/records/:id` | |
| everyone | `GET …/harvests/:year`, `…/harvests/:year/fields.csv` | |

- `at` is when the grain moved or was measured. Records may be entered in any order.
- A crop failure may be dated from April 1 of its field's year, in UTC, to June 30 of the next. It
  belongs to its field's year. A division has no time or bin, and belongs to its record's year
  and fields. Any other record belongs to the crop year of its date.
- A division's `record` is the id of a live load, sale or feeding with a weight and several fields.
  Its `parts` give each of those a `field` and a whole `kg` over 0, and add up to the record's `kg`
  as it was entered. A record has one live division at most, and another gets `already_divided`.
- `crop` is barley, canola, corn, durum, flax, lentils, mustard, oats, peas, rye, soybeans or wheat.
- `weight` has `kg`, `moisture_percent` and, if there's any, `dockage_percent`.
- `from` is `{"bin":1}`, or `{"fields":[1]}` for grain that never went into a bin.
- `grain` is as in the season above, or its `floor` may be
  `{"shape":"rectangular","length_m":10,"width_m":4}`. `peak_m` is negative for a funnel, `hopper_m`
  is a cone below the wall, and `dockage_percent` is optional. An empty bin has a `depth_m` of 0 and
  no `hopper_m`, and a cone of grain alone is entered as `peak_m`. A `hopper_m` over 0 with a
  `depth_m` of 0 gets 400. A hopper counts as full under any other depth, and in such a measurement
  that's already saved, until that's voided.

### Sending a request again
A write that's repeated with the same `Idempotency-Key` header is done once, and gets the first
reply. A key is its sender's own, and a different request under it gets 409 `key_reused`. A repeat
has the same method, URL and body, to the byte. A write that's refused doesn't use up its key.
- **A key that entered a record never lapses.**
- Any other key lapses after 24 hours, and a repeat is then a new request. That goes for a bin, a
  void, the admin's writes, and a record that was entered before the table `record_key` was added.
- `POST /accounts/:id/token` ignores the header, and gives a new token each time.

## Reading a report
A report has `crops`, the farm's `bins`, and the `records` that it cites. Outside a record's own
`entry`, every weight is clean grain at the crop's standard moisture.

Each crop has a `harvest_kg`, and `results` that add up to it. A result with one field has a
`yield`. One with several, which the records can't separate, has only a `combined_yield`. It has
neither while it's `waiting_for` something, and its `harvest_kg` is then what's been counted so far.

A crop's harvest begins with its first load of the year, and a sale or a feeding straight from a
field counts as a load for that. `carryover_kg` is the old grain that was known to be in the bins
then. `unexplained_kg` turned up with no load behind it, and `missing_kg` left with no record.

### Spans, pools and lots
A result's `sources` point to records and to `pools`, which show the working. Grain is **uncounted**
from the time that it's loaded until a measurement finds it.
- A **span** is one bin from one measurement to the next. Its `gain_kg` is its closing measurement,
  plus what left, less what it opened with, what was moved in, and old grain that was `found`.
  If it opened by the `books` or as `unconfirmed`, its `earlier_records` lead from its
  `opening_record` to that stock.
- A **pool** is the spans that transfers connect. Its harvest is the gain of those that had
  uncounted grain, less any net loss from the others, which may have gone with the transfers.
  `stray_kg` counts with the others. It's more than could have reached a bin that no load led to.
  A span's loss of its own stock (below) is first added back to its gain.
- A **lot** is the part of that harvest which belongs to one filled bin, or to several that
  unweighed transfers mixed. Its `shares` are in proportion to the weights of its loads.

A span's `opening_basis` says how its opening stock is known.

| `opening_basis` | What the span opened with |
|-|-|
| `measured` | An adjuster measured the bin, or gave its carryover. |
| `books` | It's what earlier years' records left in the bin. |
| `unconfirmed` | It's the same, but it rests on a transfer's weight that nothing has checked. |
| `unknown` | The bin held old grain, and nothing says how much. |
| `assumed_empty` | Nothing was ever recorded in the bin. |

### Ranges
A result also has `ranges`, one for each of its `fields`, in their order. A range has the least and
the most that its field can have grown, and the shortfalls that those leave of the field's own
insured weight. It's never a yield, even if its ends meet.
- A share, sale or feeding that's the field's alone counts in both ends. One that it has jointly
  counts only in its most.
- But in a lot with unweighed loads, the weighed ones together hold 85% to 115% of their weight, up
  to the lot's, and share that in proportion. The rest belongs jointly to the fields of the
  unweighed loads. Each field gets the least and the most that this allows, rounded down and up.
- **A range trusts the loads' weights as far as a yield does,** so a wrong weight can put what a
  field grew outside it.

The result's own `least_shortfall_kg` is what the insurer can pay now: the greater of its shortfall
and the sum of its fields' least. While it waits, that's null and `ranges` is empty.

Waiting or not, `joined_by` lists its live, undivided records that name several fields, and its
unweighed loads in any lot with several fields. While a record and its division are both live, the
record counts as one for each field, with its standard weight split in proportion to the parts.
`divided_by` lists the divisions that are in effect for a result's fields.

## The finer rules
These say when a yield waits, and what each check can miss.

### Loads that disagree with their bin
A lot `disagrees_with_loads` if it differs from their total weight by over 15% of that total, and
also by over 5,000 kg. If some have no weight, it can only disagree by falling short of the others.
Its pool then waits for a `correction`, and keeps all of its weights. No lot is marked while its
pool waits for another reason. The rule has these limits:
- It doesn't say which record is wrong: a load, a transfer, a sale, a carryover or a measurement.
- It misses a smaller error, and any error in a lot whose loads all lack weights.
- It checks only the total, so one load's wrong weight can still shift grain among a lot's fields.

### Filled bins whose gains don't fit
Say that a pool's loads name several fields, and it has **several filled bins**, counting as one any
that unweighed transfers mixed. Each has its own gain, which sets its lot's proportion. That's its
spans' `gain_kg`, less `stray_kg`, with any loss of their own stock added back. The pool waits for a
`correction` if either of these holds, whether or not its loads have weights:
- Its harvest differs from the sum of those gains by over 5% of that harvest, and also by over
  5,000 kg.
- One of those gains is 0 or less. The whole pool is then shown as one lot.

Neither changes a weight or marks a lot, or is added while the pool waits for a `measurement` or a
`carryover`. To settle them, void the transfer whose weight was wrong, and enter it with its true
weight or with none. Or enter the missing sale, feeding or transfer, or have an adjuster correct a
measurement or a carryover. The limits are:
- They don't say which record is wrong, and they hold up all of the pool's fields.
- A smaller difference is still shared among all the lots, whichever bin it arose in.
- They miss errors that cancel in the sum and leave each gain over 0, such as a wrong weight between
  two filled bins. Only weighed loads can catch those.
- They don't check a pool with one field or one filled bin, whose harvest still bears any loss.

### Grain that turns up
Old grain that turns up before harvest is carryover. But if it turns up after a transfer, a wrong
weight may have put it in two bins' accounts, so it's also that span's `doubted_kg`. That's
unexplained as far as old grain came off the pool's harvest. To settle it, correct the weight or
give the bin's carryover.

A span that opened as `measured` or by the `books` has a **known stock**. If over 5,000 kg in all is
`found` in it before the crop's first load, or in a year with no loads, then all of that is
unexplained, as it would be after that load, and none is `doubted_kg`. To settle it, enter the load
or transfer that brought it, or give or correct the bin's carryover. The limits are:
- No other weight changes, so what's still in the bin at the first load is in `carryover_kg` too.
- Up to 5,000 kg in each span passes for old grain, and so does any amount in a span that opened
  another way. A transfer from a bin with no history can therefore account for it.
- In a pool with no loads, the pool's losses cancel it.
- Among bins that unweighed transfers mix, it may be `found` in another's span, or be `stray_kg`.

### An earlier year's transfers
A bin opens as `unconfirmed`, and not by the `books`, if it gave or got a transfer of that crop
since its last measurement or carryover, or ever, if it has had neither. Its `opening_kg` still
counts in `carryover_kg` and in missing grain, but a pool with loads and such a span waits for
`carryover`. A measurement before the bin's first load or transfer of the year also ends the wait.
The limits are:
- The pool waits even if the transfer's weight was right.
- The weights of an earlier year's sales and feedings are believed, and so is a lack of records.

### A bin that loses its own stock
If a span took no load and gave no transfer, its **own stock** is its `opening_kg`, less `sold_kg`
and `fed_kg`. In a pool with loads, whatever its closing measurement lacks of that never comes off
the harvest, and no gain cancels it. It's in `missing_kg`, and in `missing_in_harvest_kg` if the
dates below put it there. The limits are:
- The rest of its loss, up to what it was given, still comes off, since that may never have moved.
- So does any loss from a span that took a load, or gave a transfer however small.
- If the stock really went into a filled bin with no record, it counts there as new grain. Only
  that bin's loads, or the 5% below, can then withhold the yield.

### Grain that goes missing in harvest
Grain that leaves one bin with no record may be counted again in another. So `missing_in_harvest_kg`
is the grain, old or this year's, that the records put in a bin at some time between the crop's
first and last loads, and that the measurement which should next have found it shows gone. A sale or
a feeding straight from a field counts as a load here. The crop's yields wait for an `explanation`
while that plus `unexplained_kg` is over 5% of its harvest. The rule has these limits:
- A loss is left out as far as it comes off its pool's harvest, or a gain in that pool cancels it.
  In a pool with loads, neither happens to a span's own stock.
- A loss that was found before the first load withholds nothing.
- Nor does the later loss of grain that was measured after the last load.
- A year's report sees no measurement after June 30, except a carryover.
- A year's report believes its own transfers' weights until the bin that each left is measured in
  that year. So **an adjuster should measure all of a crop's bins at one visit.**

## What's checked
`stet prove --thorough` checks the proofs, and `stet test --thorough --scripts` runs the tests.

### Proved of each crop's report
These proofs start from a crop's records once they're in order, in standard weights and divided. The
claims are on `reconstruct`, in src/harvest.stet. **None of them says that a field gets the right
share of its crop's harvest.** That's only tested.

These hold whatever the records say:
- The results add up exactly to the harvest, and each field is in one result.
- Fields that share an undivided load, sale or feeding are in the same result, and a field that's
  reported with others has no yield of its own.
- A result has no yield, single or combined, if one of its fields has no records that year, or has a
  share in a pool that's waiting.
- A pool waits if one of its lots is too far from its loads. Just those lots are marked, and none is
  in a pool with no harvest. That a lot is set against the loads that it cites is only tested.
- A pool that has a lot waits for `carryover` if one of its spans is `unknown` or `unconfirmed`.
- A crop has no yield while its `unexplained_kg` and `missing_in_harvest_kg` come to over 5% of its
  harvest. Up to 5%, and with no pool waiting, each result whose fields all have records has one.
- Say that a bin is measured twice, with no load or transfer between. Any extra grain that the
  second measurement finds is unexplained, if it's after the crop's first load or the extra is over
  5,000 kg. Any that it finds gone in harvest is missing in harvest. What else those two weights
  count, such as a sale of more than a bin held, is only tested.
- A yield is its result's harvest over its acres. That, the insured level and the insured weight
  are each rounded once, and the shortfall is what the harvest lacks of the insured weight.
- A result that waits has no ranges and no least shortfall. Any other has a range for each field,
  whose shortfalls are what its ends lack of that field's insured weight. The result's least
  shortfall is the greater of its own shortfall and the sum of its fields' least.

These hold if the records are true, as src/truth.stet defines that:
- The crop's harvest is never more than grew this year. It's exactly that if no pool is waiting, or
  if pools wait only for lots that disagree with their loads. So grain counts once, however it's
  measured, moved or sold, and last year's never raises the harvest.
- Say that each bin was also measured after its last movement before July 1, and again after its
  last of this year. Then no pool waits except for such a lot, and nothing is unexplained or
  missing.

Records are true if all of these hold. A load's weight may still be wrong, and a load or a transfer
may have none.
- Each bin began empty, or **the carryover or measurement that its year opens from is exact.** One
  that's too low does raise the harvest.
- Every movement is recorded, no grain shrinks or spoils, and no bin gave more than it held.
- This year's measurements are exact, and so are all weights of sales, feedings and transfers.

### Proved of each crop's rows in the sheet
These start from the same records, and end before the rows are sorted and written out. The claims
are in src/sheet.stet and src/proofs/sheet.stet.
- Each field has exactly one row, with its own insured weight.
- A row has the harvest, yield and shortfall of its field's result, if that has a `yield`. Otherwise
  it has none of them, and has the result's `waiting_for`, or if that's empty, `reported_together`.
- A row's yield and shortfall are on its field's own acres and insured weight. A field with no
  records has no figures, and nor has one that shares an undivided record with another.

### Proved of single steps
- A bin's grain weighs its volume times its test weight, to the nearest kilogram, with pi as
  355/113. A standard weight has the same clean dry matter as the grain, to the nearest kilogram.
- A split by weights gives each part its proportion, to within a kilogram. That a lot is split by
  its own loads' weights is only tested.
- One load with no weight puts all of its lot's fields in one share.
- If a lot with unweighed loads weighs what its loads truly did, and the others' weights are true,
  then what each field put in it is within the ends that it gets for that lot. That those ends are
  no wider than the rule allows is only tested.
- Even if the records are wrong, a pool with no loads has no harvest. Otherwise its harvest is at
  most what its spans with uncounted grain held and gave, less what they opened with and were given,
  leaving out any loss of their own stock.
- When a pool's harvest is added up, a span that took no load and gave no transfer takes off no more
  than was moved into it or found in it, however little its measurement shows.
- A pool waits if its loads name several fields, and its several filled bins' gains don't fit its
  harvest, or one is 0 or less. Which spans make up each filled bin, and its gain, are only tested.
- A span of known stock excuses no more than 5,000 kg of what's `found` in it for coming before
  harvest. That the rest reaches the crop's `unexplained_kg` is only tested, except as above.
- A span that's open at the year's end, and had a transfer, leaves its bin `unconfirmed` or
  `unknown`. So does one that opened that way.
- The check of a record's role passes only adjusters for measurements, carryovers, crop failures and
  divisions, and only farmers for the rest.

### Checked as it runs
The database refuses these, whichever route or program tries them:
- To erase a record, change it or un-void it.
- To enter or void a record in the name of anyone but its farm's farmer or adjuster, by its kind.
- To enter a record whose fields aren't its farm's, with its crop and year, or to remove a field
  that a live record names, or to change a field's farm, crop or year.
- A second live record with the same `receipt_key`. Working out a sale's key is only tested.
- A division whose parts aren't its record's fields or don't add up to its weight, or a second live
  division of one record.

Each report also checks that its records are in order of year, and fails if they aren't.

### Only tested
A pretend farm with two crops grows them for three years, and its paperwork is shuffled. Its reports
are set against what it truly grew, which tests these:
- Each field gets its own share, fields are kept apart where the records allow it, and
  `carryover_kg` is right.
- Saved records become the right history for each crop. That covers their order, voiding, a
  carryover's year, and a bin that changes crop.
- With true records and weights, what each field grew is within its range.
- The right records count as divided, and true divisions give each field what it grew. Any others
  change nothing that a crop, a pool or a lot weighs, and no pool's wait.
- `joined_by` and `divided_by` list the right records.
- An opening stock can be worked out from the records that the report cites.
- A crop failure changes no other year's report.
- With true records, any figure in the sheet is what its field truly grew or lacks.

A pretend farm with one crop also guesses at weights, and moves and loses grain with no record. It
tests these:
- When this year's transfers have wrong weights, and all bins are measured, the harvest is never
  more than grew, and unless a pool waits, what it lacks is unexplained. The same goes for last
  spring's. With true records this year, no earlier year's transfer gives a wrong yield.
- A large find in a span of known stock is unexplained whether it comes before the first load or
  after, where there are sales and transfers, and it changes no other weight.
- A pool with a harvest waits only for its loads or its gains. Where several fields fill its bins,
  no field's yield is further under what was measured in a bin of its own than the 5% or 5,000 kg
  that the gains may be out.
- A lot that disagrees changes no weight, and holds up no result without a share in its pool.
- A span's loss of its own stock is missing, is missing in harvest by its dates, and otherwise
  leaves each result as a recorded feeding would.
- Old grain with no carryover stays out of the harvest, if the weights are true and every bin that
  holds any is measured just before the first load.
- A great heap of old grain stays out of it too, in a bin that no load led to. The limit behind
  `stray_kg` is loose, and grows with each unweighed transfer.
- Once all bins are measured, a loss in harvest counts in full, whatever was moved or measured
  between the loads. No yield then rests on a harvest of which over 5% didn't grow that year.

Other tests, most of them on the running server, check these:
- The sheet has every crop's rows, in order, with each cell written as above. Other CSV readers find
  one row for each field, whatever its name, and the same figures as in the report.
- A bin that's entered as empty adds no grain.
- A key that entered any kind of record gets the replies of its first day, however late.
- A record may have only the dates that are given above.
- Farms are kept apart. One test tries each route on another farm's data. Another runs a scene with
  a second farm and without it, and the first farm's farmer and adjuster have to get the same
  replies and refusals. That leaves out timing, and gaps in ids (NOTES.md).
- Each route takes only the right callers, a report reads the right rows, and retries and races
  enter nothing twice.
- The season above runs as it's shown, and farms that are at their quotas get their reports. One of
  those scripts, slow/most_divided.py, is run by hand.
