#!/bin/sh
# Runs README.md's season as it's written, and checks its sheets and reports. Then restarts the server.
set -e
project=$(cd "$(dirname "$0")/.." && pwd)
mkdir tmp
ln -s "$PROGRAM" tmp/main
ln -s "$project/kit" kit

# Each fenced block becomes a file, such as 1.sh or 1.csv. The sheet's lines end in CR LF.
awk '
  /^```/ { kind = substr($0, 4); file = kind ? ++count[kind] "." kind : ""; next }
  file { printf "%s%s\n", $0, (kind == "csv" ? "\r" : "") > file }
' "$project/README.md"
[ ! -e 6.sh ]

trap 'kill $server; wait' EXIT
. ./1.sh >/dev/null
. ./2.sh >/dev/null
for stage in 1 2 3; do
  . ./$((stage + 2)).sh >printed.txt
  tail -n 3 printed.txt | cmp - $stage.csv
  get "$reviewer" /farms/1/harvests/2026 >report$stage.json
done

python3 - <<'CHECK'
import json

(wheat,), (joined,), (divided,) = (json.load(open(f"report{stage}.json"))["crops"] for stage in (1, 2, 3))
assert (wheat["harvest_kg"], wheat["carryover_kg"]) == (102145, 20000), wheat
found = [(result["harvest_kg"], result["yield"]["shortfall_kg"]) for result in wheat["results"]]
assert found == [(76609, 0), (25536, 28464)], found

result, = joined["results"]
ranges = [list(each.values()) for each in result["ranges"]]
assert ranges == [[1, 70934, 78501, 0, 1066], [2, 23644, 31211, 22789, 30356]], ranges
assert result["combined_yield"]["shortfall_kg"] == result["least_shortfall_kg"] == 23855, result
assert (result["joined_by"], result["divided_by"]) == ([6], []), result

found = [result["harvest_kg"] for result in divided["results"] if result["yield"]]
assert found == [73772, 28373], found
CHECK

# DATABASE_URL is set here, so the server comes back on the same database.
kill $server
wait $server || true
. ./1.sh >/dev/null
get "$reviewer" /farms/1/harvests/2026 | cmp - report3.json
