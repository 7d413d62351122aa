#!/bin/sh
# Runs README.md's example, as it's written, against the built server, and then restarts the server.
set -e
export ADMIN_TOKEN=a-token-only-for-this-test

start() {
  "$PROGRAM" 2>>server.log &
  server=$!
  curl -fsS --retry 60 --retry-connrefused --retry-delay 1 "$URL/healthz" >/dev/null 2>&1
}

trap 'kill $server; wait' EXIT
start
sed -n '/^```sh$/,/^```$/p' "$(dirname "$0")/../README.md" | grep -v '^```' >example.sh
. ./example.sh >replies.txt
grep '^{"year"' replies.txt >reports.jsonl

python3 - <<'CHECK'
import json

(wheat,), (joined,), (divided,) = (json.loads(line)["crops"] for line in open("reports.jsonl"))
assert (wheat["harvest_kg"], wheat["carryover_kg"]) == (102145, 20000), wheat
found = [(result["harvest_kg"], result["yield"]["shortfall_kg"]) for result in wheat["results"]]
assert found == [(76609, 0), (25536, 28464)], found

result, = joined["results"]
ranges = [list(each.values()) for each in result["ranges"]]
assert ranges == [[1, 70934, 78501, 0, 1066], [2, 23644, 31211, 22789, 30356]], ranges
assert result["combined_yield"]["shortfall_kg"] == result["least_shortfall_kg"] == 23855, result
assert (result["joined_by"], result["divided_by"]) == ([6], []), result

found = [result["harvest_kg"] for result in divided["results"] if result["yield"]]
assert found == [73772, 28373], found
CHECK

sed -n '/^```csv$/,/^```$/p' "$(dirname "$0")/../README.md" |
  awk '!/^```/ { printf "%s\r\n", $0 }' | cmp - fields.csv

kill $server
wait $server || true
start
tail -n 1 reports.jsonl | tr -d '\n' >report.json
curl -fsS "$URL/farms/1/harvests/2026" -H "Authorization: Bearer $reviewer" | cmp - report.json
