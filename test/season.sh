#!/bin/sh
# Runs README.md's example, as it's written, against the built server, and then restarts the server.
set -e
export ADMIN_TOKEN=a-token-only-for-this-test

start() {
  "$PROGRAM" 2>>server.log &
  server=$!
  curl -fsS --retry 60 --retry-connrefused --retry-delay 1 "$URL/healthz" >/dev/null 2>&1
}

trap 'kill $server; wait' EXIT
start
sed -n '/^```sh$/,/^```$/p' "$(dirname "$0")/../README.md" | grep -v '^```' >example.sh
. ./example.sh >replies.txt
tail -n 1 replies.txt >report.json

python3 - <<'CHECK'
import json

wheat, = json.load(open("report.json"))["crops"]
assert (wheat["harvest_kg"], wheat["carryover_kg"]) == (102145, 20000), wheat
found = [(result["harvest_kg"], result["yield"]["shortfall_kg"]) for result in wheat["results"]]
assert found == [(76609, 0), (25536, 28464)], found
CHECK

kill $server
wait $server || true
start
curl -fsS "$URL/farms/1/harvests/2026" -H "Authorization: Bearer $reviewer" | cmp - report.json
