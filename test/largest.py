#!/usr/bin/env python3
"""Asks the built server for the report and sheet of a farm that's at all of its quotas.

The scripts for other such farms import their helpers from here.
"""
import csv, datetime, io, json, os, shutil, subprocess, sys, time, urllib.error, urllib.request

BINS, FIELDS, RECORDS = 1000, 10_000, 50_000
TOKEN = "a-token-only-for-this-test"
HEAVIEST = {"kg": 500_000_000, "moisture_percent": 0}
FULLEST = {
    "floor": {"shape": "rectangular", "length_m": 80, "width_m": 80},
    "depth_m": 40, "peak_m": 20, "hopper_m": 40, "test_weight_kg_per_hl": 100, "moisture_percent": 0,
}


def call(path, body=None, method=None, token=TOKEN):
    data = None if body is None else json.dumps(body).encode()
    headers = {"Authorization": f"Bearer {token}", "Content-Type": "application/json"}
    request = urllib.request.Request(os.environ["URL"] + path, data, headers, method=method)
    try:
        with urllib.request.urlopen(request, timeout=120) as reply:
            return json.loads(reply.read() or "null")
    except urllib.error.HTTPError as refusal:
        return json.loads(refusal.read())


def copy_in(table, rows):
    """Commits in batches, since the database notes each row for its rules until the commit."""
    lines = ["\t".join(map(str, row)) + "\n" for row in rows]
    batches = ("".join(lines[at:at + 1000]) for at in range(0, len(lines), 1000))
    script = "".join(f"copy {table} from stdin;\n{batch}\\.\n" for batch in batches)
    script += f"analyze {table.split()[0]};\n"  # Without statistics, each rule scans the farm's fields.
    command = ["psql", "-q", "-v", "ON_ERROR_STOP=1", os.environ["DATABASE_URL"]]
    subprocess.run(command, input=script, text=True, check=True)


def widest_loads(n, bins, fields):
    """One crop, in one pool, from loads that each name as many fields as they may."""
    if n >= RECORDS - BINS:
        return {"kind": "measurement", "crop": "wheat", "bin": bins[n % BINS], "grain": FULLEST}
    if n >= RECORDS - 2 * BINS:
        ends = {"from_bin": bins[n % BINS], "to_bin": bins[(n + 1) % BINS]}
        return {"kind": "transfer", "crop": "wheat", **ends}
    sources = [fields[(n + step * (1 + n // FIELDS)) % FIELDS] for step in range(50)]
    return {"kind": "load", "crop": "wheat", "fields": sources, "bin": bins[n % BINS], "weight": HEAVIEST}


def add_member(farm, role):
    account = call("/accounts", {"name": role})["id"]
    call(f"/farms/{farm}/members/{account}", {"role": role}, "PUT")
    return account


def record_row(farm, n, entry, farmer, adjuster):
    """A farm's records are numbered from the same id as its bins and its fields."""
    at = (datetime.datetime(2025, 8, 1) + datetime.timedelta(minutes=n)).isoformat() + "Z"
    bins = [entry[key] for key in ("bin", "from_bin", "to_bin") if key in entry]
    fields = sorted(entry.get("fields") or [part["field"] for part in entry.get("parts", [])])
    bin_ids, field_ids = ("{" + ",".join(map(str, ids)) + "}" for ids in (bins, fields))
    author = adjuster if entry["kind"] in ("measurement", "division") else farmer
    saved = json.dumps(entry if entry["kind"] == "division" else {**entry, "at": at})
    return farm * 10**6 + n, farm, entry["kind"], 2025, at, bin_ids, field_ids, saved, author


def check_sheet(farm, report):
    """Sets each row against what the report says of its field."""
    url = f"{os.environ['URL']}/farms/{farm}/harvests/2025/fields.csv"
    started = time.time()
    with urllib.request.urlopen(urllib.request.Request(url, None, {"Authorization": f"Bearer {TOKEN}"}), timeout=120) as reply:
        rows = list(csv.reader(io.StringIO(reply.read().decode(), newline="")))
    print(f"its sheet: {time.time() - started:.1f} s")

    expected = {}
    for crop in report["crops"]:
        for result in crop["results"]:
            if own := result["yield"]:
                outcome = [str(result["harvest_kg"]), f"{own['kg_per_acre']:.1f}", str(own["shortfall_kg"]), ""]
            else:
                outcome = ["", "", "", " ".join(result["waiting_for"]) or "reported_together"]
            for field in result["fields"]:
                expected[field["id"]] = [str(field["id"]), field["name"], crop["crop"], "100000.00", "2000000000", *outcome]
    assert len(expected) == FIELDS and rows[1:] == [expected[id] for id in sorted(expected)]


def try_farm(make_entry, crops):
    farm = call("/farms", {"name": make_entry.__name__})["id"]
    farmer, adjuster = add_member(farm, "farmer"), add_member(farm, "adjuster")
    bins, fields = (range(farm * 10**6, farm * 10**6 + count) for count in (BINS, FIELDS))
    copy_in("bin (id, farm_id, name, name_key)", ((id, farm, f"{id:x<100}", id) for id in bins))
    copy_in(
        "field (id, farm_id, name, name_key, year, crop, acres, insured_kg_per_acre)",
        ((id, farm, f"{id:x<100}", id, 2025, crops[n % len(crops)], 100_000, 20_000) for n, id in enumerate(fields)),
    )
    copy_in(
        "record (id, farm_id, kind, year, at, bin_ids, field_ids, entry, entered_by)",
        (record_row(farm, n, make_entry(n, bins, fields), farmer, adjuster) for n in range(RECORDS)),
    )

    started = time.time()
    report = call(f"/farms/{farm}/harvests/2025")
    print(f"{make_entry.__name__}: {time.time() - started:.1f} s")
    assert "crops" in report, report
    assert len(report["records"]) == RECORDS and len(report["crops"]) == len(crops)
    for crop in report["crops"]:
        assert sum(result["harvest_kg"] for result in crop["results"]) == crop["harvest_kg"] > 0
    check_sheet(farm, report)

    token = call(f"/accounts/{farmer}/token", {})["token"]
    field = {"name": "More", "year": 2025, "crop": "rye", "acres": 1, "insured_kg_per_acre": 1}
    feeding = {"at": "2026-01-01T00:00:00Z", "crop": "rye", "from": {"bin": bins[0]}, "weight": HEAVIEST}
    assert call(f"/farms/{farm}/bins", {"name": "More"})["code"] == "over_quota"
    assert call(f"/farms/{farm}/fields", field)["code"] == "over_quota"
    assert call(f"/farms/{farm}/feedings", feeding, token=token)["code"] == "over_quota"
    assert call(f"/farms/{farm}/records?field={fields[-1]}")["items"]
    return farm, adjuster, report


def divide(farm, adjuster, load):
    """Divides a load evenly among its 50 fields."""
    parts = [{"field": field, "kg": load["entry"]["weight"]["kg"] // 50} for field in load["entry"]["fields"]]
    token = call(f"/accounts/{adjuster}/token", {})["token"]
    return call(f"/farms/{farm}/divisions", {"record": load["id"], "parts": parts, "reason": "scale"}, token=token)


def wait_until_up():
    for _ in range(600):
        try:
            return urllib.request.urlopen(os.environ["URL"] + "/healthz").close()
        except OSError:
            time.sleep(0.1)
    sys.exit("the server didn't start")


def with_server(scene):
    if not shutil.which("psql"):
        with open(os.environ["SKIP_FILE"], "w") as reason:
            reason.write("psql isn't installed")
        return

    server = subprocess.Popen(os.environ["PROGRAM"], env={**os.environ, "ADMIN_TOKEN": TOKEN})
    try:
        wait_until_up()
        scene()
    finally:
        server.terminate()
        server.wait()


def try_widest_farm():
    farm, adjuster, report = try_farm(widest_loads, ["wheat"])
    assert divide(farm, adjuster, report["records"][0])["code"] == "over_quota"


if __name__ == "__main__":
    with_server(try_widest_farm)
