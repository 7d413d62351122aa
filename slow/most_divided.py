#!/usr/bin/env python3
"""Asks the built server for the report and sheet of a farm that has used its quota on the widest divisions.

It can take over a minute, so the gate doesn't run it. After `stet build`, run it from the project's top:

    DATA=$(mktemp -d) PROGRAM=tmp/main PORT=8123 URL=http://127.0.0.1:8123 kit/bin/with-database slow/most_divided.py
"""
import os, sys

sys.path.insert(0, os.path.join(os.path.dirname(__file__), "..", "test"))
from largest import BINS, FIELDS, FULLEST, RECORDS, divide, try_farm, with_server


def most_parts(n, bins, fields):
    """Each of the widest loads is divided, and a field has just one part in each lot."""
    if n >= RECORDS - BINS:
        return {"kind": "measurement", "crop": "wheat", "bin": bins[n % BINS], "grain": FULLEST}
    load = n // 2
    sources = [fields[(load + load // BINS * 50 + step) % FIELDS] for step in range(50)]
    if n % 2:
        parts = [{"field": field, "kg": 360_000} for field in sources]
        return {"kind": "division", "record": bins[0] + n - 1, "parts": parts, "reason": "x" * 300}
    weight = {"kg": 50 * 360_000, "moisture_percent": 0}
    return {"kind": "load", "crop": "wheat", "fields": sources, "bin": bins[load % BINS], "weight": weight}


def try_divided_farm():
    farm, adjuster, report = try_farm(most_parts, ["wheat"])
    results = report["crops"][0]["results"]
    assert len(results) == FIELDS and all(result["yield"] for result in results)
    assert sum(len(result["divided_by"]) for result in results) == (RECORDS - BINS) // 2 * 50
    assert divide(farm, adjuster, report["records"][0])["code"] == "already_divided"


with_server(try_divided_farm)
