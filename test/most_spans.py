#!/usr/bin/env python3
"""Asks the built server for the report and sheet of a farm that has used its quota on measured loads."""
from largest import BINS, FIELDS, FULLEST, try_farm, with_server

CROPS = "barley canola corn durum flax lentils mustard oats peas rye soybeans wheat".split()


def most_spans(n, bins, fields):
    """Every crop takes turns in every bin, and each load is measured."""
    crop, bin = CROPS[n // 2 % FIELDS % 12], bins[n // 2 % BINS]
    if n % 2:
        return {"kind": "measurement", "crop": crop, "bin": bin, "grain": FULLEST}
    return {"kind": "load", "crop": crop, "fields": [fields[n // 2 % FIELDS]], "bin": bin}


with_server(lambda: try_farm(most_spans, CROPS))
