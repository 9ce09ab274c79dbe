#!/usr/bin/env python3
# One contractor hands in all the clashing lines that it can at one address, up to 4,000. Each is
# compared with all the rest, and the officers' screens still have to open.
import datetime, itertools, json
from running_server import Refused, hired, serving

DAYS = [datetime.date(2025, 1, 1) + datetime.timedelta(days) for days in range(400)]
DEEDS = list(itertools.product(["lead", "galvanized", "copper", "plastic", "iron"], ["yes", "no"]))
MOVES = 20

with serving() as officer:
    acme, crew = hired(officer, "Acme", "ann")
    elm = officer("homes/add", place={"address": "1 Elm St", "neighborhood": "Mill"})
    written = 0
    for day in DAYS:
        rows = [f"1 Elm St,street,{material},{replaced},{day}" for material, replaced in DEEDS]
        try:
            written += crew("imports/drafts", text="\n".join(["Address,Half,Material,Replaced,Day", *rows]))["added"]
        except Refused as refused:
            assert "1 Elm St" in str(refused), refused
            break

    assert written >= 48  # a visit to each half every month, for two years
    months = [row["month"] for row in crew("reports/all", contractor_id=acme)["months"]]
    reports = [crew("reports/month", contractor_id=acme, month=month) for month in months]
    crew("lines/hand_in", seen=[line["version"] for report in reports for line in report["lines"]])

    assert sum(report["lines"] for report in officer("review/queue")) == written
    assert len(json.dumps(officer("home_record/get", id=elm))) < 1_000_000

    # They all move next door and back, many times over. Each record has every step of every line.
    homes = [(elm, "1 Elm St"), (officer("homes/add", place={"address": "2 Elm St", "neighborhood": "Mill"}), "2 Elm St")]
    for move in range(MOVES):
        (left, left_address), (home_id, picked) = homes[move % 2], homes[1 - move % 2]
        for line in crew("home_record/get", id=left)["lines"]:
            fields = line["version"]["fields"]
            change = {"was": fields, "now": fields | {"home_id": home_id}}
            crew("lines/correct", seen=line["version"], picked=picked, change=change)

    records = [officer("home_record/get", id=it) for it in (left, home_id)]
    assert [len(record["events"]) for record in records] == [written * (MOVES + 1)] * 2
    warned_of = [it["corrected"]["elsewhere"] for line in records[1]["lines"] for it in line["concerns"] if "corrected" in it]
    assert warned_of == [left_address] * written
