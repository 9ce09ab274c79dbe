#!/usr/bin/env python3
# Runs the largest sheets that the app allows through the built server, checks the totals, and
# prints how long each kind of call took. SHEETS=3 does it three times over, for a larger town.
import os
from running_server import hired, refusal, serving, slowest

SHEETS = int(os.environ.get("SHEETS", "1"))
ADDRESSES, LINES = 20_000, 1_000


def address(number):
    return f"{number % 200 + 1} Number {number // 200} Street"


def run(officer):
    acme, crew = hired(officer, "Acme", "ann")

    for sheet in range(SHEETS):
        rows = [f"{address(n)},Ward {n % 40}" for n in range(sheet * ADDRESSES, (sheet + 1) * ADDRESSES)]
        assert officer("imports/addresses", text="\n".join(["Address,Neighborhood", *rows]))["added"] == ADDRESSES

    # Each month, the crew replaces both halves at 500 homes.
    months = [f"{2020 + n // 12}-{n % 12 + 1:02}" for n in range(SHEETS * SHEETS * 2)]
    for n, month in enumerate(months):
        homes = range(n * LINES // 2, (n + 1) * LINES // 2)
        rows = [f"{address(h)},{half},lead,yes,{month}-09,{'x' * 500}" for h in homes for half in ("street", "private")]
        text = "\n".join(["Address,Half,Material,Replaced,Day,Note", *rows])
        assert crew("imports/drafts", text=text)["added"] == LINES
        report = crew("reports/month", contractor_id=acme, month=month)
        crew("lines/hand_in", seen=[line["version"] for line in report["lines"]])
        assert officer("review/queue")[0]["lines"] == LINES
        report = officer("reports/month", contractor_id=acme, month=month)
        officer("review/accept", seen=[line["version"] for line in report["lines"]], known=[])
        assert crew("imports/drafts", text=text)["skipped"] == LINES

    finished = len(months) * LINES // 2
    overview = officer("overview/get")
    assert overview["tally"]["finished"] == finished
    assert overview["halves_left"] == {"best": 0, "worst": 2 * (SHEETS * ADDRESSES - finished)}
    assert officer("contractors/list")[0]["counts"]["street_credits"] == finished
    assert crew("reports/all", contractor_id=acme)["totals"]["private_credits"] == finished
    assert crew("homes/list", query={"search": "street", "filter": "standing:finished"})["total"] == finished
    assert crew("homes/suggest", typed="17 number 99")[0]["address"] == "17 Number 99 Street"
    assert len(crew("homes/neighborhoods")) == 40
    assert len(officer("inventory/as_csv").splitlines()) == SHEETS * ADDRESSES + 1
    search_at_length(crew)
    name_every_row(officer)


# Each row of the largest sheet is another spelling of a long address, and all of them are named.
def name_every_row(officer):
    for kind, count in [("Boulevard", "added"), ("Blvd", "skipped")]:
        rows = [f"{n} {'Long' * 14} {kind},W" for n in range(ADDRESSES)]
        outcome = officer("imports/addresses", text="\n".join(["Address,Neighborhood", *rows]))
        assert outcome[count] == ADDRESSES
    assert len(outcome["notices"]) == ADDRESSES and outcome["notices"][-1].startswith("Row 20001: ")


# Whatever text a search is given, it's soon answered.
def search_at_length(crew):
    for text in ["a " * 500_000, ",".join(f"neighborhood:{n}" for n in range(90_000))]:
        assert crew("homes/suggest", typed=text) == []
        assert crew("homes/list", query={"search": text})["total"] == 0
        for part in ["filter", "sort"]:
            assert "too much" in refusal(crew, "homes/list", query={part: text})
        crew("homes/list", query={"search": text[:500], "filter": text[:50_000], "sort": text[:50_000]})
    wards = ",".join(f"neighborhood:{name}" for name in ["Ward 1", *(f"{n:60}" for n in range(499))])
    assert crew("homes/list", query={"filter": wards})["total"] == SHEETS * ADDRESSES // 40
    assert slowest["homes/suggest"] < 10 and slowest["homes/list"] < 10, slowest


with serving() as officer:
    run(officer)
for export, seconds in slowest.items():
    print(f"{seconds:6.2f} s  {export}")
