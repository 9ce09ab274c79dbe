#!/usr/bin/env python3
# Orders every half in a town of 20,000 homes through the built server, gets a month's worth done,
# and prints how long each kind of call took.
from running_server import hired, refusal, serving, slowest

HOMES, IN_MILL, BATCH, REOPENINGS, DUE = 20_000, 600, 1_000, 200, "2999-03-10"


# Those in Mill are as long as an address can be, in the largest characters.
def address(number):
    return f"{number + 1:03} {'🚰' * 116}" if number < IN_MILL else f"{number + 1} Elm St"


def download(crew):
    return crew("our_orders/as_csv").splitlines()[1:]


def order_mill(officer, acme, crew):
    mill = {"filter": "neighborhood:Mill"}
    listing = officer("work_left/list", query=mill)
    assert listing["page"]["total"] == listing["unordered"] == 2 * IN_MILL
    officer("orders/make", picks=listing["next_batch"], contractor_id=acme, due=DUE)
    rows = [f"{address(n)},Mill,{half} half,Inspect,{DUE}," for n in range(IN_MILL) for half in ("Street", "Private")]
    assert download(crew) == rows[:BATCH]

    refused = refusal(officer, "orders/make", picks=listing["next_batch"], contractor_id=acme, due=DUE)
    assert refused.count("already has an open order") == BATCH
    officer("orders/make", picks=officer("work_left/list", query=mill)["next_batch"], contractor_id=acme, due=DUE)
    assert download(crew) == rows


def order_the_rest(officer, acme, crew):
    while picks := officer("work_left/list", query={})["next_batch"]:
        officer("orders/make", picks=picks, contractor_id=acme, due=DUE)
    assert len(download(crew)) == 2 * HOMES


def replace_street_halves(officer, acme, crew):
    rows = [f"{address(IN_MILL + n)},street,lead,yes,2020-01-09" for n in range(BATCH)]
    crew("imports/drafts", text="\n".join(["Address,Half,Material,Replaced,Day", *rows]))
    assert sum(row.endswith(",draft") for row in download(crew)) == BATCH
    for client, export, more in [(crew, "lines/hand_in", {}), (officer, "review/accept", {"known": []})]:
        lines = client("reports/month", contractor_id=acme, month="2020-01")["lines"]
        client(export, seen=[line["version"] for line in lines], **more)
    assert len(download(crew)) == 2 * HOMES - BATCH
    assert officer("work_left/list", query={"filter": "group:suspect"})["page"]["total"] == BATCH


# Every reason is as long as one can be.
def cancel_and_reopen_one_order(officer):
    order = officer("work_left/list", query={})["page"]["rows"][0]["order"]
    for times in range(REOPENINGS):
        seen = {"home_id": order["home_id"], "half": order["half"], "id": order["id"], "times_reopened": times}
        officer("orders/cancel", **seen, reason="🚰" * 500)
        officer("orders/reopen", **seen)
    record = officer("home_record/get", id=order["home_id"])
    assert sorted(len(it["reopenings"]) for it in record["orders"]) == [0, REOPENINGS]


def read_the_largest_pages(officer, crew):
    everything = {"search": "st", "page_size": 1_000}
    assert crew("our_orders/list", query={})["total"] == 2 * HOMES
    assert len(crew("our_orders/list", query=everything)["rows"]) == 1_000
    assert len(officer("work_left/list", query=everything)["page"]["rows"]) == 1_000
    assert officer("work_left/urgent") == {"partial_replacements": 0, "overdue_orders": 0}
    text = ",".join(f"contractor:{n}" for n in range(55_000))
    assert crew("our_orders/list", query={"search": text})["total"] == 0
    assert crew("our_orders/list", query={"filter": text})["total"] == 2 * HOMES
    assert officer("work_left/list", query={"search": text})["unordered"] == 0
    assert "too much" in refusal(officer, "work_left/list", query={"filter": text})
    assert officer("work_left/list", query={"filter": text[:50_000]})["page"]["total"] == 0


with serving() as officer:
    acme, crew = hired(officer, "Acme", "ann")
    rows = [f"{address(n)},{'Mill' if n < IN_MILL else 'Hill'}" for n in range(HOMES)]
    assert officer("imports/addresses", text="\n".join(["Address,Neighborhood", *rows]))["added"] == HOMES
    order_mill(officer, acme, crew)
    order_the_rest(officer, acme, crew)
    replace_street_halves(officer, acme, crew)
    cancel_and_reopen_one_order(officer)
    read_the_largest_pages(officer, crew)
for export, seconds in slowest.items():
    print(f"{seconds:6.2f} s  {export}")
