#!/usr/bin/env python3
# Starts the built server on data that earlier releases saved. The scripts in older_data/ say what's in it.
import json, pathlib, zipfile
from running_server import answers_about_orders, logged, refusal, serving, signed_in, started

ARCHIVES = pathlib.Path(__file__).resolve().parent.parent / "older_data"
OAK_IDS = ["0664959c9dcd200c851251e826624844", "0664959c9dd108b7eb50731262ad7357"]


def unpacked(name):
    with zipfile.ZipFile(ARCHIVES / f"{name}.zip") as archive:
        archive.extractall(name)
    return pathlib.Path(name)


def contents(folder):
    return {file.name: file.read_bytes() for file in folder.iterdir()}


def download(officer):
    return officer("inventory/as_csv").splitlines()[1:]


def two_spellings_stop_the_start():
    folder = unpacked("two_spellings")
    saved = contents(folder)
    with started(folder) as server:
        assert server.wait(timeout=60) == 2
    for home_id in OAK_IDS:
        logged(f"can't start.*{home_id}")
    assert contents(folder) == saved


TOWN = [
    "9 First Av,Mill,Unknown,Unknown,,,Unknown,,",
    "23 Elm St,Mill,Unknown,Unknown,,,Unknown,,",
    "4 Oak St NE,Mill,Unknown,Unknown,,,Unknown,,",
    "4 Oak St NW,Mill,Finished,Replaced,Acme,2026-12-09,Free of lead,,",
    "7 Saint Mary Circle,Mill,Lead,Unknown,,,Lead,,",
]


# This list once had two spellings of a home, and one was removed.
def a_town_keeps_everything_and_carries_on():
    folder = unpacked("town")
    with serving(folder) as officer:
        assert download(officer) == TOWN
        ann = signed_in("ann")
        acme = ann("account/me")["employer"]["id"]
        lines = ann("reports/month", contractor_id=acme, month="2026-12")["lines"]
        statuses = sorted(line["version"]["status"] for line in lines)
        assert statuses == ["accepted", "draft", "returned", "waiting", "waiting", "withdrawn"]

        # The old rows have today's spellings, and what their histories name is kept from now on.
        for address in ["9 1st Avenue", "7 St Mary Cir", "4 Oak Street North West"]:
            place = {"address": address, "neighborhood": "Mill"}
            assert "already on the list" in refusal(officer, "homes/add", place=place)
        ids = {row["address"]: row["id"] for row in officer("homes/list", query={})["rows"]}
        place = {"address": "23 Elm St", "neighborhood": "Mill"}
        assert "can't be removed" in refusal(officer, "homes/remove", id=ids["23 Elm St"], seen=place)

        # One history names an address that the old build let go. Its line still shows, and moves on.
        record = officer("home_record/get", id=ids["9 First Av"])
        elsewhere = [event["elsewhere"] for event in record["events"] if event.get("elsewhere")]
        assert elsewhere == ["23 Elm St", "an address that has been removed"]
        warned_of = [it["corrected"]["elsewhere"] for line in record["lines"] for it in line["concerns"]]
        assert sorted(warned_of) == elsewhere
        for line in record["lines"]:
            officer("review/accept", seen=[line["version"]], known=line["concerns"])

        # It has no orders, and can be given them.
        left = officer("work_left/list", query={})
        assert left["unordered"] == left["page"]["total"] == 6 and ann("our_orders/list", query={})["total"] == 0
        officer("orders/make", picks=left["next_batch"][:1], contractor_id=acme, due="2999-03-10")

    with serving(folder) as officer:
        orders = signed_in("ann")("our_orders/as_csv").splitlines()[1:]
        assert orders == ["7 Saint Mary Circle,Mill,Private half,Replace,2999-03-10,"]
        finished = "9 First Av,Mill,Finished,Replaced,Acme,2026-12-09,Replaced,Acme,2026-12-09"
        assert download(officer) == [finished, *TOWN[1:]]


def an_order_that_was_cancelled_can_be_reopened():
    def orders():
        return [row["order"] for row in signed_in("ann")("our_orders/list", query={})["rows"]]

    folder, at = unpacked("orders"), "2027-01-09T01:45:55.775Z"
    with serving(folder) as officer:
        private, street = orders()
        assert street.pop("ending") == {"cancelled": ["Admin", at, "Owner away"]} and street["reopenings"] == []
        officer("orders/reopen", home_id=street["home_id"], half="street", id=street["id"], times_reopened=0)

    with serving(folder):
        again, other = orders()
        [step] = again["reopenings"]
        assert again == street | {"reopenings": [step]} and other == private
        assert (step["cancelled_by"], step["cancelled_at"], step["reason"]) == ("Admin", at, "Owner away")


def open_cancelled_and_done_orders_are_as_they_were():
    def as_seen(order):
        return {key: order[key] for key in ("home_id", "half", "id")} | {"times_reopened": len(order["reopenings"])}

    answered = json.loads((ARCHIVES / "three_orders.json").read_text())
    done, cancelled, reopened = answered["record"]["orders"]
    assert "done" in done["ending"] and "cancelled" in cancelled["ending"]
    assert "ending" not in reopened and len(reopened["reopenings"]) == 1
    with serving(unpacked("three_orders")) as officer:
        assert answers_about_orders(officer, done["home_id"]) == answered
        why = "It can't be reopened. The private half of 5 Elm St no longer needs that work."
        assert why in refusal(officer, "orders/reopen", **as_seen(cancelled))
        officer("orders/cancel", **as_seen(reopened), reason="No such house")
        assert officer("work_left/list", query={})["unordered"] == 1


two_spellings_stop_the_start()
a_town_keeps_everything_and_carries_on()
an_order_that_was_cancelled_can_be_reopened()
open_cancelled_and_done_orders_are_as_they_were()
