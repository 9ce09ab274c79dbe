# Writes two archives beside this file, which test/older_data.py starts today's build on. They were
# written by the first release, commit f600eee, which knew fewer spellings and let an address go if
# only a history named it. Don't write them again with a later build, since their age is the point.
#
# From an empty folder: PROGRAM=THAT_BUILD PORT=8123 URL=http://127.0.0.1:8123 python3 save.py
from archives import saving
from running_server import hired


def place(address):
    return {"address": address, "neighborhood": "Mill"}


def version(viewer, contractor_id, line_id):
    report = viewer("reports/month", contractor_id=contractor_id, month="2026-12")
    return next(line["version"] for line in report["lines"] if line["version"]["id"] == line_id)


# Writes a line, and takes it as far as `status`.
def line(officer, contractor, home_id, half, material, status, is_replaced=False):
    contractor_id, crew = contractor
    fields = {"home_id": home_id, "half": half, "material": material, "is_replaced": is_replaced, "day": "2026-12-09"}
    line_id = crew("lines/write", fields=fields)
    seen = lambda: version(crew, contractor_id, line_id)
    if status != "draft":
        crew("lines/hand_in", seen=[seen()])
    if status == "accepted":
        officer("review/accept", seen=[seen()], known=[])
    if status == "returned":
        officer("review/send_back", seen=seen(), reason="No photo.")
    if status == "withdrawn":
        crew("lines/withdraw", seen=seen())
    return seen()


with saving("two_spellings") as officer:
    acme, brook = hired(officer, "Acme", "ann"), hired(officer, "Brook", "bo")
    officer("homes/add", place=place("1 Elm St"))
    ids = [officer("homes/add", place=place(it)) for it in ("4 Oak St NW", "4 Oak Street Northwest")]
    for contractor, home_id in zip((acme, brook), ids):
        line(officer, contractor, home_id, "street", "lead", "accepted", is_replaced=True)
    print("The two spellings' ids:", ids)

with saving("town") as officer:
    acme, brook = hired(officer, "Acme", "ann"), hired(officer, "Brook", "bo")
    oak, second_oak, mary, first, gone, left, _ = [
        officer("homes/add", place=place(it))
        for it in ("4 Oak St NW", "4 Oak Street Northwest", "7 Saint Mary Circle", "9 First Av", "22 Elm St", "23 Elm St", "4 Oak St NE")
    ]
    officer("homes/remove", id=second_oak, seen=place("4 Oak Street Northwest"))
    line(officer, acme, oak, "street", "lead", "accepted", is_replaced=True)
    line(officer, brook, oak, "private", "copper", "accepted")
    line(officer, brook, mary, "private", "galvanized", "accepted")
    line(officer, acme, mary, "street", "copper", "returned")
    line(officer, acme, mary, "street", "plastic", "withdrawn")
    line(officer, acme, mary, "street", "iron", "draft")
    for home_id, half in ((gone, "street"), (left, "private")):
        sent = line(officer, acme, home_id, half, "lead", "waiting", is_replaced=True)
        acme[1]("lines/correct", id=sent["id"], change={"was": sent["fields"], "now": sent["fields"] | {"home_id": first}})
    officer("homes/remove", id=gone, seen=place("22 Elm St"))
