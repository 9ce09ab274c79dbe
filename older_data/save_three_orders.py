# Writes three_orders.zip, and three_orders.json with what that build then answered. It's run as
# save.py is, and they were written by commit 856e28c. Don't write them again with a later build.
import json
from archives import HERE, saving
from running_server import answers_about_orders, hired

with saving("three_orders") as officer:
    (acme, ann), (brook, _) = hired(officer, "Acme", "ann"), hired(officer, "Brook", "bo")
    home_id = officer("homes/add", place={"address": "5 Elm St", "neighborhood": "Hill"})

    def ordered(half, contractor_id):
        row = lambda: next(it for it in officer("work_left/list", query={})["page"]["rows"] if it["pick"]["half"] == half)
        officer("orders/make", picks=[row()["pick"]], contractor_id=contractor_id, due="2999-03-10")
        return {"home_id": home_id, "half": half, "id": row()["order"]["id"], "times_reopened": 0}

    street = ordered("street", acme)
    officer("orders/cancel", **street, reason="Owner away")
    officer("orders/reopen", **street)
    officer("orders/cancel", **ordered("private", brook), reason="Brook is busy")
    ordered("private", acme)
    ann("imports/drafts", text="Address,Half,Material,Replaced,Day\n5 Elm St,private,copper,no,2026-12-09")
    seen = lambda: [line["version"] for line in ann("reports/month", contractor_id=acme, month="2026-12")["lines"]]
    ann("lines/hand_in", seen=seen())
    officer("review/accept", seen=seen(), known=[])
    (HERE / "three_orders.json").write_text(json.dumps(answers_about_orders(officer, home_id), indent=1) + "\n")
