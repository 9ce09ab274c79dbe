# Writes orders.zip, and is run as save.py is. It was written by commit 7913f0b, in which a
# cancellation was final. Don't write it again with a later build.
from archives import saving
from running_server import hired

with saving("orders") as officer:
    acme, _ = hired(officer, "Acme", "ann")
    officer("homes/add", place={"address": "5 Elm St", "neighborhood": "Hill"})
    officer("orders/make", picks=officer("work_left/list", query={})["next_batch"], contractor_id=acme, due="2999-03-10")
    street = officer("work_left/list", query={})["page"]["rows"][0]["order"]
    officer("orders/cancel", home_id=street["home_id"], half="street", id=street["id"], reason="Owner away")
    print(officer("home_record/get", id=street["home_id"])["orders"])
