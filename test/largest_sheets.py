#!/usr/bin/env python3
# Runs the largest sheets that the app allows through the built server, checks the totals, and
# prints how long each kind of call took. SHEETS=3 does it three times over, for a larger town.
import http.cookiejar, json, os, re, subprocess, time, urllib.request, uuid

URL, SHEETS = os.environ["URL"], int(os.environ.get("SHEETS", "1"))
ADDRESSES, LINES = 20_000, 1_000
slowest = {}


def client():
    opener = urllib.request.build_opener(
        urllib.request.ProxyHandler({}), urllib.request.HTTPCookieProcessor(http.cookiejar.CookieJar())
    )

    def call(export, **arguments):
        headers = {"content-type": "application/json", "origin": URL, "idempotency-key": uuid.uuid4().hex}
        request = urllib.request.Request(f"{URL}/_calls/{export}", json.dumps(arguments).encode(), headers)
        start = time.monotonic()
        with opener.open(request, timeout=60) as reply:
            result = json.loads(reply.read() or "null")
        slowest[export] = max(slowest.get(export, 0), time.monotonic() - start)
        return result

    return call


def logged(pattern):
    for _ in range(300):
        with open("server.log") as log:
            if found := re.search(pattern, log.read()):
                return found
        time.sleep(0.1)
    raise SystemExit(f"the server never logged {pattern}")


def address(number):
    return f"{number % 200 + 1} Number {number // 200} Street"


def run():
    logged("listening")
    officer, crew = client(), client()
    officer("account/sign_in", email="admin@example.com", password="a-long-password")
    acme = officer("contractors/add", name="Acme")
    officer("people/invite", role="contractor", name="Ann", email="ann@example.com", contractor_id=acme)
    crew("reset/set_password", code=logged(r"/reset#([\w.-]+)")[1], password="a-long-password")
    crew("account/sign_in", email="ann@example.com", password="a-long-password")

    for sheet in range(SHEETS):
        rows = [f"{address(n)},Ward {n % 40}" for n in range(sheet * ADDRESSES, (sheet + 1) * ADDRESSES)]
        assert officer("imports/addresses", text="\n".join(["Address,Neighborhood", *rows]))["added"] == ADDRESSES

    # Each month, the crew replaces both halves at 500 homes.
    months = [f"{2020 + n // 12}-{n % 12 + 1:02}" for n in range(SHEETS * SHEETS * 2)]
    for n, month in enumerate(months):
        homes = range(n * LINES // 2, (n + 1) * LINES // 2)
        rows = [f"{address(h)},{half},lead,yes,{month}-09,{'x' * 500}" for h in homes for half in ("street", "private")]
        assert crew("imports/drafts", text="\n".join(["Address,Half,Material,Replaced,Day,Note", *rows]))["added"] == LINES
        report = crew("reports/month", contractor_id=acme, month=month)
        crew("lines/hand_in", seen=[line["version"] for line in report["lines"]])
        assert officer("review/queue")[0]["lines"] == LINES
        report = officer("reports/month", contractor_id=acme, month=month)
        officer("review/accept", seen=[line["version"] for line in report["lines"]], known=[])

    finished = len(months) * LINES // 2
    overview = officer("overview/get")
    assert overview["tally"]["finished"] == finished
    assert overview["halves_left"] == {"best": 0, "worst": 2 * (SHEETS * ADDRESSES - finished)}
    assert officer("contractors/list")[0]["counts"]["street_credits"] == finished
    assert crew("reports/all", contractor_id=acme)["totals"]["private_credits"] == finished
    assert crew("homes/list", query={"search": "street", "filter": "standing:finished"})["total"] == finished
    assert crew("homes/suggest", typed="17 number 99")[0]["address"] == "17 Number 99 Street"
    assert len(crew("homes/neighborhoods")) == 40
    assert len(officer("inventory/as_csv").splitlines()) == SHEETS * ADDRESSES + 1


settings = {
    "ADMIN_EMAIL": "admin@example.com", "ADMIN_PASSWORD": "a-long-password",
    "SMTP": "log", "MAIL_FROM": "app@example.com",
}
with open("server.log", "w") as log:
    server = subprocess.Popen([os.environ["PROGRAM"]], env=os.environ | settings, stdout=log, stderr=log)
try:
    run()
finally:
    server.terminate()
    server.wait()
for export, seconds in slowest.items():
    print(f"{seconds:6.2f} s  {export}")
