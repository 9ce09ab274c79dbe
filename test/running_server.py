# What the scripts share: starting the built server, and calling its exports as the page does.
import contextlib, http.cookiejar, json, os, re, subprocess, time, urllib.error, urllib.request, uuid

URL, PASSWORD = os.environ["URL"], "a-long-password"
SETTINGS = {
    "ADMIN_EMAIL": "admin@example.com", "ADMIN_PASSWORD": PASSWORD,
    "SMTP": "log", "MAIL_FROM": "app@example.com",
}
slowest = {}  # the seconds that each export took, at most


class Refused(Exception):
    pass


def client():
    opener = urllib.request.build_opener(
        urllib.request.ProxyHandler({}), urllib.request.HTTPCookieProcessor(http.cookiejar.CookieJar())
    )

    def call(export, **arguments):
        headers = {"content-type": "application/json", "origin": URL, "idempotency-key": uuid.uuid4().hex}
        request = urllib.request.Request(f"{URL}/_calls/{export}", json.dumps(arguments).encode(), headers)
        start = time.monotonic()
        try:
            with opener.open(request, timeout=60) as reply:
                result = json.loads(reply.read() or "null")
        except urllib.error.HTTPError as error:
            raise Refused(f"{export}: {error.code} {error.read().decode()}") from None
        slowest[export] = max(slowest.get(export, 0), time.monotonic() - start)
        return result

    return call


def refusal(call, export, **arguments):
    try:
        call(export, **arguments)
    except Refused as refused:
        return str(refused)
    raise SystemExit(f"{export} wasn't refused")


def signed_in(name):
    call = client()
    call("account/sign_in", email=f"{name}@example.com", password=PASSWORD)
    return call


# Adds a contractor, and gives its id and a client for the one person who works there.
def hired(officer, contractor, name):
    contractor_id = officer("contractors/add", name=contractor)
    email = f"{name}@example.com"
    officer("people/invite", role="contractor", name=name, email=email, contractor_id=contractor_id)
    client()("reset/set_password", code=logged(rf"(?s){email}.*?/reset#([\w.-]+)")[1], password=PASSWORD)
    return contractor_id, signed_in(name)


# Ann works for Acme, and Bo for Brook.
def answers_about_orders(officer, home_id):
    return {
        "record": officer("home_record/get", id=home_id),
        "work left": officer("work_left/list", query={}),
        "Acme's orders": signed_in("ann")("our_orders/list", query={}),
        "Brook's orders": signed_in("bo")("our_orders/list", query={}),
    }


def logged(pattern):
    for _ in range(300):
        with open("server.log") as log:
            if found := re.search(pattern, log.read()):
                return found
        time.sleep(0.1)
    raise SystemExit(f"the server never logged {pattern}")


@contextlib.contextmanager
def started(data="data"):
    with open("server.log", "w") as log:
        settings = os.environ | SETTINGS | {"DATA": str(data)}
        server = subprocess.Popen([os.environ["PROGRAM"]], env=settings, stdout=log, stderr=log)
    try:
        yield server
    finally:
        server.terminate()
        server.wait()


@contextlib.contextmanager
def serving(data="data"):
    with started(data):
        logged("listening")
        yield signed_in("admin")
