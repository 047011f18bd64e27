"""What the scripts share: starting the built server, and calling it as its coordinator."""
import contextlib, http.cookiejar, json, os, subprocess, tempfile, time, urllib.error, urllib.request, uuid

QUESTIONS, ANSWERS, SECONDS = 500, 30, 900
URL = os.environ["URL"]
browser = urllib.request.build_opener(
    urllib.request.ProxyHandler({}), urllib.request.HTTPCookieProcessor(http.cookiejar.CookieJar())
)
headers = {"content-type": "application/json", "origin": URL}


def call(name, **arguments):
    request = urllib.request.Request(
        f"{URL}/_calls/{name}",
        json.dumps(arguments).encode(),
        {**headers, "idempotency-key": str(uuid.uuid4())},
    )
    try:
        return json.loads(browser.open(request, timeout=60).read() or "null")
    except urllib.error.HTTPError as refusal:
        return json.loads(refusal.read())


def content(later_ids, letter="a"):
    """Its first answer goes on to the next question, and the others skip to the last few."""
    skips = ["next"] + [{"to": id} for id in later_ids[: ANSWERS - 1]]
    skips += ["end"] * (ANSWERS - len(skips))
    answers = [{"id": n, "label": str(n).ljust(120, letter), "skip": skip} for n, skip in enumerate(skips)]
    return {"wording": letter * 1000, "team": letter * 40, "seconds": SECONDS, "answers": answers}


def wait_until_serving():
    for _ in range(300):
        try:
            return browser.open(f"{URL}/healthz", timeout=5)
        except OSError:
            time.sleep(0.1)
    raise SystemExit("the server didn't start")


@contextlib.contextmanager
def signed_in():
    with tempfile.TemporaryDirectory() as data:
        settings = {"DATA": data, "ADMIN_EMAIL": "cora@example.com", "ADMIN_PASSWORD": "a-long-password"}
        server = subprocess.Popen(
            [os.environ["PROGRAM"]], env={**os.environ, **settings}, stdout=subprocess.DEVNULL, stderr=subprocess.DEVNULL
        )
        try:
            wait_until_serving()
            call("account/sign_in", email="cora@example.com", password="a-long-password")
            yield
        finally:
            server.terminate()
            server.wait()
