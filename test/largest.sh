#!/bin/sh
# Publishes 50 versions of the largest notice through the built server, and checks that agreements
# to the first are still counted until a 51st asks for more. Each version changes the case of every
# name, which is the most work to compare. The longest name then replaces the one on those receipts.
# It prints how long the slowest call of each kind took.
exec python3 - <<'PYTHON'
import http.client, json, os, subprocess, tempfile, time, uuid

port = int(os.environ["PORT"])
headers = {"content-type": "application/json", "origin": f"http://127.0.0.1:{port}"}
slowest = {}


def call(export, **arguments):
    start = time.monotonic()
    connection = http.client.HTTPConnection("127.0.0.1", port, timeout=60)
    key = {"idempotency-key": str(uuid.uuid4())}
    connection.request("POST", f"/_calls/{export}", json.dumps(arguments), headers | key)
    reply = connection.getresponse()
    body = reply.read()
    slowest[export] = max(slowest.get(export, 0), time.monotonic() - start)
    assert reply.status < 300, (export, reply.status, body[:200])
    if cookies := reply.headers.get_all("set-cookie"):
        headers["cookie"] = "; ".join(cookie.split(";")[0] for cookie in cookies)
    return json.loads(body or "null")


def sign_in():
    for _ in range(300):
        try:
            return call("account/sign_in", email="admin@example.com", password="a-password")
        except ConnectionRefusedError:
            time.sleep(0.1)
    raise SystemExit("The server didn't start.")


def largest_terms(index, months):
    names = [f"{number}".rjust(100, "Éé"[months % 2]) for number in range(30)]
    title = f"{index}".rjust(100, "é")
    return dict(title=title, explanation="é" * 2000, data_used=names, recipients=names, months=months)


def publish():
    call("publishing/publish", seen=call("publishing/review")["proposal"], summary="é" * 2000)


def republish(ids, old_months, new_months):
    for index, id in enumerate(ids):
        change = {"was": largest_terms(index, old_months), "now": largest_terms(index, new_months)}
        call("draft/update_purpose", id=id, change=change)
    publish()


def check():
    sign_in()
    ids = [call("draft/add_purpose", new_terms=largest_terms(index, 1200)) for index in range(40)]
    publish()
    for topic in call("choices/mine")["topics"]:
        call("choices/answer", seen=topic["question"], agrees=True)

    for months in range(1200, 1151, -1):
        republish(ids, months, months - 1)

    mine = call("choices/mine")
    assert mine["version"] == 50
    assert [topic["standing"] for topic in mine["topics"]] == ["covered"] * 40
    assert [tally["covered"] for tally in call("coverage/summary")["tallies"]] == [1] * 40
    assert call("receipts/numbered", number=1)["terms"] == largest_terms(0, 1200)
    assert len(call("receipts/mine")) == 40

    republish(ids, 1151, 1152)
    republish(ids, 1152, 1153)
    assert [topic["ended_in"] for topic in call("choices/mine")["topics"]] == [51] * 40
    assert call("receipts/numbered", number=1)["outcome"] == {"outgrown": 51}
    ends = [[period["end"]["reason"] for period in part["periods"]] for part in call("records/mine")["purposes"]]
    assert ends == [[{"grew": 51}]] * 40, ends[0]
    assert len(call("endings/purposes")) == 40
    [row] = call("endings/list", id=ids[0], query={})["page"]["rows"]
    assert (row["receipt"], row["reason"]) == (1, {"grew": 51})

    longest = "\U0001d51e" * 100
    call("account/change_name", name=longest)
    assert call("account/my_name") == longest
    assert [row["customer"] for row in call("receipts/mine")] == ["Admin"] * 40
    assert call("ledger/list", query={"search": longest})["total"] == 40

    for index, id in enumerate(ids):
        call("draft/remove_purpose", seen={"id": id, "terms": largest_terms(index, 1153)})
    publish()
    assert call("receipts/numbered", number=1)["outcome"] == {"outgrown_then_removed": 51}


with tempfile.TemporaryDirectory() as data:
    settings = dict(DATA=data, ADMIN_EMAIL="admin@example.com", ADMIN_PASSWORD="a-password")
    server = subprocess.Popen([os.environ["PROGRAM"]], env=os.environ | settings)
    try:
        check()
    finally:
        server.terminate()
        server.wait()

for export, seconds in slowest.items():
    print(f"{export}: {seconds * 1000:.0f} ms")
PYTHON
