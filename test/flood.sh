#!/bin/sh
# On a 64 MB server, two customers repeat a call on 16 connections each, every time as a new request.
# Ann says no every 2 seconds and once they've stopped, and has to get a receipt each time. An
# editor then invites 5,000 people.
# Each of FLOODS has a server of its own, and lasts FLOOD_SECONDS. slow/floods.sh runs them all.
exec python3 - <<'PYTHON'
import collections, http.client, json, multiprocessing, os, re, subprocess, tempfile, threading, time, uuid

port = int(os.environ["PORT"])
seconds = int(os.environ.get("FLOOD_SECONDS", 30))
password = "a-password"


class Client:
    def __init__(self, cookie=""):
        self.cookie = cookie
        self.connection = http.client.HTTPConnection("127.0.0.1", port, timeout=60)

    def post(self, export, **arguments):
        headers = {
            "content-type": "application/json",
            "origin": f"http://127.0.0.1:{port}",
            "idempotency-key": str(uuid.uuid4()),
        }
        if self.cookie:
            headers["cookie"] = self.cookie
        self.connection.request("POST", f"/_calls/{export}", json.dumps(arguments), headers)
        reply = self.connection.getresponse()
        if cookies := reply.headers.get_all("set-cookie"):
            self.cookie = "; ".join(cookie.split(";")[0] for cookie in cookies)
        return reply.status, reply.read()

    def call(self, export, **arguments):
        status, body = self.post(export, **arguments)
        assert status < 300, (export, status, body[:200])
        return json.loads(body or "null")

    def question(self):
        return self.call("choices/mine")["topics"][0]["question"]


def wait_for(find):
    for _ in range(300):
        try:
            if found := find():
                return found
        except ConnectionRefusedError:
            pass
        time.sleep(0.1)
    raise SystemExit("The server didn't answer.")


def sign_in_admin():
    admin = Client()
    admin.call("account/sign_in", email="admin@example.com", password=password)
    return admin


def join_and_agree(name, log):
    customer, start = Client(), os.path.getsize(log)
    details = dict(name=name, email=f"{name}@example.com", password=password)
    customer.call("account/join", **details)
    code = wait_for(lambda: re.search(rb"\b\w{4}-\w{4}-\w{4}\b", open(log, "rb").read()[start:]))
    customer.call("account/join", **details, code=code[0].decode())
    customer.call("choices/answer", seen=customer.question(), agrees=True)
    return customer


floods = {
    "same_name": lambda client, name, question: client.post("account/change_name", name=name),
    "standing_yes": lambda client, name, question: client.post("choices/answer", seen=question, agrees=True),
    "new_names": lambda client, name, question: client.post("account/change_name", name=str(uuid.uuid4())),
    "long_names": lambda client, name, question: client.post("account/change_name", name="x" * 60_000),
}


# Sends on four connections, and returns how many replies had each status.
def repeat(flood, name, cookie, until):
    statuses = []

    def send():
        client = Client(cookie)
        question = client.question()
        while time.monotonic() < until:
            statuses.append(floods[flood](client, name, question)[0])

    threads = [threading.Thread(target=send) for _ in range(4)]
    for thread in threads:
        thread.start()
    for thread in threads:
        thread.join()
    return collections.Counter(statuses)


def withdraw(ann):
    question = ann.question()
    number = ann.call("choices/answer", seen=question, agrees=False)
    assert number > question["last_receipt"]


def check(flood, log):
    admin = wait_for(sign_in_admin)
    admin.call("draft/start_from_example")
    admin.call("publishing/publish", seen=admin.call("publishing/review")["proposal"], summary="First.")
    ann, bo, cy = (join_and_agree(name, log) for name in ["ann", "bo", "cy"])

    until = time.monotonic() + seconds
    jobs = [(flood, "bo", bo.cookie, until), (flood, "cy", cy.cookie, until)] * 4
    with multiprocessing.get_context("fork").Pool(len(jobs)) as pool:
        counts = pool.starmap_async(repeat, jobs)
        while time.monotonic() < until:
            withdraw(ann)
            time.sleep(2)
        print(flood, dict(sum(counts.get(), collections.Counter())), flush=True)
    withdraw(ann)
    for number in range(5000):
        admin.call("people/invite", name="New", email=f"new{number}@example.com", role="customer")
    withdraw(ann)


for flood in os.environ.get("FLOODS", "same_name").split():
    with tempfile.TemporaryDirectory() as folder:
        log = f"{folder}/log"
        settings = dict(
            DATA=f"{folder}/data", STET_MEMORY="64M", SMTP="log", ADMIN_EMAIL="admin@example.com", ADMIN_PASSWORD=password
        )
        with open(log, "wb") as output:
            server = subprocess.Popen([os.environ["PROGRAM"]], env=os.environ | settings, stdout=output, stderr=output)
        try:
            check(flood, log)
        finally:
            server.terminate()
            server.wait()
PYTHON
