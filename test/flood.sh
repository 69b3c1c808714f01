#!/bin/sh
# On a 64 MB server, two customers repeat a call on 16 connections each, every time as a new request.
# Ann says no every 2 seconds and once they've stopped, and has to get a receipt each time. An
# editor then invites 5,000 people.
# Each of FLOODS has a server of its own, and lasts FLOOD_SECONDS. slow/floods.sh runs them all.
PYTHONPATH="$(dirname "$0")" exec python3 -B - <<'PYTHON'
import collections, multiprocessing, os, re, threading, time, uuid
from client import Client, password, server, sign_in_admin, wait_for

seconds = int(os.environ.get("FLOOD_SECONDS", 30))


def first_question(customer):
    return customer.call("choices/mine")["topics"][0]["question"]


def join_and_agree(name, log):
    customer, start = Client(), os.path.getsize(log)
    details = dict(name=name, email=f"{name}@example.com", password=password)
    customer.call("account/join", **details)
    code = wait_for(lambda: re.search(rb"\b\w{4}-\w{4}-\w{4}\b", open(log, "rb").read()[start:]))
    customer.call("account/join", **details, code=code[0].decode())
    customer.call("choices/answer", seen=first_question(customer), agrees=True)
    return customer


floods = {
    "same_name": lambda client, name, question: client.post("account/change_name", name=name),
    "standing_yes": lambda client, name, question: client.post("choices/answer", seen=question, agrees=True),
    "new_names": lambda client, name, question: client.post("account/change_name", name=str(uuid.uuid4())),
    "long_names": lambda client, name, question: client.post("account/change_name", name="x" * 60_000),
}


# Sends on four connections, and returns how many replies had each status.
def repeat(flood, name, cookie, until):
    statuses = []

    def send():
        client = Client(cookie)
        question = first_question(client)
        while time.monotonic() < until:
            statuses.append(floods[flood](client, name, question)[0])

    threads = [threading.Thread(target=send) for _ in range(4)]
    for thread in threads:
        thread.start()
    for thread in threads:
        thread.join()
    return collections.Counter(statuses)


def withdraw(ann):
    question = first_question(ann)
    number = ann.call("choices/answer", seen=question, agrees=False)
    assert number > question["last_receipt"]


def check(flood, log):
    admin = sign_in_admin()
    admin.call("draft/start_from_example")
    admin.publish("First.")
    ann, bo, cy = (join_and_agree(name, log) for name in ["ann", "bo", "cy"])

    until = time.monotonic() + seconds
    jobs = [(flood, "bo", bo.cookie, until), (flood, "cy", cy.cookie, until)] * 4
    with multiprocessing.get_context("fork").Pool(len(jobs)) as pool:
        counts = pool.starmap_async(repeat, jobs)
        while time.monotonic() < until:
            withdraw(ann)
            time.sleep(2)
        print(flood, dict(sum(counts.get(), collections.Counter())), flush=True)
    withdraw(ann)
    for number in range(5000):
        admin.call("people/invite", name="New", email=f"new{number}@example.com", role="customer")
    withdraw(ann)


for flood in os.environ.get("FLOODS", "same_name").split():
    with server(STET_MEMORY="64M", SMTP="log") as log:
        check(flood, log)
PYTHON
