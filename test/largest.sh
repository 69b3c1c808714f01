#!/bin/sh
# Publishes 50 versions of the largest notice through the built server, and checks that agreements
# to the first are still counted until a 51st asks for more. Each version changes the case of every
# name, which is the most work to compare. The longest name then replaces the one on those receipts.
# It prints how long the slowest call of each kind took.
PYTHONPATH="$(dirname "$0")" exec python3 -B - <<'PYTHON'
from client import server, sign_in_admin

longest_summary = "é" * 2000


def largest_terms(index, months):
    names = [f"{number}".rjust(100, "Éé"[months % 2]) for number in range(30)]
    title = f"{index}".rjust(100, "é")
    return dict(title=title, explanation="é" * 2000, data_used=names, recipients=names, months=months)


def republish(admin, ids, old_months, new_months):
    for index, id in enumerate(ids):
        change = {"was": largest_terms(index, old_months), "now": largest_terms(index, new_months)}
        admin.call("draft/update_purpose", id=id, change=change)
    admin.publish(longest_summary)


def check(admin):
    ids = [admin.call("draft/add_purpose", new_terms=largest_terms(index, 1200)) for index in range(40)]
    admin.publish(longest_summary)
    for topic in admin.call("choices/mine")["topics"]:
        admin.call("choices/answer", seen=topic["question"], agrees=True)

    for months in range(1200, 1151, -1):
        republish(admin, ids, months, months - 1)

    mine = admin.call("choices/mine")
    assert mine["version"] == 50
    assert [topic["standing"] for topic in mine["topics"]] == ["covered"] * 40
    assert [tally["covered"] for tally in admin.call("coverage/summary")["tallies"]] == [1] * 40
    assert admin.call("receipts/numbered", number=1)["terms"] == largest_terms(0, 1200)
    assert len(admin.call("receipts/mine")) == 40

    republish(admin, ids, 1151, 1152)
    republish(admin, ids, 1152, 1153)
    assert [topic["ended_in"] for topic in admin.call("choices/mine")["topics"]] == [51] * 40
    assert admin.call("receipts/numbered", number=1)["outcome"] == {"outgrown": 51}
    ends = [[period["end"]["reason"] for period in part["periods"]] for part in admin.call("records/mine")["purposes"]]
    assert ends == [[{"grew": 51}]] * 40, ends[0]
    assert len(admin.call("endings/purposes")) == 40
    [row] = admin.call("endings/list", id=ids[0], query={})["page"]["rows"]
    assert (row["receipt"], row["reason"]) == (1, {"grew": 51})

    longest = "\U0001d51e" * 100
    admin.call("account/change_name", name=longest)
    assert admin.call("account/my_name") == longest
    assert [row["customer"] for row in admin.call("receipts/mine")] == ["Admin"] * 40
    assert admin.call("ledger/list", query={"search": longest})["total"] == 40

    for index, id in enumerate(ids):
        admin.call("draft/remove_purpose", seen={"id": id, "terms": largest_terms(index, 1153)})
    admin.publish(longest_summary)
    assert admin.call("receipts/numbered", number=1)["outcome"] == {"outgrown_then_removed": 51}


with server():
    admin = sign_in_admin()
    check(admin)

for export, seconds in admin.slowest.items():
    print(f"{export}: {seconds * 1000:.0f} ms")
PYTHON
