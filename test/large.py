#!/usr/bin/env python3
"""Fills the built server with more than a whole field's results, and checks it after a kill."""
import http.client
import json
import math
import os
import subprocess
import time
import uuid
from datetime import date, timedelta

# One quantity has 300 results, and 30 more have 20 each. Another's 600 share a source, and at
# the end, a last one's 600 are moved by a merge.
SIZES = [300] + [20] * 30
PASSWORD = "a-long-password"


class Server:
    """Each new address adds an admin, which gets a second account without any mail."""

    def __init__(self, email):
        self.email = email

    def __enter__(self):
        settings = dict(os.environ, ADMIN_EMAIL=self.email, ADMIN_PASSWORD=PASSWORD)
        with open("server.log", "a") as log:
            program = [os.environ["PROGRAM"]]
            self.process = subprocess.Popen(program, env=settings, stdout=log, stderr=log)
        self.cookie = ""
        return self

    def __exit__(self, *_):
        self.process.kill()
        self.process.wait()

    def sign_in(self):
        for _ in range(600):
            try:
                return self.call("account/sign_in", email=self.email, password=PASSWORD)
            except ConnectionError:
                time.sleep(0.1)
        raise TimeoutError("the server didn't start")

    def call(self, export, **arguments):
        connection = http.client.HTTPConnection("127.0.0.1", int(os.environ["PORT"]), timeout=60)
        headers = {
            "content-type": "application/json",
            "origin": os.environ["URL"],
            "cookie": self.cookie,
            "idempotency-key": str(uuid.uuid4()),
        }
        connection.request("POST", f"/_calls/{export}", json.dumps(arguments), headers)
        reply = connection.getresponse()
        body = reply.read()
        connection.close()
        assert reply.status < 300, (export, reply.status, body)
        if cookies := reply.headers.get_all("set-cookie"):
            self.cookie = "; ".join(cookie.split(";")[0] for cookie in cookies)
        return json.loads(body) if body else None


def numbers(n):
    return 100 + n % 11, 1 + n % 4


def add_quantity(server, name, size):
    """The results come in chains of ten updates. Returns their ids."""
    quantity = server.call("quantities/add", details={"name": name}, has_usual_criteria=True)
    results = []
    for n in range(size):
        value, uncertainty = numbers(n)
        details = {
            "label": f"Paper {n}",
            "published": str(date(2000, 1, 1) + timedelta(n)),
            "measurement": {"value": str(value), "uncertainty": str(uncertainty)},
            "author_ids": [],
            "replaces": results[-1] if n % 10 else None,
        }
        results.append(server.call("results/add", quantity_id=quantity, details=details))
    return results


def grade(server, result, color):
    sheet = server.call("reviews/mine", result_id=result)
    answers = [dict(answer, grade=color, reason="x" * 1000) for answer in sheet["review"]["answers"]]
    change = {"was": sheet["review"], "now": {"answers": answers}}
    server.call("reviews/save", seen=sheet["subject"], change=change)


def add_sharing(server, name, size):
    """Each result is 10, with 0.6 unshared and 0.8 from one source. Returns all the ids."""
    quantity = server.call("quantities/add", details={"name": name}, has_usual_criteria=True)
    source = server.call("sources/add", quantity_id=quantity, name="Ensembles")
    parts = [
        {"id": 0, "name": "sys", "size": "0.6"},
        {"id": 1, "name": "stat", "size": "0.8", "source_id": source},
    ]
    details = {
        "published": "2020-06-15",
        "measurement": {"value": "10", "parts": parts},
        "author_ids": [],
    }
    return quantity, source, [
        server.call("results/add", quantity_id=quantity, details=dict(details, label=f"Paper {n}"))
        for n in range(size)
    ]


def check_average(summary, size):
    """Only the ninth result of each chain is averaged."""
    averaged = [numbers(n) for n in range(8, size, 10)]
    weight = sum(1 / width**2 for _, width in averaged)
    mean = sum(value / width**2 for value, width in averaged) / weight
    found = summary["average"]
    assert found["count"] == len(averaged), found
    assert math.isclose(found["estimate"]["value"], mean), found
    assert math.isclose(found["estimate"]["uncertainty"], weight**-0.5), found


with Server("editor@example.com") as server:
    server.sign_in()
    entered = [add_quantity(server, f"Quantity {n}", size) for n, size in enumerate(SIZES)]
    shared, _, sharing = add_sharing(server, "Shared", 600)

# The last result of each chain is graded red.
with Server("reviewer@example.com") as server:
    server.sign_in()
    for results in entered:
        for n, result in enumerate(results):
            grade(server, result, "red" if n % 10 == 9 else "green")
    for result in sharing:
        grade(server, result, "green")

with Server("editor@example.com") as server:
    server.sign_in()
    started = time.monotonic()
    summaries = server.call("reports/overview")
    print(f"The overview of {sum(SIZES) + len(sharing)} results took {time.monotonic() - started:.3f} s.")
    assert len(summaries) == len(SIZES) + 1
    for summary, size in zip(summaries, SIZES):
        check_average(summary, size)

    started = time.monotonic()
    found = server.call("reports/of_quantity", id=shared)["average"]
    print(f"The report of {len(sharing)} sharing results took {time.monotonic() - started:.3f} s.")
    assert found["count"] == 600 and found["estimate"]["value"] == 10, found
    assert round(found["estimate"]["uncertainty"], 6) == 0.800375, found

    twice, spare, moved = add_sharing(server, "Listed twice", 600)
    kept = server.call("sources/add", quantity_id=twice, name="MILC")
    seen = {"id": spare, "name": "Ensembles", "result_ids": sorted(moved)}
    started = time.monotonic()
    server.call("sources/merge", seen=seen, kept_id=kept)
    took = time.monotonic() - started
    print(f"A merge of {len(moved)} results took {took:.3f} s.")
    assert took < 5

with Server("editor@example.com") as server:
    server.sign_in()
    report = server.call("reports/of_quantity", id=twice)
    assert report["sources"] == [{"id": kept, "name": "MILC"}], report["sources"]
    used = [result["details"]["measurement"]["parts"][1]["source_id"] for result in report["results"]]
    assert used == [kept] * 600
    latest, earlier = server.call("history/list", quantity_id=twice, cursor="")["lines"][:2]
    labels = ", ".join(f"Paper {n} (stat: 0.8)" for n in range(600))
    assert latest["what"] == f"merged the source Ensembles into MILC, which moved {labels}"
    assert earlier["what"] == "added the source MILC", earlier
