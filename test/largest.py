#!/usr/bin/env python3
"""Sends the built server offers with the most records and links that fit in 4 MiB."""
import json
import os
import subprocess
import time
import urllib.error
import urllib.request
from concurrent.futures import ThreadPoolExecutor

ADMIN = "the-admin-token-for-this-script"
MOST_CENTS, MOST_COPIES = 1_000_000_000, 100_000_000
PRICE = {"cents": MOST_CENTS, "cents_per_thousand": MOST_CENTS}
UNKNOWN_KEYS = [f"{at:04x}" for at in range(37_000)]  # These fill a request of 256 KiB.


def send(token, method, path, body=None, key=None):
    request = urllib.request.Request(
        os.environ["URL"] + path,
        method=method,
        data=None if body is None else json.dumps(body, separators=(",", ":")).encode(),
        headers={"authorization": f"Bearer {token}", "content-type": "application/json"},
    )
    if key:
        request.add_header("idempotency-key", key)
    started = time.monotonic()
    try:
        reply = urllib.request.urlopen(request, timeout=60)
    except urllib.error.HTTPError as refusal:
        reply = refusal
    text = reply.read()
    seconds, sent = time.monotonic() - started, len(request.data or b"")
    print(f"{method} {path}: {reply.status} in {seconds:.2f} s, {sent} bytes in, {len(text)} out")
    return reply.status, json.loads(text)


def call(*request):
    status, body = send(*request)
    assert status in (200, 201), (status, str(body)[:500])
    return body


def piece(number):
    """Has 20 choices and 50 operations. Each alternative requires the offer's next 20."""
    choices = []
    for at in range(number * 20, number * 20 + 20):
        requires = [f"a{(at + step) % 2000}" for step in range(1, 21)]
        alternative = {"key": f"a{at}", "name": f"{at:0200}", "price": PRICE, "requires": requires}
        choices.append({"key": f"c{at}", "kind": "paper", "alternatives": [alternative]})
    choices[0]["kind"] = "quantity"
    choices[0]["alternatives"][0]["quantity"] = MOST_COPIES

    needed_by = [piece_key(number)] + [choice["alternatives"][0]["key"] for choice in choices]
    operations = [
        {"key": f"o{number}-{at}", "name": "o" * 119, "price": PRICE, "needed_by": needed_by}
        for at in range(50)
    ]
    return {"key": piece_key(number), "name": "p", "choices": choices, "operations": operations}


def piece_key(number):
    return f"p{number:063}"


def setup(number):
    """Each hundred has its own name, or a job couldn't move from one hundred to the next."""
    needed_by = [piece_key(at) for at in range(100)] + [f"o{at}-0" for at in range(100)]
    return {
        "key": f"s{number:063}",
        "name": chr(ord("\N{PRINTER}") + number // 100) * 200,
        "cents": MOST_CENTS - 1,
        "split": "by_quantity",
        "needed_by": needed_by,
    }


def check_most_records():
    customer_id = call(ADMIN, "POST", "/accounts", {"name": "ann", "role": "customer"})["id"]
    ann = call(ADMIN, "POST", f"/accounts/{customer_id}/token")["token"]
    offer = {"pieces": [piece(at) for at in range(100)], "setups": [setup(at) for at in range(100)]}
    call(ADMIN, "POST", "/estimates", {"customer_id": customer_id, "title": "All", "offer": offer})
    assert len(call(ann, "GET", "/estimates/1")["offer"]["pieces"]) == 100

    order = {"revision": 1, "picks": [f"a{at}" for at in range(2000)]}
    total = 7000 * (MOST_CENTS + MOST_CENTS * MOST_COPIES // 1000) + 100 * (MOST_CENTS - 1)
    assert call(ann, "POST", "/estimates/1/preview", order)["total_cents"] == total
    with ThreadPoolExecutor() as pool:
        replies = pool.map(lambda _: send(ann, "POST", "/estimates/1/job", order), range(3))
        assert sorted(status for status, _ in replies) == [201, 409, 409]

    call(ADMIN, "PUT", "/estimates/1", {"revision": 1, "title": "Again", "offer": offer})
    assert call(ann, "GET", "/estimates/1/revisions/1")["title"] == "All"
    job_id = call(ann, "GET", "/jobs")["items"][0]["id"]
    lines = call(ann, "GET", f"/jobs/{job_id}")["lines"]
    assert len(lines) == 17_100 and sum(line["cents"] for line in lines) == total
    traced = call(ADMIN, "GET", f"/jobs/{job_id}/lines/17100/trace")
    assert traced["source"] == {"setup": setup(99)}
    page = call(ADMIN, "GET", "/reports/rejections")
    assert len(call(ADMIN, "GET", f"/reports/rejections?after={page['next']}")["items"]) == 100
    check_changes(ann, f"/jobs/{job_id}", order, total, offer)
    check_cancellation(ann, customer_id, order, offer)
    check_most_marks(ann, customer_id)


def check_changes(ann, job, order, total, offer):
    """Changes the largest job with everything marked, and then to a revision with other setups."""
    started, made = ([record["key"] for record in offer[kind]] for kind in ("pieces", "setups"))
    marks = call(ADMIN, "POST", f"{job}/progress", {"version": 1, "started": started, "made": made})
    assert marks["started"] == started and len(marks["made"]) == 100
    status, body = send(ADMIN, "POST", f"{job}/progress", {"version": 1, "made": UNKNOWN_KEYS})
    assert status == 422 and len(body["problems"]) == 100

    change = {**order, "version": 1, "owed_cents": total}
    with ThreadPoolExecutor() as pool:
        replies = pool.map(lambda _: send(ann, "POST", f"{job}/changes", change), range(3))
        assert sorted(status for status, _ in replies) == [201, 409, 409]

    others = {**offer, "setups": [setup(100 + at) for at in range(100)]}
    rekeyed = {**offer, "setups": [{**each, "name": setup(0)["name"]} for each in others["setups"]]}
    call(ADMIN, "PUT", "/estimates/1", {"revision": 2, "title": "Rekeyed", "offer": rekeyed})
    status, body = send(ann, "POST", f"{job}/changes", {**change, "version": 2, "revision": 3})
    assert (status, body["code"]) == (409, "setup_rekeyed")

    call(ADMIN, "PUT", "/estimates/1", {"revision": 3, "title": "Others", "offer": others})
    proposal = {**order, "version": 2, "revision": 4}
    owed = total + 100 * (MOST_CENTS - 1)
    assert call(ann, "POST", f"{job}/preview", proposal)["owed_cents"] == owed

    # The reply is too large for the library to keep, and a retry still has to get it.
    change = {**proposal, "owed_cents": owed}
    first, retried = (call(ann, "POST", f"{job}/changes", change, "change-3") for _ in range(2))
    assert first == retried == call(ann, "GET", f"{job}/versions/3")
    assert len(first["lines"]) == 17_100 and first["unused_setups"] == marks["made"]
    assert call(ann, "GET", job) == {**first, **marks}
    assert call(ann, "GET", "/jobs")["items"][0]["unused_setups"] == marks["made"]
    assert call(ADMIN, "GET", f"{job}/lines/17100/trace")["source"] == {"setup": setup(199)}
    status, body = send(ann, "POST", f"{job}/cancel", {"version": 3, "owed_cents": 0})
    assert (status, body["code"]) == (409, "piece_started")
    check_unmarking(job, marks, [each["key"] for each in others["setups"]], first)


def check_unmarking(job, marks, needed, latest):
    """Takes back 300 marks. The setups in `marks` are unused, so they're refunded."""
    call(ADMIN, "POST", f"{job}/progress", {"version": 3, "made": needed})
    unknown = {"version": 3, "made": UNKNOWN_KEYS}
    first, retried = (send(ADMIN, "POST", f"{job}/unmark", unknown, "unknown") for _ in range(2))
    assert first == retried and first[0] == 422 and len(first[1]["problems"]) == 100

    # The repeats fill the request.
    mistaken = {"version": 3, "started": marks["started"] * 19, "made": needed * 20}
    first, retried = (call(ADMIN, "POST", f"{job}/unmark", mistaken, "unmark") for _ in range(2))
    assert first == retried == {"started": [], "made": marks["made"]}

    unused = {"version": 3, "made": [each["key"] for each in marks["made"]] * 39}
    first, retried = (call(ADMIN, "POST", f"{job}/unmark", unused, "refund") for _ in range(2))
    assert first == retried == {"started": [], "made": []}
    refund = call(ADMIN, "GET", job)
    assert (refund["version"], refund["owed_cents"]) == (4, latest["total_cents"])
    assert refund["lines"] == latest["lines"] and refund["unused_setups"] == []


def check_cancellation(ann, customer_id, order, offer):
    call(ADMIN, "POST", "/estimates", {"customer_id": customer_id, "title": "All", "offer": offer})
    job = f"/jobs/{call(ann, 'POST', '/estimates/2/job', order)['id']}"
    made = [each["key"] for each in offer["setups"]]
    call(ADMIN, "POST", f"{job}/progress", {"version": 1, "made": made})
    last = call(ann, "POST", f"{job}/cancel", {"version": 1, "owed_cents": 100 * (MOST_CENTS - 1)})
    assert last["lines"] == [] and [each["key"] for each in last["unused_setups"]] == made
    call(ADMIN, "POST", f"{job}/unmark", {"version": 2, "made": made})
    assert call(ann, "GET", job)["difference_cents"] == -last["owed_cents"]


def check_most_marks(ann, customer_id):
    """Makes each revision's setups, until the marks are too large to be kept for a retry."""

    def content(hundreds):
        run = {"key": "c", "kind": "quantity", "alternatives": [{"key": "a", "name": "a", "quantity": 1}]}
        setups = [{**setup(hundreds * 100 + at), "needed_by": ["p"]} for at in range(100)]
        pieces = [{"key": "p", "name": "p", "choices": [run]}]
        return {"title": "Marks", "offer": {"pieces": pieces, "setups": setups}}

    call(ADMIN, "POST", "/estimates", {"customer_id": customer_id, **content(1)})
    job = f"/jobs/{call(ann, 'POST', '/estimates/3/job', {'revision': 1, 'picks': ['a']})['id']}"
    for number in range(1, 14):
        made = {"version": number, "made": [each["key"] for each in content(number)["offer"]["setups"]]}
        first, retried = (call(ADMIN, "POST", f"{job}/progress", made, f"m{number}") for _ in range(2))
        assert first == retried and len(first["made"]) == number * 100

        call(ADMIN, "PUT", "/estimates/3", {"revision": number, **content(number + 1)})
        change = {"version": number, "revision": number + 1, "picks": ["a"]}
        owed = (number + 1) * 100 * (MOST_CENTS - 1)
        call(ann, "POST", f"{job}/changes", {**change, "owed_cents": owed})

    left = call(ADMIN, "POST", f"{job}/unmark", {"version": 14, "made": [setup(100)["key"]]})
    assert left["made"] == first["made"][1:] == call(ann, "GET", job)["unused_setups"]
    assert len(json.dumps(left, ensure_ascii=False).encode()) > 1 << 20


def check_most_broken_links():
    pieces = [
        {
            "key": f"p{number}",
            "name": "p",
            "choices": [],
            "operations": [
                {"key": f"o{number}-{at}", "name": "o", "needed_by": ["x"] * 200} for at in range(50)
            ],
        }
        for number in range(98)
    ]
    estimate = {"customer_id": 2, "title": "Broken", "offer": {"pieces": pieces}}
    status, body = send(ADMIN, "POST", "/estimates", estimate)
    assert status == 422, (status, body)
    assert body["problems"][0]["field"] == "o0-0.needed_by.x"


def check_most_nuls():
    choices = [{"key": "c", "kind": "paper", "alternatives": [{"key": "a", "name": "\0"}] * 100}] * 14
    pieces = [{"key": "p", "name": "p", "choices": choices}] * 100
    estimate = {"customer_id": 2, "title": "NULs", "offer": {"pieces": pieces}}
    status, body = send(ADMIN, "POST", "/estimates", estimate)
    assert status == 400 and len(body["problems"]) == 100, (status, body)
    assert body["problems"][99]["field"] == "offer.pieces[0].choices[0].alternatives[99].name"


def wait_for_server():
    for _ in range(300):
        try:
            return urllib.request.urlopen(os.environ["URL"] + "/healthz", timeout=5).close()
        except OSError:
            time.sleep(0.1)
    raise TimeoutError("the server didn't start")


server = subprocess.Popen([os.environ["PROGRAM"]], env={**os.environ, "ADMIN_TOKEN": ADMIN})
try:
    wait_for_server()
    check_most_records()
    check_most_broken_links()
    check_most_nuls()
finally:
    server.terminate()
    server.wait()
