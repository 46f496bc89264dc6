#!/usr/bin/env python3
"""Gives the built server as many full bags and long notes as ten years would, restarts it, and reads them."""
import csv
import datetime
import http.cookiejar
import io
import json
import os
import subprocess
import tempfile
import time
import urllib.error
import urllib.request
import uuid
from contextlib import contextmanager

BAGS = 3650
FIRST_DAY = datetime.date.today() - datetime.timedelta(days=80)
URL = os.environ["URL"]
HEAD = {"email": "hana@example.com", "password": "a-long-enough-password"}
browser = urllib.request.build_opener(urllib.request.HTTPCookieProcessor(http.cookiejar.CookieJar()))


def call(export, **arguments):
    headers = {"Content-Type": "application/json", "Idempotency-Key": str(uuid.uuid4()), "Origin": URL}
    request = urllib.request.Request(f"{URL}/_calls/{export}", json.dumps(arguments).encode(), headers)
    return json.loads(browser.open(request, timeout=30).read() or "null")


def wait_until_up():
    for _ in range(300):
        try:
            return browser.open(f"{URL}/healthz", timeout=5).close()
        except OSError:
            time.sleep(0.1)
    raise TimeoutError("the server didn't start")


@contextmanager
def server(data):
    settings = {"DATA": data, "ADMIN_EMAIL": HEAD["email"], "ADMIN_PASSWORD": HEAD["password"]}
    process = subprocess.Popen([os.environ["PROGRAM"]], env=os.environ | settings, stderr=subprocess.DEVNULL)
    try:
        wait_until_up()
        call("account/sign_in", **HEAD)
        yield
    finally:
        process.terminate()
        process.wait()


def note_on(entry_id):
    """It has 1,000 characters, and only its last word differs from the others'."""
    return f" #{entry_id}#".rjust(1000, "É")


def fill_the_log():
    """Each bag comes back one towel short."""
    for bag in range(BAGS):
        date = str(FIRST_DAY + datetime.timedelta(days=bag // 50))
        for direction, towels in [("bag", 999), ("delivery", 998)]:
            counts = {"sheets": 999, "towels": towels, "pillowcases": 999}
            entry_id = call("counting/record", direction=direction, tally={"date": date, "counts": counts})
            call("notes/write", id=entry_id, change={"was": "", "now": note_on(entry_id)})


def check_the_figures():
    overview = call("figures/overview")
    assert [row["owed"] for row in overview["kinds"]] == [0, BAGS, 0]
    assert [bag["owed"]["towels"] for bag in overview["bags"]] == [653, 999, 999, 999]
    assert call("statements/of_month", wanted=None)["lines"][4]["counts"]["towels"] == BAGS
    assert call("log/page", query={})["total"] == 2 * BAGS
    assert len(browser.open(f"{URL}/linen-log.csv", timeout=30).readlines()) == 2 * BAGS + 1


def check_the_notes():
    """Each takes about a tenth of a second. The last two are near the limit, and match every note."""
    for query, total in [
        ({}, 2 * BAGS),
        ({"page_size": 1000}, 2 * BAGS),
        ({"search": "#4321#"}, 1),
        ({"search": "zipper"}, 0),
        ({"search": "# " * 1000}, 2 * BAGS),
        ({"search": " ".join("e" * size for size in range(1, 62))}, 2 * BAGS),
    ]:
        started = time.monotonic()
        page = call("log/page", query=query)
        took = time.monotonic() - started
        assert page["total"] == total and all(row["note"] == note_on(row["id"]) for row in page["rows"])
        assert took < 2, f"{str(query)[:40]} took {took:.1f} s"

    sheet = browser.open(f"{URL}/linen-log.csv", timeout=30).read().decode("utf-8-sig")
    notes = [row["Note"] for row in csv.DictReader(io.StringIO(sheet))]
    assert notes == [note_on(entry_id) for entry_id in range(1, 2 * BAGS + 1)]


def set_days(usual, agreed):
    terms = call("agreement/current")["terms"]
    call("agreement/change", change={"was": terms, "now": terms | {"due_days": usual, "missing_days": agreed}})


def check_the_gaps():
    """Each day's bags lose 50 towels between them."""
    set_days(0, 14)
    [towels] = call("shortages/probably_lost")
    gaps = towels["estimate"]["gaps"]
    assert len(gaps) == 16 and towels["estimate"]["probably_lost"] == gaps[0]["pieces"]
    for gap in gaps:
        days = (datetime.date.fromisoformat(gap["date"]) - FIRST_DAY).days + 1
        assert gap["pieces"] == min(50 * days, BAGS)


def check_the_longest_period():
    """Every count is in it, and each of its 367 days has a gap."""
    set_days(0, 365)
    started = time.monotonic()
    assert [row["probably_lost"] for row in call("figures/overview")["kinds"]] == [0, 0, 0]
    assert call("shortages/probably_lost") == []
    took = time.monotonic() - started
    assert took < 1, f"the longest period took {took:.1f} s"


def check_the_largest_queries():
    """Each is answered or refused in a few hundredths of a second, unless the work outgrows its length."""
    words = [f"w{number}" for number in range(100_000)]
    for query in [
        {"filter": ",".join(f"status:{word}" for word in words)},
        {"filter": ",".join(f"direction:{word}" for word in words)},
        {"search": "e " * 500_000},
        {"search": "e" * 1_000_000},
        {"sort": ",".join(words)},
    ]:
        started = time.monotonic()
        try:
            call("log/page", query=query)
        except urllib.error.HTTPError as refusal:
            assert refusal.code == 400
        took = time.monotonic() - started
        assert took < 3, f"{str(query)[:40]} took {took:.0f} s"


with tempfile.TemporaryDirectory() as folder:
    with server(folder):
        fill_the_log()
    with server(folder):
        started = time.monotonic()
        check_the_figures()
        print(f"Three screens and the spreadsheet took {time.monotonic() - started:.2f} s.")
        check_the_notes()
        check_the_gaps()
        check_the_longest_period()
        check_the_largest_queries()
