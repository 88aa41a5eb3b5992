#!/usr/bin/env python3
"""Puts a busy year through the built server, at the highest price, and reads it back."""
import datetime
import http.cookiejar
import json
import os
import subprocess
import tempfile
import urllib.request
import uuid

SETS_A_DAY = 20
PASSWORD = "a-long-password"
browser = urllib.request.build_opener(
    urllib.request.ProxyHandler({}),
    urllib.request.HTTPCookieProcessor(
        # As a browser does, this sends a Secure cookie to its own machine.
        http.cookiejar.CookieJar(http.cookiejar.DefaultCookiePolicy(secure_protocols=["http"]))
    ),
)


def call(name, **arguments):
    url = os.environ["URL"].rstrip("/")
    headers = {"content-type": "application/json", "origin": url, "idempotency-key": uuid.uuid4().hex}
    request = urllib.request.Request(f"{url}/_calls/{name}", json.dumps(arguments).encode(), headers)
    with browser.open(request, timeout=60) as reply:
        return json.load(reply)


def work_one_day(day):
    for number in range(SETS_A_DAY):
        details = {
            "ticket": f"{day:%b%d}-{number}",
            "customer": "佐" * 60,
            "design": "桜" * 200,
            "price": 1_000_000,
            "done_on": str(day),
        }
        call("sets/hand_in", details=details)
    for entry in call("review/queue")["sets"]:
        call("review/accept_set", seen=entry)


def check_a_year():
    call("account/sign_in", email="owner@example.com", password=PASSWORD)
    for days in range(365):
        work_one_day(datetime.date(2023, 1, 1) + datetime.timedelta(days))

    [row] = call("payroll/for_month", chosen="2023-03")["rows"]
    assert row["totals"]["total"] == 31 * SETS_A_DAY * 400_000, row

    query = {"search": "mar09-1", "filter": "", "sort": "", "page": 1, "page_size": 25}
    page = call("search/tickets", query=query)["page"]
    assert (page["total"], page["rows"][0]["number"]) == (11, "MAR09-1"), page


with tempfile.TemporaryDirectory() as folder:
    settings = {"DATA": f"{folder}/data", "ADMIN_EMAIL": "owner@example.com", "ADMIN_PASSWORD": PASSWORD}
    server = subprocess.Popen(
        [os.environ["PROGRAM"]],
        env=os.environ | settings,
        stdout=subprocess.PIPE,
        stderr=subprocess.DEVNULL,
    )
    try:
        assert server.stdout.readline().startswith(b"ready"), "the server didn't start"
        check_a_year()
    finally:
        server.terminate()
        server.wait()
