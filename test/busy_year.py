#!/usr/bin/env python3
"""Puts a busy year through the built server, at the highest price, and reads it back."""
import datetime

from support.built_server import call, signed_in

SETS_A_DAY = 20


def work_one_day(day):
    for number in range(SETS_A_DAY):
        details = {
            "ticket": f"{day:%b%d}-{number}",
            "customer": "佐" * 60,
            "design": "桜" * 200,
            "price": 1_000_000,
            "done_on": str(day),
        }
        call("sets/hand_in", details=details)
    for entry in call("review/queue")["sets"]:
        call("review/accept_set", seen=entry)


def check_a_year():
    for days in range(365):
        work_one_day(datetime.date(2023, 1, 1) + datetime.timedelta(days))

    [row] = call("payroll/for_month", chosen="2023-03")["rows"]
    assert row["totals"]["total"] == 31 * SETS_A_DAY * 400_000, row

    query = {"search": "mar09-1", "filter": "", "sort": "", "page": 1, "page_size": 25}
    page = call("search/tickets", query=query)["page"]
    assert (page["total"], page["rows"][0]["number"]) == (11, "MAR09-1"), page


with signed_in():
    check_a_year()
