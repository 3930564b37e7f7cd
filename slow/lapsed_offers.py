#!/usr/bin/env python3
"""Has 100 offers lapse together in a block of 500 households, while the secretary keeps working.

Usage: lapsed_offers.py [TENANCIES]
"""
import datetime
import os
import subprocess
import sys
import time

from service import all_pages, post, with_server

HOUSEHOLDS, GARAGES = 500, 100
TENANCIES = int(sys.argv[1]) if len(sys.argv) > 1 else 1
TODAY = datetime.date.today()


def day(number):
    return str(TODAY + datetime.timedelta(days=number))


def add_household(number):
    assert post("/households", name="A household")["id"] == number
    tenant, _ = (
        post(f"/households/{number}/residents", name=name, joined_on=day(-4000))["id"]
        for name in ("tenant", "partner")
    )
    starts = [day(-4000 + 130 * turn) for turn in range(TENANCIES)]
    for starts_on, ends_before in zip(starts, starts[1:] + [None]):
        post(f"/residents/{tenant}/tenancies", flat=f"{number}A", starts_on=starts_on, ends_before=ends_before)
    post(f"/households/{number}/applications", kind="garage", applied_on=day(number - 2000))


def let_offers_lapse():
    """The real clock can't be moved, so this moves the deadlines, which the database's rules forbid."""
    subprocess.run(["psql", "--quiet", os.environ["DATABASE_URL"], "--command", """
        alter table offer disable trigger user;
        update offer set made_on = made_on - 15, answer_by = answer_by - 15 where status = 'open';
        alter table offer enable trigger user
        """], check=True)


def open_offers():
    return [(offer["vacancy_id"], offer["household_id"]) for offer in all_pages("/offers?status=open")]


def add_resident(household):
    return post(f"/households/{household}/residents", name="newcomer", joined_on=day(-100))["id"]


def do_other_work(household):
    """These requests make offers themselves, or review past ones."""
    resident = add_resident(household)
    post(f"/households/{household}/applications", kind="storage")
    post(f"/residents/{resident}/priorities", level="raised", evidence="letter", starts_on=day(-100))
    post(f"/residents/{resident}/leave")


def lapse_while(work):
    # A day starts on the minute, and so does the server's search for lapses.
    time.sleep((58 - time.time()) % 60)
    let_offers_lapse()
    started, household = time.monotonic(), HOUSEHOLDS
    while (offered := len(open_offers())) < GARAGES:
        assert time.monotonic() - started < 120, f"only {offered} were offered afresh in two minutes"
        work(household)
        household -= 1
        time.sleep(2)
    print(f"{time.monotonic() - started:.0f} s to offer them all afresh, beside {work.__name__}")


def run():
    for number in range(1, HOUSEHOLDS + 1):
        add_household(number)
    garages = range(1, GARAGES + 1)
    for number in garages:
        post("/vacancies", space_id=post("/spaces", name=f"G{number}", kind="garage")["id"])
    assert open_offers() == [(number, number) for number in garages]

    # Each garage goes to the other household of its pair, and then to the next pair.
    lapse_while(add_resident)
    assert open_offers() == [(number, ((number - 1) ^ 1) + 1) for number in garages]
    lapse_while(do_other_work)
    assert open_offers() == [(number, ((number - 1) ^ 2) + 1) for number in garages]


with_server(run)
