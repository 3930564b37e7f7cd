#!/usr/bin/env python3
"""Runs the built server for a very large block, with a thirty-year-old list.

Usage: large_block.py [HOUSEHOLDS [GARAGES]]
"""
import datetime
import sys
from concurrent.futures import ThreadPoolExecutor

from service import all_pages, call, post, with_server

HOUSEHOLDS = int(sys.argv[1]) if len(sys.argv) > 1 else 300
GARAGES = int(sys.argv[2]) if len(sys.argv) > 2 else 30


def add_household(number):
    """Each applies a day after the last, and all have the same circumstances."""
    household = post("/households", name="🏠" * 200)["id"]
    tenant, partner = (
        post(f"/households/{household}/residents", name=name, joined_on="1990-01-01")["id"]
        for name in ("tenant", "partner")
    )
    tenancy = post(f"/residents/{tenant}/tenancies", flat=f"{number}A", starts_on="1990-01-01")
    post(f"/circumstances/{tenancy['id']}/move", flat=f"{number}B", moved_on="2005-06-01")
    post(f"/residents/{tenant}/suspensions", reason="away", starts_on="2012-01-01", ends_before="2012-03-01")
    post(f"/residents/{partner}/priorities", level="high", evidence="🩺" * 2000,
         starts_on="2010-01-01", ends_before="2011-01-01")
    applied_on = datetime.date(1995, 1, 1) + datetime.timedelta(days=number)
    post(f"/households/{household}/applications", kind="garage", applied_on=str(applied_on))
    token = post(f"/residents/{tenant}/token")["token"]
    return {"id": household, "tenant": tenant, "partner": partner, "token": token}


def run():
    households = [add_household(number) for number in range(HOUSEHOLDS)]
    ids = [household["id"] for household in households]
    tokens = {household["id"]: household["token"] for household in households}

    listed = call("GET", "/lists/garage")
    days = (datetime.date.fromisoformat(listed["day"]) - datetime.date(1995, 1, 1)).days
    assert [place["household_id"] for place in listed["ranking"]] == ids
    assert listed["ranking"][0]["points"] == days + 2 * 365 - 60

    for number in range(GARAGES):
        post("/vacancies", space_id=post("/spaces", name=f"G{number}", kind="garage")["id"])

    def answer_all(answer):
        offers = all_pages("/offers?status=open")
        list(pool.map(lambda offer: post(f"/offers/{offer['id']}/{answer}", tokens[offer["household_id"]]), offers))
        return [offer["household_id"] for offer in offers]

    with ThreadPoolExecutor(8) as pool:
        list(pool.map(lambda id: post(f"/households/{id}/applications", tokens[id], kind="storage"), ids))
        assert answer_all("decline") == ids[:GARAGES]
        holders = answer_all("accept")
    assert len(call("GET", "/lists/storage")["ranking"]) == HOUSEHOLDS
    assert len(set(holders)) == GARAGES
    assert {space["held_by"] for space in all_pages("/spaces")} == set(holders)
    assert len(call("GET", "/offers/1")["ranking"]) == HOUSEHOLDS

    # This would have put the last household first for every offer.
    last = households[-1]
    late = post(f"/residents/{last['tenant']}/priorities", level="urgent", evidence="letter", starts_on="2000-01-01")
    assert [found["household_id"] for found in all_pages("/passed-over")] == [last["id"]] * (2 * GARAGES)
    post(f"/circumstances/{late['id']}/correct", starts_on="1900-01-01", ends_before="1990-01-01")
    assert all_pages("/passed-over") == []

    # The first five on the garage list refuse garages until they rest. One may have declined a
    # garage already, and so rest sooner.
    resting = [place["household_id"] for place in call("GET", "/lists/garage")["ranking"][:5]]
    refused = {}
    for number in range(3):
        post("/vacancies", space_id=post("/spaces", name=f"H{number}", kind="garage")["id"])
        while (offer := all_pages("/offers?status=open")[0])["household_id"] in resting:
            refused[offer["household_id"]] = post(f"/offers/{offer['id']}/decline")
        latest = str(datetime.date.fromisoformat(offer["made_on"]) + datetime.timedelta(days=60))
        assert post(f"/offers/{offer['id']}/extend", answer_by=latest)["answer_by"] == latest
        post(f"/offers/{offer['id']}/accept")

    def bars():
        return [call("GET", f"/households/{id}/applications/garage").get("bar") for id in resting]

    assert bars() == ["resting"] * 5
    for offer in refused.values():
        post(f"/offers/{offer['id']}/excuse")
    assert bars() == [None] * 5

    # Many rooms stand empty while everyone is suspended, and then one household can have the first.
    # Half have a tenancy for each year too, so that their points take longer to count.
    for household in households[::2]:
        for year in range(1995, 2025):
            post(f"/residents/{household['tenant']}/tenancies", flat="1A",
                 starts_on=f"{year}-01-01", ends_before=f"{year + 1}-01-01")
    suspensions = [
        post(f"/residents/{household['tenant']}/suspensions", reason="works", starts_on=listed["day"])["id"]
        for household in households
    ]
    rooms = [post("/spaces", name=f"S{number}", kind="storage")["id"] for number in range(3 * GARAGES)]
    vacancies = [post("/vacancies", space_id=room)["id"] for room in rooms]
    assert all_pages("/offers?status=open") == []
    call("DELETE", f"/circumstances/{suspensions[-1]}")
    post("/vacancies", space_id=rooms[-1])
    offers = all_pages("/offers?status=open")
    assert [(offer["vacancy_id"], offer["household_id"]) for offer in offers] == [(vacancies[0], last["id"])]

    # Every fifth household is left to a newcomer, and keeps its points and its place.
    def positions():
        return [{**place, "is_eligible": None}
                for kind in ("garage", "storage") for place in call("GET", f"/lists/{kind}")["ranking"]]

    before = positions()
    for household in households[::5]:
        post(f"/households/{household['id']}/residents", name="heir", joined_on=listed["day"])
        for leaver in (household["tenant"], household["partner"]):
            post(f"/residents/{leaver}/leave")
    assert positions() == before

    # Erasing them all at once takes their details and nobody else's, and costs no points.
    leavers = {household[who] for household in households[::5] for who in ("tenant", "partner")}
    others = [record for record in all_pages("/circumstances") if record["resident_id"] not in leavers]
    with ThreadPoolExecutor(8) as pool:
        list(pool.map(lambda leaver: post(f"/residents/{leaver}/erase"), leavers))
    assert all_pages("/circumstances") == others
    for household in households[::5]:
        names = [stay["name"] for stay in all_pages(f"/households/{household['id']}/stays")]
        assert names == ["(erased)", "(erased)", "heir"]
    assert positions() == before


with_server(run)
