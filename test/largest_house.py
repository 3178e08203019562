#!/usr/bin/env python3
"""Starts the built server with no data, and plans the largest house it allows."""
import random
import time
from concurrent.futures import ThreadPoolExecutor

from built_server import Person, add_relative, answer_all, running_server

JOBS, RELATIVES, BUDGET = 60, 24, 100_000_000


def add_jobs(builder, house):
    for number in range(JOBS):
        details = dict(title=f"Job {number}".ljust(60, "x"), note="x" * 300, cost=3_000_000)
        builder.call("jobs/add", house_id=house, details=details)
    return builder.call("jobs/list", house_id=house)["jobs"]


def reprice_all(builder, house, jobs):
    for job in jobs:
        was = {field: value for field, value in job.items() if field != "id"}
        change = dict(was=was, now={**was, "cost": 1})
        builder.call("jobs/update", house_id=house, id=job["id"], change=change)


def timed_plan(person, house):
    started = time.monotonic()
    report = person.call("plan/show", house_id=house)
    print(f"The plan took {time.monotonic() - started:.3f} s.")
    return report


def split(builder, house):
    plan = timed_plan(builder, house)["plan"]
    return [job["id"] for job in plan["work"]], plan["set_aside"], plan["left"]


def set_contingency(builder, house, percent):
    was = builder.call("houses/overview", house_id=house)["settings"]
    change = dict(was=was, now={**was, "contingency": percent})
    builder.call("houses/update", house_id=house, change=change)
    return split(builder, house)


def split_with_overrun(builder, house, id, overrun):
    """Returns the plan's split while that job is booked and over its quote, and then cancels it."""
    seen = builder.call("bookings/preview", house_id=house, id=id)
    builder.call("bookings/book", house_id=house, id=id, seen=seen, reason="")
    bill = dict(actual_cost=3_000_000 + overrun)
    builder.call("bookings/update", house_id=house, id=id, change=dict(was={}, now=bill))
    billed = split(builder, house)
    builder.call("bookings/cancel", house_id=house, id=id, seen=bill)
    return billed


def book_all(builder, house, ranking):
    """Every job costs 1. This books the 20 least liked as essential, and then the 20 favorites."""
    was = dict(name="The Hall", budget=BUDGET)
    builder.call("houses/update", house_id=house, change=dict(was=was, now={**was, "budget": 40}))
    slowest = 0
    for id in ranking[40:] + ranking[:20]:
        seen = builder.call("bookings/preview", house_id=house, id=id)
        assert len(seen["pushed_out"]) == seen["is_essential"] == (id in ranking[40:])
        started = time.monotonic()
        builder.call("bookings/book", house_id=house, id=id, seen=seen, reason="x" * 300)
        slowest = max(slowest, time.monotonic() - started)
    print(f"The slowest booking took {slowest:.3f} s.")

    for id in ranking[40:45]:
        change = dict(was={}, now=dict(actual_cost=0, is_done=True))
        builder.call("bookings/update", house_id=house, id=id, change=change)
    builder.call("bookings/cancel", house_id=house, id=ranking[-1], seen=dict(reason="x" * 300))
    plan = timed_plan(builder, house)["plan"]
    assert [job["id"] for job in plan["work"]] == sorted(ranking[:26] + ranking[40:-1])
    assert plan["left"] == 0

    # The booked work costs 34 of the 40, and so has used most of a contingency of 20.
    assert set_contingency(builder, house, 50) == (sorted(ranking[:20] + ranking[40:-1]), 6, 0)
    seen = builder.call("bookings/preview", house_id=house, id=ranking[20])
    assert seen["from_contingency"] == 1
    builder.call("bookings/book", house_id=house, id=ranking[20], seen=seen, reason="x" * 300)


def main():
    builder = Person("builder")
    house = builder.call("houses/start", settings=dict(name="The Hall", budget=BUDGET))
    jobs = add_jobs(builder, house)
    ids = [job["id"] for job in jobs]
    tastes = [random.Random(seed).sample(ids, JOBS) for seed in range(RELATIVES)]
    relatives = [add_relative(builder, house, f"cousin{number}") for number in range(RELATIVES)]
    with ThreadPoolExecutor(6) as pool:
        list(pool.map(answer_all, relatives, [house] * RELATIVES, tastes))

    report = timed_plan(builder, house)
    points = {id: sum(2 * (JOBS - 1 - taste.index(id)) for taste in tastes) for id in ids}
    ranking = sorted(ids, key=lambda id: (-points[id], id))
    assert [job["id"] for job in report["plan"]["work"]] == sorted(ranking[:33])
    assert report["plan"]["left"] == 1_000_000
    assert set_contingency(builder, house, 50) == (sorted(ranking[:16]), 50_000_000, 2_000_000)
    billed = split_with_overrun(builder, house, ranking[0], 49_999_999)
    assert billed == (sorted(ranking[:16]), 1, 2_000_000)
    assert set_contingency(builder, house, 0) == (sorted(ranking[:33]), 0, 1_000_000)

    reprice_all(builder, house, jobs)
    for job in jobs:
        seen = dict(title=job["title"], cost=1)
        relatives[0].call("answers/keep", house_id=house, project=job["id"], seen=seen)
    voters = timed_plan(builder, house)["poll"]["voters"]
    assert len(voters) == RELATIVES
    for voter in voters:
        old_costs = [change["was"]["cost"] for change in voter["changes"]]
        assert old_costs == ([] if voter["name"] == "cousin0" else [3_000_000] * JOBS)

    book_all(builder, house, ranking)


with running_server():
    main()
