#!/usr/bin/env python3
"""Enters five years of newcomers and expenses into the built server, and recounts its figures."""
import datetime
import http.client
import json
import os
import random
import subprocess
import time
import uuid

PEOPLE = 3000
SOURCES = 12
EXPENSES = 2000
LOGIN = {"email": "owner@example.com", "password": "a-long-test-password"}


class Client:
    def __init__(self):
        self.connection = http.client.HTTPConnection("127.0.0.1", int(os.environ["PORT"]), timeout=60)
        self.headers = {"content-type": "application/json", "origin": os.environ["URL"]}
        for _ in range(300):
            try:
                self.connection.connect()
                return
            except ConnectionRefusedError:
                time.sleep(0.1)

    def call(self, export, **arguments):
        headers = {**self.headers, "idempotency-key": str(uuid.uuid4())}
        self.connection.request("POST", f"/_calls/{export}", json.dumps(arguments, default=str), headers)
        reply = self.connection.getresponse()
        body = reply.read()
        assert reply.status == 200, (export, reply.status, body)
        if cookie := reply.getheader("set-cookie"):
            self.headers["cookie"] = cookie.split(";")[0]
        return json.loads(body)


def days(count):
    return datetime.timedelta(days=count)


def enter_people(owner):
    """Returns each person's source, first contact, and day of joining or None."""
    today = datetime.date.fromisoformat(owner.call("studio/current")["today"])
    sources = [owner.call("sources/add", name=f"Source {n}") for n in range(SOURCES)]
    rng, people = random.Random(1), []
    for number in range(PEOPLE):
        source, first = rng.choice(sources), today - days(rng.randrange(5 * 365))
        details = {"name": f"Person {number}", "phone": f"555{number:07}"}
        lead_id = owner.call(
            "newcomers/add", details=details, source_id=source, first_contact=first, has_visited=True
        )
        joined = first + days(rng.randrange(60))
        if joined <= today and rng.random() < 0.4:
            owner.call("dates/record", id=lead_id, milestone="joined", day=joined)
        else:
            joined = None
        people.append((source, first, joined))
    return people


def join_by_duplicates(owner, people):
    """Some of those who hadn't joined do so on a second entry, which is then set aside."""
    started = time.monotonic()
    chosen = [number for number, (_, _, joined) in enumerate(people) if not joined][:20]
    for number in chosen:
        source, first, _ = people[number]
        duplicate = owner.call(
            "newcomers/add", details={"name": "Twin"}, source_id=people[0][0], first_contact=first, has_visited=False
        )
        owner.call("dates/record", id=duplicate, milestone="joined", day=first)
        kept = owner.call("directory/could_keep", id=duplicate, search=f"Person {number}")
        kept_id = next(it["listed"]["id"] for it in kept if it["listed"]["name"] == f"Person {number}")
        owner.call("corrections/set_aside", id=duplicate, reason="Entered twice", kept_id=kept_id)
        people[number] = (source, first, first)
    print(f"Each duplicate took {1000 * (time.monotonic() - started) / len(chosen):.0f} ms.")


def check_searches(owner):
    """Person 1 has over a thousand partial matches."""
    started = time.monotonic()
    suggested = owner.call("directory/suggest", name="PERSON 1")
    print(f"Suggesting took {1000 * (time.monotonic() - started):.0f} ms.")
    assert len(suggested["people"]) == 5 and suggested["people"][0]["name"] == "Person 1"
    assert suggested["more"] == sum("1" in str(number) for number in range(PEOPLE)) - 5
    assert owner.call("directory/page", query={"search": "PERSON 1"})["total"] == suggested["more"] + 5
    by_phone = owner.call("directory/page", query={"search": "+1 555/000/2999"})
    assert [row["name"] for row in by_phone["rows"]] == ["Person 2999"]


def check_comparison(owner, people, span):
    started = time.monotonic()
    compared = owner.call("comparison/of_sources", tried_span=span, period="all_time")
    print(f"Comparing at {span} days took {1000 * (time.monotonic() - started):.0f} ms.")
    cutoff = datetime.date.fromisoformat(compared["cutoff"])
    assert len(compared["sources"]) == SOURCES
    for row in compared["sources"]:
        counted = [(first, joined) for source, first, joined in people if source == row["id"] and first <= cutoff]
        in_time = sum(1 for first, joined in counted if joined and joined <= first + days(span))
        assert (row["tally"]["joined"], row["tally"]["counted"]) == (in_time, len(counted)), row


def check_call_list(owner, people):
    listed = owner.call("call_list/current")
    today = datetime.date.fromisoformat(listed["today"])
    days_left = sorted(30 - (today - first).days for _, first, joined in people if not joined)
    assert [person["days_left"] for person in listed["to_call"]] == [n for n in days_left if 0 <= n <= 7]


def check_call_backs(owner):
    """Everyone to call is given the last day that's allowed, with the longest note."""
    listed = owner.call("call_list/current")
    day = datetime.date.fromisoformat(listed["today"]) + days(60)
    for person in listed["to_call"]:
        owner.call("call_list/log_call", id=person["id"], outcome="spoke", note="é" * 500, call_back=day)
    waiting = owner.call("call_list/current")["called_or_waiting"]
    assert waiting and owner.call("call_list/count") == 0
    assert [(it["id"], it["call_back"]) for it in waiting] == [(it["id"], str(day)) for it in listed["to_call"]]


def record_expenses(owner, people):
    """Records long, large expenses, and returns the source, first day and cents of the unvoided."""
    today = datetime.date.fromisoformat(owner.call("studio/current")["today"])
    rng, unvoided = random.Random(2), []
    for number in range(EXPENSES):
        source, first, cents = rng.choice(people)[0], today - days(rng.randrange(4 * 365)), 100_000_000 - number
        expense_id = owner.call(
            "expenses/record",
            source_id=source,
            amount=f"{cents // 100:,}.{cents % 100:02}",
            first_day=first,
            last_day=first + days(365),
            note="é" * 200,
        )
        if number % 10 == 9:
            owner.call("expenses/void", id=expense_id, reason="A muddle")
        else:
            unvoided.append((source, first, cents))
    assert len(owner.call("expenses/list")) == EXPENSES
    return unvoided


def check_costs(owner, people, unvoided):
    started = time.monotonic()
    costs = owner.call("costs/of_sources", tried_span=30, period="2000-01-01_to_9999-12-31")
    print(f"Working out the costs took {1000 * (time.monotonic() - started):.0f} ms.")
    cutoff = datetime.date.fromisoformat(costs["cutoff"])
    assert len(costs["sources"]) == SOURCES
    assert costs["total"]["counted_cents"] + costs["total"]["too_new_cents"] == sum(it[2] for it in unvoided)
    for row in costs["sources"]:
        bills = [(first, cents) for source, first, cents in unvoided if source == row["id"]]
        spent = sum(
            cents // 366 + (day < cents % 366)
            for first, cents in bills
            for day in range(min(366, (cutoff - first).days + 1))
        )
        members = sum(
            source == row["id"] and min(bills)[0] <= first <= cutoff and joined <= first + days(30)
            for source, first, joined in people
            if joined
        )
        assert (row["sums"]["counted_cents"], row["sums"]["joined"]) == (spent, members), row
        assert row["per_member"] == spent // members + (2 * (spent % members) >= members), row


def check_long_queries(owner):
    """No text that fits in a request may keep the server busy."""
    size = 1_000_000
    runs = ["1" * size, "n" * size, "-" * size, "é" * (size // 6)]
    lists = [
        "".join(pattern.format(n) for n in range(size // 8))[:size]
        for pattern in ("{} ", "source:{:032},", "status:{:09},")
    ]
    slow = []
    for field in ("search", "filter", "sort", "entry to keep", "name on Add"):
        for text in runs + lists:
            started = time.monotonic()
            if field == "entry to keep":
                owner.call("directory/could_keep", id="", search=text)
            elif field == "name on Add":
                owner.call("directory/suggest", name=text)
            else:
                owner.call("directory/page", query={field: text})
            if (seconds := time.monotonic() - started) >= 2:
                slow.append(f"{field}={text[:8]}… took {seconds:.0f} s")
    assert not slow, slow
    assert owner.call("directory/page", query={"search": "1" * size})["total"] == 0


def main():
    settings = {"ADMIN_EMAIL": LOGIN["email"], "ADMIN_PASSWORD": LOGIN["password"]}
    with open("server.log", "w") as log:
        server = subprocess.Popen([os.environ["PROGRAM"]], env={**os.environ, **settings}, stdout=log, stderr=log)
    try:
        owner = Client()
        owner.call("account/sign_in", **LOGIN)
        people = enter_people(owner)
        join_by_duplicates(owner, people)
        check_searches(owner)
        for span in (1, 30, 365):
            check_comparison(owner, people, span)
        check_call_list(owner, people)
        check_call_backs(owner)
        check_long_queries(owner)
        check_costs(owner, people, record_expenses(owner, people))
    finally:
        server.terminate()
        server.wait()


main()
