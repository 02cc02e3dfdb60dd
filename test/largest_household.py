#!/usr/bin/env python3
"""Fills the built server to its limits: in ways that make planning slow, and with crews and chains."""
import json
import os
import re
import subprocess
import time
import urllib.request

PEOPLE, SPANS, JOBS = 20, 200, 100
SITE = os.environ["URL"].rstrip("/")
LOG = "server.log"
PASSWORD = "a-long-password-for-tests"


class Client:
    def __init__(self):
        self.opener = urllib.request.build_opener(
            urllib.request.ProxyHandler({}), urllib.request.HTTPCookieProcessor()
        )

    def get(self, path):
        return self.opener.open(SITE + path, timeout=30).read().decode()

    def call(self, export, **arguments):
        headers = {"content-type": "application/json", "origin": SITE}
        body = json.dumps(arguments).encode()
        request = urllib.request.Request(f"{SITE}/_calls/{export}", body, headers)
        return json.loads(self.opener.open(request, timeout=30).read() or "null")


def wait_for(attempt):
    for _ in range(600):
        try:
            return attempt()
        except (OSError, IndexError):
            time.sleep(0.05)
    return attempt()


def signed_in(number):
    client = Client()
    client.call("account/sign_in", email=f"{number}@example.com", password=PASSWORD)
    return client


def move_in():
    people = [signed_in(0)]
    for number in range(1, PEOPLE):
        people[0].call("people/invite", name=f"No. {number}", email=f"{number}@example.com")
        code = wait_for(lambda: re.findall(r"/reset#([\w-]+)", open(LOG).read())[number - 1])
        Client().call("reset/set_password", code=code, password=PASSWORD)
        people.append(signed_in(number))
    return people


def timed_stages(viewer):
    began = time.monotonic()
    stages = [json.dumps(card["stage"]) for card in viewer.call("board/cards")]
    seconds = time.monotonic() - began
    print(f"planned {len(stages)} jobs in {seconds:.2f} s")
    assert len(stages) == JOBS and seconds < 5
    return stages


def check_seldom_free(people):
    # Everyone's times start at different minutes, and only the very last suits them all.
    first = int(time.time()) // 60 + 1440
    last = first + SPANS * 1440
    for number, person in enumerate(people):
        starts = [first + day * 1440 + number * 5 for day in range(SPANS - 1)] + [last]
        person.call("free_times/offer", spans=[{"start": at, "end": at + 120} for at in starts])

    # All but the first job are a minute too long, so each is planned twice, to the very end.
    for minutes in [120] + [121] * (JOBS - 1):
        details = {"title": "Raise the barn", "minutes": minutes, "crew_size": PEOPLE}
        people[0].call("jobs/add", details=details)

    stages = timed_stages(people[0])
    assert "suggested" in stages[0] and str(last) in stages[0]
    assert all("waiting" in stage for stage in stages[1:])


def start_afresh(people):
    for card in people[0].call("board/cards"):
        people[0].call("jobs/remove", seen={"id": card["id"], "details": card["details"]})
    for person in people:
        person.call("free_times/withdraw", spans=[{"start": 0, "end": 4_000_000_000}])


def check_one_short(people, **limits):
    # The 19 who are required are nearly always free, so each of them is looked at for every start.
    first = int(time.time()) // 60 + 1440
    for number, person in enumerate(people[:-1]):
        starts = [first + day * 1440 + number * 70 for day in range(SPANS)]
        person.call("free_times/offer", spans=[{"start": at, "end": at + 1439} for at in starts])

    required = [person["id"] for person in people[0].call("household/home")["housemates"][:-1]]
    for _ in range(JOBS):
        details = {"title": "Raise the barn", "crew_size": PEOPLE, "required": required} | limits
        people[1].call("jobs/add", details=details)

    assert all("waiting" in stage for stage in timed_stages(people[0]))


def check_full_crews(people):
    # Everyone is confirmed for every job, and each takes a whole day.
    first = int(time.time()) // 60 + 1440
    spans = [{"start": at, "end": at + 1440} for at in range(first, first + SPANS * 1441, 1441)]
    for person in people:
        person.call("free_times/offer", spans=spans)

    crew = [person["id"] for person in people[0].call("household/home")["housemates"]]
    details = {"title": "🛋" * 80, "minutes": 1440, "crew_size": PEOPLE}
    jobs = []
    for span in spans[:JOBS]:
        job_id = people[1].call("jobs/add", details=details)
        jobs.append({"job_id": job_id, "details": details, "booking": {"span": span, "crew": crew}})
        people[0].call("crews/confirm", seen=jobs[-1])

    people[1].call("crews/mark_done", seen=jobs[0])
    wait_for(lambda: re.findall("No. 1 marked it done", open(LOG).read())[PEOPLE - 2])

    people[0].call("people/move_out", id=crew[-1])
    people[0].call("people/move_back_in", id=crew[-1])
    schedules = people[0].call("free_times/everyone")
    assert [len(it["free"]) for it in schedules] == [SPANS] * (PEOPLE - 1) + [0]


def check_long_chain(people):
    # Each job comes after the five before it, and takes everyone for a whole day.
    first = int(time.time()) // 60 + 1440
    for person in people:
        person.call("free_times/offer", spans=[{"start": first, "end": first + JOBS * 1440 + 1}])

    crew = [person["id"] for person in people[0].call("household/home")["housemates"]]
    ids, jobs = [], []
    for at in range(first, first + JOBS * 1440, 1440):
        details = {"title": "🛋" * 80, "minutes": 1440, "crew_size": PEOPLE, "after": ids[-5:]}
        details["dates"] = {"first": "0001-01-01", "last": "9999-12-31"}
        ids.append(people[1].call("jobs/add", details=details))
        booking = {"span": {"start": at, "end": at + 1440}, "crew": crew}
        jobs.append({"job_id": ids[-1], "details": details, "booking": booking})
        people[0].call("crews/confirm", seen=jobs[-1])

    # The whole chain is put off by a minute, which has to begin with its last job.
    slowest = 0
    for job in reversed(jobs):
        began = time.monotonic()
        seen = people[0].call("crews/due_job", id=job["job_id"])
        span = job["booking"]["span"]
        span.update(start=span["start"] + 1, end=span["end"] + 1)
        people[0].call("crews/change_time", seen=seen, start=span["start"])
        slowest = max(slowest, time.monotonic() - began)
    print(f"changed the times of {JOBS} jobs, each in at most {slowest:.2f} s")
    assert slowest < 5

    began = time.monotonic()
    assert len(people[1].call("jobs/names")) == JOBS
    assert [it["id"] for it in people[0].call("people/going_too", id=crew[1])] == ids[1:]
    assert [it["id"] for it in people[1].call("crews/going_too", id=ids[0])] == ids[1:]
    people[1].call("crews/drop_out", seen=jobs[0], named=ids[1:])
    seconds = time.monotonic() - began
    print(f"called off a chain of {JOBS} jobs in {seconds:.2f} s")
    assert seconds < 5 and all("waiting_for" in stage for stage in timed_stages(people[0])[1:])


def main():
    settings = {"SMTP": "log", "ADMIN_EMAIL": "0@example.com", "ADMIN_PASSWORD": PASSWORD}
    program = os.environ["PROGRAM"]
    server = subprocess.Popen([program], env=os.environ | settings, stderr=open(LOG, "w"))
    try:
        wait_for(lambda: Client().get("/healthz"))
        people = move_in()
        check_seldom_free(people)
        start_afresh(people)
        check_one_short(people)
        start_afresh(people)
        check_one_short(people, hours={"from": "00:01"})  # a separate allowed time on every day
        start_afresh(people)
        check_full_crews(people)
        people[-1] = signed_in(PEOPLE - 1)
        start_afresh(people)
        check_long_chain(people)
    except Exception:
        print(open(LOG).read()[-2000:])
        raise
    finally:
        server.terminate()
        server.wait()


main()
