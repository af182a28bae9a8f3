#!/usr/bin/env python3
"""Plans the largest day that's allowed on the built server, and checks what it says is short."""
import datetime
import json
import os
import random
import subprocess
import time
import urllib.error
import urllib.request

ROOMS, ENTRIES, MERGES = 40, 500, 50
URL = os.environ["URL"]
DATE = str(datetime.date.today() + datetime.timedelta(days=7))
opener = urllib.request.build_opener(urllib.request.ProxyHandler({}))
cookie = ""


class Refused(Exception):
    pass


def call(name, **arguments):
    global cookie
    headers = {"content-type": "application/json", "origin": URL, "cookie": cookie}
    request = urllib.request.Request(f"{URL}/_calls/{name}", json.dumps(arguments).encode(), headers)
    try:
        reply = opener.open(request, timeout=60)
    except urllib.error.HTTPError as refusal:
        raise Refused(f"{name}: {refusal.code} {refusal.read().decode()}")
    cookie = (reply.headers.get("set-cookie") or cookie).split(";")[0]
    return json.loads(reply.read() or "null")


def expect_refusal(words, name, **arguments):
    try:
        call(name, **arguments)
    except Refused as refusal:
        assert words in str(refusal), refusal
    else:
        raise SystemExit(f"{name} wasn't refused")


def wait_for_server():
    for _ in range(300):
        try:
            return opener.open(f"{URL}/healthz", timeout=5)
        except OSError:
            time.sleep(0.1)
    raise SystemExit("the server didn't start")


def times(start, end):
    return {key: f"{at // 60:02}:{at % 60:02}" for key, at in [("from", start), ("to", end)]}


def plan_day(dice):
    """Returns the toddlers and the adults in each room, by room and minute."""
    rooms = [call("rooms/add", room={"name": f"Room {i}", "capacity": 40}) for i in range(ROOMS)]
    toddlers = {room: [0] * 1440 for room in rooms}
    adults = {room: [0] * 1440 for room in rooms}
    for room in rooms:
        periods = ENTRIES // ROOMS + (rooms.index(room) < ENTRIES % ROOMS)
        edges = sorted(dice.sample(range(360, 1140), periods + 1))
        rows = []
        for start, end in zip(edges, edges[1:]):
            count = dice.randint(1, 30)
            rows.append({"id": start, **times(start, end), "toddlers": count})
            toddlers[room][start:end] = [count] * (end - start)
        call("head_counts/set", date=DATE, room=room, sheet={"was": {"rows": []}, "now": {"rows": rows}})

    for i in range(ENTRIES):
        adult, room = call("adults/add", adult={"name": f"Adult {i}"}), dice.choice(rooms)
        start = dice.randrange(360, 900)
        pause = start + dice.randrange(30, 150)
        breaks = [{"id": 0, **times(pause, pause + 30)}]
        details = {"adult": adult, "room": room, **times(start, start + 240), "breaks": breaks}
        call("shifts/add", date=DATE, details=details)
        for minute in [*range(start, pause), *range(pause + 30, start + 240)]:
            adults[room][minute] += 1

    # These are at night, when the rooms are empty, so they add work and leave the answers alone.
    for i in range(MERGES):
        merge = {"host": rooms[0], "guests": rooms[1:3], "span": {"from": i, "to": i + 1}}
        call("merging/add", date=DATE, merge=merge)

    one_more = {**details, **times(0, 60), "breaks": []}
    expect_refusal("more than 500 shifts", "shifts/add", date=DATE, details=one_more)
    one_more = {**merge, "span": {"from": 60, "to": 61}}
    expect_refusal("more than 50 merges", "merging/add", date=DATE, merge=one_more)
    return toddlers, adults


def timed(name):
    began = time.monotonic()
    result = call(name, date=DATE)
    print(f"{name} took {time.monotonic() - began:.2f} s, for {len(json.dumps(result)) // 1000} kB")
    return result


def check_day(toddlers, adults):
    day = timed("days/get")
    shown = {room: [0] * 1440 for room in toddlers}
    for shortage in day["shortages"]:
        for minute in range(shortage["span"]["from"], shortage["span"]["to"]):
            shown[shortage["room"]][minute] += shortage["missing"]
    for room in toddlers:
        missing = [max(0, -(-count // 5) - there) for count, there in zip(toddlers[room], adults[room])]
        assert shown[room] == missing, f"room {room} has the wrong shortages"

    merges = [shown["merge"] for shortage in day["shortages"] for shown in shortage["suggestions"]]
    assert merges, "no merge was suggested"
    for merge in merges:
        rooms = [merge["host"], *merge["guests"]]
        for minute in range(merge["span"]["from"], merge["span"]["to"]):
            count = sum(toddlers[room][minute] for room in rooms)
            assert count <= min(40, 5 * sum(adults[room][minute] for room in rooms)), merge
    timed("weeks/get")


settings = {"ADMIN_EMAIL": "director@example.com", "ADMIN_PASSWORD": "a-long-password"}
server = subprocess.Popen([os.environ["PROGRAM"]], env={**os.environ, **settings}, stderr=subprocess.DEVNULL)
try:
    wait_for_server()
    call("account/sign_in", email=settings["ADMIN_EMAIL"], password=settings["ADMIN_PASSWORD"])
    check_day(*plan_day(random.Random(1)))
finally:
    server.terminate()
    server.wait()
