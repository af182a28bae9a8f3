#!/usr/bin/env python3
"""Plans the largest days that are allowed on the built server, and checks what it says is short."""
import datetime
import itertools
import json
import os
import random
import subprocess
import sys
import time
import urllib.error
import urllib.request

ROOMS, ENTRIES, LOANS, MERGES, BREAKS = 40, 500, 100, 50, 10
URL = os.environ["URL"]
opener = urllib.request.build_opener(urllib.request.ProxyHandler({}))
cookie = ""


class Refused(Exception):
    pass


def call(name, **arguments):
    global cookie
    headers = {"content-type": "application/json", "origin": URL, "cookie": cookie}
    request = urllib.request.Request(f"{URL}/_calls/{name}", json.dumps(arguments).encode(), headers)
    try:
        reply = opener.open(request, timeout=60)
    except urllib.error.HTTPError as refusal:
        raise Refused(f"{name}: {refusal.code} {refusal.read().decode()}")
    cookie = (reply.headers.get("set-cookie") or cookie).split(";")[0]
    return json.loads(reply.read() or "null")


def expect_refusal(words, name, **arguments):
    try:
        call(name, **arguments)
    except Refused as refusal:
        assert words in str(refusal), refusal
    else:
        raise SystemExit(f"{name} wasn't refused")


def wait_for_server():
    for _ in range(300):
        try:
            return opener.open(f"{URL}/healthz", timeout=5)
        except OSError:
            time.sleep(0.1)
    raise SystemExit("the server didn't start")


def times(start, end):
    return {key: f"{at // 60:02}:{at % 60:02}" for key, at in [("from", start), ("to", end)]}


class Day:
    """Enters a day through the server, and keeps its own count of each room's minutes."""

    def __init__(self, date, rooms, staff):
        self.date, self.rooms, self.staff, self.shifts = str(date), rooms, staff, 0
        self.toddlers = {room: [0] * 1440 for room in rooms}
        self.adults = {room: [0] * 1440 for room in rooms}
        self.homes = {}  # Each adult's own room, and the minutes that they're in it.

    def set_counts(self, room, edges, next_count):
        rows = []
        for start, end in zip(edges, edges[1:]):
            count = next_count()
            rows.append({"id": start, **times(start, end), "toddlers": count})
            self.toddlers[room][start:end] = [count] * (end - start)
        call("head_counts/set", date=self.date, room=room, sheet={"was": {"rows": []}, "now": {"rows": rows}})

    def add_shift(self, room, start, end, breaks=()):
        rows = [{"id": pause[0], **times(*pause)} for pause in breaks]
        details = {"adult": self.staff[self.shifts], "room": room, **times(start, end), "breaks": rows}
        call("shifts/add", date=self.date, details=details)
        self.shifts += 1
        minutes = set(range(start, end)).difference(*(range(*pause) for pause in breaks))
        self.homes[details["adult"]] = (room, minutes)
        for minute in minutes:
            self.adults[room][minute] += 1
        return details["adult"]

    def lend(self, adult, room, start, end):
        call("lending/add", date=self.date, details={"adult": adult, "room": room, **times(start, end)})
        home, minutes = self.homes[adult]
        for minute in range(start, end):
            minutes.remove(minute)
            self.adults[home][minute] -= 1
            self.adults[room][minute] += 1


def scattered(day, dice):
    """The most periods, shifts and merges that a day may have, put anywhere."""
    for i, room in enumerate(day.rooms):
        periods = ENTRIES // ROOMS + (i < ENTRIES % ROOMS)
        day.set_counts(room, sorted(dice.sample(range(360, 1140), periods + 1)), lambda: dice.randint(1, 30))

    for _ in range(ENTRIES):
        room, start = dice.choice(day.rooms), dice.randrange(360, 900)
        pause = start + dice.randrange(30, 150)
        day.add_shift(room, start, start + 240, [(pause, pause + 30)])

    # These are at night, when the rooms are empty, so they add work and leave the answers alone.
    for i in range(MERGES):
        merge = {"host": day.rooms[0], "guests": day.rooms[1:3], "span": {"from": i, "to": i + 1}}
        call("merging/add", date=day.date, merge=merge)

    one_more = {"adult": day.staff[0], "room": room, **times(0, 60), "breaks": []}
    expect_refusal("more than 500 shifts", "shifts/add", date=day.date, details=one_more)
    one_more = {**merge, "span": {"from": 60, "to": 61}}
    expect_refusal("more than 50 merges", "merging/add", date=day.date, merge=one_more)


def short_breaks(dice, count):
    return [(start, start + 1) for start in dice.sample(range(360, 1140), count)]


def nobody_to_spare(day, dice):
    """Each break leaves a shortage, and no merge would cover one."""
    for room in day.rooms:
        day.set_counts(room, range(360, 1141, 65), lambda: 60)
        for _ in range(12):
            day.add_shift(room, 360, 1140, short_breaks(dice, BREAKS))


# Each kind of room makes another part of the search long. It has toddlers, adults, and their breaks.
OFTEN_SHORT = [(40, 8, BREAKS), (40, 7, BREAKS)]
ALWAYS_SHORT = [(5, 0, 0), (10, 0, 0), (40, 0, 0)]
WITH_SPARE_ADULTS = [(0, 1, 0), (0, 6, BREAKS), (0, 12, BREAKS)]


def mixed(short, spare):
    """Half of the rooms are of each kind, which gives the most merges to try."""

    def plan(day, dice):
        for room, (toddlers, adults, breaks) in zip(day.rooms, itertools.cycle([short, spare])):
            day.set_counts(room, range(360, 1141, 65), lambda: toddlers)
            for _ in range(adults):
                day.add_shift(room, 360, 1140, short_breaks(dice, breaks))

    plan.__name__ = f"{short} beside {spare}"
    return plan


def all_in_one_room(day, dice, fill=nobody_to_spare):
    """Every room has moved, so each entry has to be followed through the merges."""
    for guest in day.rooms[1:]:
        merge = {"host": day.rooms[0], "guests": [guest], "span": {"from": 360, "to": 1140}}
        call("merging/add", date=day.date, merge=merge)
    fill(day, dice)
    for people in [day.toddlers, day.adults]:
        everyone = [sum(counts) for counts in zip(*people.values())]
        people.update({room: [0] * 1440 for room in day.rooms})
        people[day.rooms[0]] = everyone


def spare_on_and_off(day, dice):
    """The most loans, with 41 adults spare for a minute at a time, and the other rooms often short."""
    hall, others = day.rooms[0], day.rooms[1:]
    for i in range(141):  # The first 39 take turns on a break, so one is away at each even minute.
        day.add_shift(hall, 360, 1140, [(at, at + 1) for at in range(360 + 2 * i, 1140, 78) if i < 39])
    for adult in day.staff[41:140]:
        day.lend(adult, others[0], 360, 1140)
    for i in range(ENTRIES - 141):
        day.add_shift(others[1 + i % 38], 360, 1140, short_breaks(dice, BREAKS))

    began = time.monotonic()
    day.lend(day.staff[140], others[0], 360, 1140)
    print(f"  lending/add took {time.monotonic() - began:.2f} s")
    one_more = {"adult": day.staff[40], "room": others[0], **times(360, 361)}
    expect_refusal(f"more than {LOANS} loans", "lending/add", date=day.date, details=one_more)
    day.set_counts(hall, [360, 1140], lambda: 200)
    for room in others[1:]:
        day.set_counts(room, range(360, 1141, 65), lambda: 60)


def lent_within_one_room(day, dice):
    all_in_one_room(day, dice, fill=spare_on_and_off)


def timed(name, day, **arguments):
    began = time.monotonic()
    result = call(name, date=day.date, **arguments)
    print(f"  {name} took {time.monotonic() - began:.2f} s, for {len(json.dumps(result)) // 1000} kB")
    return result


def check_day(day):
    """Returns how many merges were suggested."""
    toddlers, adults = day.toddlers, day.adults
    shortages = timed("days/get", day)["shortages"]
    shown = {room: [0] * 1440 for room in toddlers}
    for shortage in shortages:
        for minute in range(shortage["span"]["from"], shortage["span"]["to"]):
            shown[shortage["room"]][minute] += shortage["missing"]
    for room in toddlers:
        missing = [max(0, -(-count // 5) - there) for count, there in zip(toddlers[room], adults[room])]
        assert shown[room] == missing, f"room {room} has the wrong shortages"

    spare = {
        adult: {minute for minute in minutes if toddlers[home][minute] <= 5 * (adults[home][minute] - 1)}
        for adult, (home, minutes) in day.homes.items()
    }
    for shortage in shortages:
        minutes = set(range(shortage["span"]["from"], shortage["span"]["to"]))
        lenders = sum(not minutes.isdisjoint(own) for own in spare.values())
        assert len(shortage["loans"]) == min(6, lenders), shortage
        for offer in shortage["loans"]:
            lent = set(range(offer["loan"]["span"]["from"], offer["loan"]["span"]["to"]))
            assert lent <= minutes and lent <= spare[offer["adult"]], offer

    merges = [shown["merge"] for shortage in shortages for shown in shortage["suggestions"]]
    for merge in merges:
        rooms = [merge["host"], *merge["guests"]]
        for minute in range(merge["span"]["from"], merge["span"]["to"]):
            count = sum(toddlers[room][minute] for room in rooms)
            assert count <= min(40, 5 * sum(adults[room][minute] for room in rooms)), merge
    timed("weeks/get", day)
    return len(merges)


def check_handover(day, substitute):
    """One adult has every shift that a day may have, and every loan."""
    print("hand_over")
    adult, shift_rooms = day.staff[0], itertools.cycle(day.rooms[1:])
    for start in range(0, 2 * ENTRIES, 2):
        pause = {"id": start, **times(start + 1, start + 2)}
        details = {"adult": adult, "room": next(shift_rooms), **times(start, start + 2), "breaks": [pause]}
        call("shifts/add", date=day.date, details=details)
    for start in range(0, 2 * LOANS, 2):
        call("lending/add", date=day.date, details={"adult": adult, "room": day.rooms[0], **times(start, start + 1)})

    before = call("days/get", date=day.date)
    seen = [{"details": shift["details"], "loans": [it["loan"] for it in shift["loans"]]} for shift in before["shifts"]]
    done = timed("shifts/hand_over", day, adult=adult, seen=seen, substitute=substitute)
    after = call("days/get", date=day.date)
    assert done["shift_count"] == ENTRIES and after["rooms"] == before["rooms"]
    assert [shift["details"] for shift in after["shifts"]] == [{**it["details"], "adult": substitute} for it in seen]
    assert [planned["shown"]["adult"] for planned in after["loans"]] == [substitute] * LOANS


def check_days():
    rooms = [call("rooms/add", room={"name": f"Room {i}", "capacity": 40}) for i in range(ROOMS)]
    staff = [call("adults/add", adult={"name": f"Adult {i}"}) for i in range(ENTRIES)]
    weeks = itertools.count(1)

    def next_day():
        return Day(datetime.date.today() + datetime.timedelta(weeks=next(weeks)), rooms, staff)

    def merges_offered(plan):
        print(plan.__name__)
        day = next_day()
        plan(day, random.Random(1))
        return check_day(day)

    assert merges_offered(scattered) > 0
    assert merges_offered(nobody_to_spare) == 0
    assert merges_offered(spare_on_and_off) == 0
    check_handover(next_day(), staff[1])
    if "--every-shape" not in sys.argv:  # slow/every_large_day.sh passes this.
        return

    assert merges_offered(all_in_one_room) == 0
    assert merges_offered(lent_within_one_room) == 0
    for short, spare in itertools.product(OFTEN_SHORT + ALWAYS_SHORT, WITH_SPARE_ADULTS):
        could_cover = short[0] <= 5 * (short[1] + 2 * spare[1])
        assert (merges_offered(mixed(short, spare)) > 0) == could_cover


settings = {"ADMIN_EMAIL": "director@example.com", "ADMIN_PASSWORD": "a-long-password"}
server = subprocess.Popen([os.environ["PROGRAM"]], env={**os.environ, **settings}, stderr=subprocess.DEVNULL)
try:
    wait_for_server()
    call("account/sign_in", email=settings["ADMIN_EMAIL"], password=settings["ADMIN_PASSWORD"])
    check_days()
finally:
    server.terminate()
    server.wait()
