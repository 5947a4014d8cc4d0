#!/usr/bin/env python3
"""Runs the built program on a county far larger than a series needs: 225 places, 420 roads, eight
books and 900 claims, all true until a dozen places are knocked out of line. Then the bridges become
ferries with hours, and it gets 80 journeys of twelve stages, first by road and then across country."""
import csv
import fcntl
import json
import math
import os
import pty
import random
import select
import struct
import subprocess
import termios
import time
from xml.etree import ElementTree

SIDE, SPACING, BOOKS, CLAIMS, KNOCKED, JOURNEYS = 15, 16, 8, 900, 12, 80
rng = random.Random(1)
cells = [(column, row) for column in range(SIDE) for row in range(SIDE)]


def place_id(cell):
    return cell[0] * SIDE + cell[1] + 1


def point(x, y):
    return {"x": x, "y": y}


def make_place(cell):
    # The river runs up the middle column, where each place has a bridge.
    bridge = [{"first": 1}] if cell[0] == SIDE // 2 else []
    details = {"name": "Place %03d" % place_id(cell), "bridge": bridge}
    return {"details": details, "at": point(cell[0] * SPACING, cell[1] * SPACING)}


def make_claim(number):
    subject, other = rng.sample(cells, 2)
    east, north = subject[0] - other[0], subject[1] - other[1]
    if number % 3 == 0:
        relation = {"distance": {"amount": round(400 * math.hypot(east, north)), "measure": "straight"}}
    elif number % 3 == 1 and abs(north) > abs(east):
        relation = {"direction": "north" if north > 0 else "south"}
    else:
        minutes = 30 * (abs(east) + abs(north))
        relation = {"distance": {"amount": minutes, "measure": {"travel": "horseback"}}}
    return {
        "book": number % BOOKS + 1,
        "chapter": {"number": number % 30 + 1},
        "subject": place_id(subject),
        "relation": relation,
        "other": place_id(other),
    }


def make_journey(number, kind, last_place):
    # It has a day for each stage. Ten of them start at the first place, which is picked up below.
    stops = rng.sample(range(2, last_place + 1), 13)
    start = 1 if number < 10 else stops[0]
    steps = [step for stop in stops[1:] for step in [{kind: ["gallop", stop]}, {"wait_until": 900}]]
    journey = {"from": start, "leaves": 900, "steps": steps[:-1], "arrives_by": 900}
    return {"book": number % BOOKS + 1, "chapter": "epilogue", "journey": journey}


places = {place_id(cell): make_place(cell) for cell in cells}
for cell in rng.sample([cell for cell in cells if cell[0] < SIDE // 2], KNOCKED):
    places[place_id(cell)]["at"] = point(rng.randrange(-90, -10), rng.randrange(240))
for cell in cells:
    places[place_id(cell)]["is_locked"] = cell[0] == SIDE - 1

os.mkdir("large")
with open("large/county.json", "w") as file:
    json.dump({
        "books": [{}] * BOOKS,
        "places": list(places.items()),
        "roads": [
            {"from": place_id((column, row)), "to": place_id(neighbor)}
            for column, row in cells
            for neighbor in [(column + 1, row), (column, row + 1)]
            if max(neighbor) < SIDE
        ],
        "rivers": [{"name": "Long", "line": [point(SIDE // 2 * SPACING, y) for y in range(-99, 400, 5)]}],
        "claims": [make_claim(number) for number in range(CLAIMS)],
    }, file)


def start():
    keyboard, terminal = pty.openpty()
    fcntl.ioctl(terminal, termios.TIOCSWINSZ, struct.pack("4H", 60, 200, 0, 0))
    program = subprocess.Popen([os.environ["PROGRAM"], "large"], stdin=terminal, stdout=terminal)
    os.close(terminal)
    return keyboard, program


def press(keys, expected):
    started, output = time.monotonic(), b""
    os.write(keyboard, keys.encode())
    while expected.encode() not in output:
        assert time.monotonic() < started + 240, "it didn't show " + expected
        if select.select([keyboard], [], [], 1)[0]:
            output += os.read(keyboard, 65536)
    print("%5.2f s to show %s" % (time.monotonic() - started, expected))


def quit_program():
    os.write(keyboard, b"q")
    try:
        while os.read(keyboard, 65536):
            pass
    except OSError:
        pass  # This is how a read says that the program has closed the terminal.
    assert program.wait() == 0


keyboard, program = start()
try:
    press("", "900 claims broken")
    press("n ", "put down")
    press("\x1b[A" * 10 + "\x1bo", "Wrote")
    press("f", "This map fits every claim.")
    press("\ro", "Wrote")
    press("B\t \r", "(published)")
    press("u", "unpublish")
    press("y", "Undone")
    press("c\x15Place 001 is two minutes' walk from Place 225\r", "Broken:")
    press("f", "1 claim is too short")
    press("\x1bo", "Wrote")
    quit_program()
finally:
    program.kill()

with open("large/county.json") as file:
    saved = dict(json.load(file)["places"])
assert saved != places
assert all(saved[key]["at"] == place["at"] for key, place in places.items() if place["is_locked"])

with open("large/book-1-travel.csv", newline="") as file:
    assert len(list(csv.reader(file))) == 1 + len(cells) * (len(cells) - 1) // 2
assert len(ElementTree.parse("large/book-1-map.svg").findall("{*}text")) > len(cells)

with open("large/county.json") as file:
    county = json.load(file)
for key, place in county["places"]:
    details = place["details"]
    if details["bridge"]:
        details.update(bridge=[], ferry=[{"first": 1}], ferry_hours={"opens": 300 + key, "closes": 1000 - key})
county["claims"][CLAIMS:] = [make_journey(number, "go", len(cells)) for number in range(JOURNEYS)]
with open("large/county.json", "w") as file:
    json.dump(county, file)

keyboard, program = start()
try:
    press("", "980 claims, none broken")
    press("n ", "put down")
    press("\x1b[A" * 3 + "\x1bo", "Wrote")

    # Something else is still writing the file as she gives the book a very long title.
    theirs = json.dumps(county, indent=1)
    with open("large/county.json", "w") as file:
        file.write(theirs[:1000])
        file.flush()
        press("B\x1b[200~%s\x1b[201~\r" % ("W" * 2000), "Not saved")
        file.write(theirs[1000:])
    press("", "county-kept-1.json")
    with open("large/county-kept-1.json") as file:
        assert file.read() == theirs
    press("o", "Wrote")
    assert int(ElementTree.parse("large/book-1-map.svg").getroot().get("width")) > 2000 * 28.78 + 130

    stages = ", ".join("gallop to Place %03d" % (key + 14 * SIDE * (key % 2)) for key in range(2, 14))
    press("c\x15Leave Place 001 at noon, %s, arrive by 11 am\r" % stages, "late at Place 223")
    press("\t" + "\x1b[6~" * 9, "late for 11 am on day 2")
    press("x\tc\x15Leave Place 001 at noon, gallop to Place 003, arrive by 12:30 pm\r", "late at Place 003")
    press("f", "This map fits every claim.")
    press("\ro", "Wrote")
    quit_program()
finally:
    program.kill()

# These journeys keep to the places west of the river.
with open("large/county.json") as file:
    county = json.load(file)
with open("large/book-1-travel.csv") as file:
    table = file.read()
county["claims"][CLAIMS:] = [make_journey(number, "go_across_country", SIDE // 2 * SIDE) for number in range(JOURNEYS)]
with open("large/county.json", "w") as file:
    json.dump(county, file)

keyboard, program = start()
try:
    press("", "980 claims, none broken")
    press("n ", "put down")
    press("\x1b[A" * 3 + "\x1bo", "Wrote")
    with open("large/book-1-travel.csv") as file:
        assert file.read() == table
    press("c\x15Leave Place 001 at noon, %s, arrive by 11 am\r" % stages.replace(" to ", " across country to "), "A river is in the way")
    press("\t", "scroll its timetable")
    press("x\tc\x15Leave Place 031 at noon, gallop across country to Place 033, arrive by 12:30 pm\r", "late at Place 033")
    press("f", "This map fits every claim.")
    press("\ro", "Wrote")
    quit_program()
finally:
    program.kill()

with open("large/county.json") as file:
    assert not any({road["from"], road["to"]} == {31, 33} for road in json.load(file)["roads"])

with open("large/county.json") as file:
    damaged = file.read().replace("Place 225", "the place 001")
with open("large/county.json", "w") as file:
    file.write(damaged)
refused = subprocess.run([os.environ["PROGRAM"], "large"], capture_output=True, text=True)
assert refused.returncode == 1
assert "Place 001 and the place 001 have the same name" in refused.stderr
with open("large/county.json") as file:
    assert file.read() == damaged
