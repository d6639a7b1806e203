#!/usr/bin/env python3
"""Checks the built server for what a simulation can't show: real sockets and files, data that
an older build wrote, and the largest input that the limits allow.

It runs in an empty folder, with the program's path in PROGRAM and its address in URL.
"""
import json
import os
import re
import subprocess
import time
import urllib.error
import urllib.request
import zipfile

ADMIN = {"name": "ada", "password": "a long password"}
LONGEST = 1_000_000_000
token = None
slowest = {}


def start(data="data"):
    settings = dict(os.environ, ADMIN_NAME=ADMIN["name"], ADMIN_PASSWORD=ADMIN["password"], DATA=data)
    server = subprocess.Popen([os.environ["PROGRAM"]], env=settings, stdout=subprocess.PIPE)
    assert server.stdout.readline(), "the server didn't start"
    return server


def call(method, path, body=None, status=200):
    headers = {"content-type": "application/json"}
    if token:
        headers["authorization"] = f"Bearer {token}"
    data = None if body is None else json.dumps(body).encode()
    request = urllib.request.Request(os.environ["URL"] + path, data, headers, method=method)
    began = time.monotonic()
    try:
        reply = urllib.request.urlopen(request, timeout=60)
    except urllib.error.HTTPError as refusal:
        reply = refusal
    text = reply.read()
    route = method + " " + re.sub("[0-9]+", "N", re.sub("[0-9a-f]{32}", ":id", path))
    slowest[route] = max(slowest.get(route, 0), time.monotonic() - began)
    assert reply.status == status, (method, path, reply.status, text[:300])
    return json.loads(text) if text else None


def pages(path):
    found = [call("GET", path)]
    while found[-1]["next"]:
        found.append(call("GET", f"{path}?from={found[-1]['next']}"))
    return found


def define(name, **more):
    definition = {"name": name, "shape": "stretch", "values": {"type": "text"}}
    call("POST", "/properties", definition | more, 201)


def add_pipe(name, length=LONGEST):
    return "/pipes/" + call("POST", "/pipes", {"name": name, "length_cm": length}, 201)["id"]


def record(pipe, records, status=200, revision=0):
    for first in range(0, len(records), 100):
        batch = {"revision": revision, "records": records[first : first + 100]}
        reply = call("POST", pipe + "/records", batch, status)
    return reply


def stretch(name, start, end, value):
    return {"property": name, "from_cm": start, "to_cm": end, "value": f"{value:0200}"}


def fill_pipe():
    """Makes the longest pipe, with as many values as it may have, each as long as it may be."""
    define("note", must_cover=True)
    pipe = add_pipe("Dense")
    notes = [stretch("note", i * 100_000, i * 100_000 + 10, i) for i in range(10_000)]
    record(pipe, notes)
    assert record(pipe, [stretch("note", 20, 30, 0)], 409)["error"] == "pipe_full"
    absent = [stretch("note", 0, LONGEST, -1)] * 100
    call("POST", pipe + "/erasures", {"revision": 0, "records": absent}, 409)
    last = [stretch("note", 0, LONGEST, 9_999)] * 100
    call("POST", pipe + "/erasures", {"revision": 0, "records": last})
    record(pipe, notes[-1:])
    return pipe, notes


def fill_network():
    """Adds as many properties as there may be, and pipes that have as many values at one spot."""
    define("defect", single_valued=False)
    for i in range(998):
        define(f"p{i}", must_cover=True)
    record(add_pipe("Wide"), [stretch(f"p{i}", 5, 10, i) for i in range(998)])
    for name in range(10):
        pipe = add_pipe(f"Deep {name}")
        record(pipe, [stretch("defect", i * 10, i * 10 + 5, 0) for i in range(50)])
        record(pipe, [stretch("defect", 0, 1_000, i) for i in range(1, 100)])
    assert record(pipe, [stretch("defect", 0, 5, 100)], 409)["error"] == "spot_full"
    for name in range(200):
        add_pipe(f"Empty {name}")


def search(pipe):
    lengths = call("GET", pipe + "/lengths/note")
    assert len(lengths["known"]) == 10_000 and lengths["unknown_cm"] == LONGEST - 100_000

    parts = [{"near": {"within_cm": 1, "of": {"property": name}}} for name in ["note", "defect"] * 50]
    view = call("POST", "/views", {"name": "Largest", "condition": {"any": parts[:99]}}, 201)
    matches = pages(f"/views/{view['id']}/matches")
    assert len(matches) == 2, "a page ends once it has done enough work"
    assert sum(page["page_length_cm"] for page in matches) == 10_000 * 12 - 1 + 10 * 1_001
    assert sum(len(page["pipes"]) for page in pages("/gaps")) == 212


def change_course(pipe):
    section = {"revision": 0, "from_cm": 20, "to_cm": 30, "new_length_cm": 10}
    call("POST", pipe + "/reroutes", section, 201)
    middle = {"revision": 1, "from_cm": LONGEST // 2, "to_cm": LONGEST // 2, "new_pipe_name": "Half"}
    half = call("POST", pipe + "/cuts", middle, 201)["new_pipe"]["id"]
    assert len(call("GET", f"/pipes/{half}/records")["records"]) == 5_000


def last_change():
    return call("GET", "/changes?limit=1")["changes"][0]["number"]


def undo(number):
    return call("POST", f"/changes/{number}/undo", status=201)


def undo_mistakes(pipe, notes):
    """Takes back the last two works on the dense pipe, and then the loss of all that it holds."""
    cut = last_change()
    undo(cut)
    undo(cut - 1)
    whole = {"revision": 4, "from_cm": 0, "to_cm": LONGEST, "new_length_cm": 1}
    everything = {"revision": 6, "records": [{"property": "note", "from_cm": 0, "to_cm": LONGEST}]}
    for mistake in [
        ("POST", pipe + "/reroutes", whole, 201),
        ("POST", pipe + "/erasures", everything),
        ("DELETE", pipe, None, 204),
    ]:
        call(*mistake)
        assert call("GET", f"/changes/{last_change()}")["lost"] == notes
        undo(last_change())
        assert call("GET", pipe + "/records")["records"] == notes

    # The pipe's first change added it, and each of the next 100 was a batch.
    for batches in [0, 50, 100]:
        assert call("GET", f"{pipe}/records?as_of={batches + 1}")["records"] == notes[: batches * 100]


def undo_deletions():
    """Brings back the pipes that have the most properties, and the most values at a spot."""
    for each in call("GET", "/pipes?limit=1000")["pipes"]:
        if each["name"] in ["Wide", "Deep 0"]:
            pipe = "/pipes/" + each["id"]
            before = call("GET", pipe + "/records")
            call("DELETE", pipe, status=204)
            undo(last_change())
            assert call("GET", pipe + "/records") == before
            assert call("GET", f"{pipe}/records?as_of={last_change() - 2}") == before


def carry(pipe, records, status=200):
    batch = {"revision": 0, "carry_forward": True, "records": records}
    return call("POST", pipe + "/records", batch, status)


def send_late_batches():
    """Carries the largest batches through many reroutes, each of which splits every record."""
    pipe = add_pipe("Rerouted")
    for revision in range(2_000):
        start = revision * 100 + 10
        section = {"revision": revision, "from_cm": start, "to_cm": start + 10, "new_length_cm": 9}
        call("POST", pipe + "/reroutes", section, 201)

    carry(pipe, [stretch("note", 0, LONGEST, i) for i in range(100)])
    lengths = call("GET", pipe + "/lengths/note")
    assert lengths["length_cm"] == LONGEST - 2_000 and lengths["unknown_cm"] == 2_000 * 9

    defects = [stretch("defect", 0, LONGEST, i) for i in range(100)]
    assert carry(pipe, defects, 409)["error"] == "pipe_full"
    carry(pipe, defects[:3])
    assert len(call("GET", pipe + "/records")["records"]) == 4 * 2_001
    undo(last_change())
    assert len(call("GET", pipe + "/records")["records"]) == 2_001


def meet_newer_work():
    """Checks the largest batch against 100,000 newer records, which reroutes have moved since."""
    pipe = add_pipe("Resurveyed", 200_000)
    section = {"from_cm": 0, "to_cm": 1, "new_length_cm": 2}

    def notes(shift):
        return [stretch("note", i * 100 + shift, i * 100 + shift + 10, i) for i in range(1, 1_001)]

    call("POST", pipe + "/reroutes", section | {"revision": 0}, 201)
    record(pipe, notes(1) * 100, revision=1)
    for revision in range(1, 20):
        call("POST", pipe + "/reroutes", section | {"revision": revision}, 201)

    carry(pipe, notes(0)[:100])
    refusal = carry(pipe, notes(0)[:99] + [stretch("note", 100_009, 200_000, 0)], 409)
    assert (refusal["error"], refusal["field"]) == ("newer_work", "records[99]")
    assert call("GET", pipe + "/records")["records"] == notes(20)


def go_on_from_old_data():
    """The last build without a history added a pipe of 1,000 cm, recorded iron throughout, and
    rerouted it from 400 to 600 with 100 cm of new pipe."""
    pipe = "/pipes/" + call("GET", "/pipes")["pipes"][0]["id"]
    assert call("GET", "/changes") == {"changes": [], "next": None}
    assert [entry["work"]["type"] for entry in call("GET", pipe + "/log")["log"]] == ["reroute"]
    call("POST", "/changes/0/undo", status=404)

    def material(start, end, value):
        return {"property": "material", "from_cm": start, "to_cm": end, "value": value}

    iron = [material(0, 400, "iron"), material(500, 900, "iron")]
    call("POST", pipe + "/records", {"revision": 1, "records": [material(0, 900, "steel")]})
    assert call("GET", "/changes/1")["lost"] == iron
    first = call("GET", pipe + "/records?as_of=0")
    assert first["records"] == iron and first["pipe"]["revision"] == 1
    assert undo(1)["number"] == 2
    assert call("GET", pipe + "/records") == first

    carry(pipe, [material(300, 1_000, "steel")])
    steel = [material(300, 400, "steel"), material(500, 900, "steel")]
    assert call("GET", pipe + "/records")["records"] == [material(0, 300, "iron")] + steel


server = start()
try:
    token = call("POST", "/login", ADMIN)["token"]
    dense, notes = fill_pipe()
    fill_network()

    # It's all really on the disk.
    server.kill()
    server.wait()
    server = start()
    assert call("GET", dense + "/records")["records"] == notes

    search(dense)
    change_course(dense)
    undo_mistakes(dense, notes)
    undo_deletions()
    send_late_batches()
    meet_newer_work()
    server.terminate()
    assert server.wait(10) == 0, "the server didn't stop cleanly"

    with zipfile.ZipFile(os.path.join(os.path.dirname(__file__), "data", "before_history.zip")) as old:
        old.extractall("old")
    server, token = start("old"), None
    token = call("POST", "/login", ADMIN)["token"]
    go_on_from_old_data()
finally:
    server.kill()
    for route, seconds in slowest.items():
        print(f"{seconds:6.2f} s at most for {route}")
