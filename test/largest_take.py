#!/usr/bin/env python3
"""Sends the largest take that's allowed through the built server, and checks its export.
Then it mends another of that size by hand.

PROGRAM is the server, and URL is where it will listen.
"""
import json, math, os, random, subprocess, time, urllib.error, urllib.request
from concurrent.futures import ThreadPoolExecutor
from itertools import groupby

PERFORMERS, MARKERS, FRAMES = ["ann", "bo"], 50, 20_000
LABELS = [f"{name}:m{marker}" for name in PERFORMERS for marker in range(MARKERS)]
PERIOD = 1_000  # The dance repeats after this many frames.
MAX_GAP = 10

rng = random.Random(1)

# A performer is a chain of ten bones. Each has five markers, and turns about the last marker of the
# bone before it.
OFFSETS = [[(rng.uniform(-120, 120), rng.uniform(-120, 120), 30 + 25 * (marker % 5))
            for marker in range(MARKERS)] for _ in PERFORMERS]


def pose(frame):
    beat, points = 2 * math.pi * frame / PERIOD, []
    for performer, offsets in enumerate(OFFSETS):
        joint = (1500 * math.sin(beat) * (-1) ** performer, 400 * performer, 100)
        for marker, (x, y, z) in enumerate(offsets):
            turn = math.sin(4 * beat + marker // 5 + performer)
            cos, sin = math.cos(turn), math.sin(turn)
            exact = (joint[0] + x * cos - y * sin, joint[1] + x * sin + y * cos, joint[2] + z)
            points.append([round(mm + rng.gauss(0, 0.4), 3) for mm in exact])
            if marker % 5 == 4:
                joint = exact
    return points


def calibration(points):
    pairs = [(a, b) for b in range(MARKERS) for a in range(max(b - b % 5 - 1, 0), b)]
    return {"distances": [{"from": f"m{a}", "to": f"m{b}",
                           "mm": round(math.dist(points[a], points[b]), 3)} for a, b in pairs]}


def spoil(truth):
    """Returns the frames with gaps of 1 to 20 frames, and a copy of those with 200 swaps."""
    seen = [list(frame) for frame in truth]
    for _ in range(10_000):
        start, label = rng.randrange(FRAMES), rng.randrange(len(LABELS))
        for frame in seen[start:start + rng.randint(1, 2 * MAX_GAP)]:
            frame[label] = None
    tangled = [list(frame) for frame in seen]
    for _ in range(200):
        start, a, b = rng.randrange(FRAMES), rng.randrange(MARKERS), MARKERS + rng.randrange(MARKERS)
        for frame in tangled[start:start + rng.randint(1, 300)]:
            frame[a], frame[b] = frame[b], frame[a]
    return seen, tangled


def start_server():
    settings = {"SUPERVISOR_NAME": "sue", "SUPERVISOR_PASSWORD": "sue's long password",
                "STET_MEMORY": "1G"}  # README.md says that's enough.
    server = subprocess.Popen([os.environ["PROGRAM"]], env=os.environ | settings,
                              stdout=subprocess.PIPE)
    assert server.stdout.readline(), "the server didn't start"
    return server


def call(token, method, path, body=None, status=200):
    headers = {"content-type": "application/json"}
    if token:
        headers["authorization"] = f"Bearer {token}"
    data = None if body is None else json.dumps(body, separators=(",", ":")).encode()
    began = time.monotonic()
    try:
        reply = urllib.request.urlopen(
            urllib.request.Request(os.environ["URL"] + path, data, headers, method=method))
    except urllib.error.HTTPError as refusal:
        reply = refusal
    text = reply.read()
    print(f"{time.monotonic() - began:6.2f} s  {reply.status} {method} {path}")
    assert reply.status == status, text[:500]
    if reply.headers["content-type"] == "text/csv; charset=utf-8":
        return text.decode()
    return json.loads(text) if text else None


def sign_in(path, name):
    login = {"name": name, "password": f"{name}'s long password"}
    return call(None, "POST", path, login)["token"]


def check_export(frames, truth, seen, tangled):
    assert len(frames) == FRAMES
    measured = [[entry and entry.get("measured") for entry in frame] for frame in frames]
    for exported, uploaded in zip(measured, tangled):
        assert sorted(filter(None, exported)) == sorted(filter(None, uploaded))

    def count_wrong(frames):
        return sum(a != b for frame, right in zip(frames, seen) for a, b in zip(frame, right))

    print(f"{count_wrong(measured)} of {count_wrong(tangled)} mislabeled entries are left")
    assert count_wrong(measured) * 1_000 < count_wrong(tangled)

    errors = []
    for label in range(len(LABELS)):
        sightings = [at for at in range(FRAMES) if measured[at][label]]
        short = {at for before, after in zip(sightings, sightings[1:])
                 if after - before - 1 <= MAX_GAP for at in range(before + 1, after)}
        filled = {at for at in range(FRAMES) if "filled" in (frames[at][label] or {})}
        assert filled == short
        errors += [math.dist(frames[at][label]["filled"], truth[at][label]) for at in filled]

    errors.sort()
    print(f"{len(errors)} filled positions are off by {errors[len(errors) // 2]:.1f} mm in the median")
    assert errors[len(errors) * 99 // 100] < 5


def check_problems(token, path, frames):
    """Compares the empty stretches with the export's, and reads a page of the longest list."""
    listed, start = [], 0
    while start is not None:
        page = call(token, "GET", f"{path}/problems?kind=empty&limit=200&from={start}")
        listed += [(it["first_frame"], LABELS.index(it["labels"][0]), it["last_frame"])
                   for it in page["problems"]]
        start = page["next"]

    expected = []
    for label in range(len(LABELS)):
        for is_empty, run in groupby(range(FRAMES), lambda at: frames[at][label] is None):
            if is_empty:
                run = list(run)
                expected.append((run[0], label, run[-1]))
    assert listed == sorted(expected)
    assert len(call(token, "GET", f"{path}/problems?over_mm=0&limit=200")["problems"]) == 200


def swap_whole_take(sue, day, take, truth, seen):
    """The performers have each other's labels throughout, and one hand swap gives them back."""
    traded = [frame[MARKERS:] + frame[:MARKERS] for frame in seen]
    staged = call(sue, "POST", day, take | {"frames": traded, "tolerance_mm": 500}, 201)
    path = "/takes/" + staged["id"]
    assert call(sue, "GET", f"{path}/problems?kind=distance&over_mm=40")["problems"]

    moves = [{"from": LABELS[index - MARKERS], "to": label} for index, label in enumerate(LABELS)]
    swap = {"first_frame": 0, "last_frame": FRAMES - 1, "moves": moves}
    number = call(sue, "POST", f"{path}/swaps", swap, 201)["number"]
    call(sue, "DELETE", f"{path}/swaps/{number}", status=204)
    assert call(sue, "GET", path) == staged
    assert call(sue, "POST", f"{path}/swaps", swap, 201)["number"] == 2 * number + 1
    assert not call(sue, "GET", f"{path}/problems?kind=distance&over_mm=100")["problems"]

    call(sue, "POST", f"{path}/accept")
    check_export(call(sue, "GET", f"{path}/export")["frames"], truth, seen, traded)
    call(sue, "DELETE", path, status=204)


def main():
    dance = [pose(frame) for frame in range(PERIOD)]
    truth = dance * (FRAMES // PERIOD)
    seen, tangled = spoil(truth)
    take = {"name": "long dance", "frames_per_second": 120, "labels": LABELS, "frames": tangled}

    server = start_server()
    try:
        sue = sign_in("/login", "sue")
        ann, _ = [sign_in("/join", name) for name in PERFORMERS]
        for performer, name in enumerate(PERFORMERS):
            measurements = calibration(dance[0][performer * MARKERS:])
            call(sue, "PUT", f"/performers/{name}/calibration", measurements, 204)

        day = "/days/2027-01-07/takes"
        call(sue, "POST", day, take | {"frames": tangled + tangled[:1]}, 413)
        path = "/takes/" + call(sue, "POST", day, take, 201)["id"]
        number = call(ann, "GET", f"{path}/repairs?mine=true&limit=200")["repairs"][0]["number"]
        call(ann, "GET", f"{path}/preview?first_frame=19400&count=600")
        call(ann, "PUT", f"{path}/repairs/{number}/flag", {}, 204)
        call(ann, "DELETE", f"{path}/repairs/{number}/flag", status=204)
        call(sue, "POST", f"{path}/accept")

        server.kill()
        server.wait()
        server = start_server()

        # A viewer asks for every stretch at once, and mustn't crowd out the export.
        with ThreadPoolExecutor(FRAMES // 500) as viewer:
            previews = [viewer.submit(call, ann, "GET", f"{path}/preview?first_frame={first}")
                        for first in range(0, FRAMES, 500)]
            exported = call(sue, "GET", f"{path}/export")["frames"]
        for preview in [reply.result() for reply in previews]:
            assert preview["repaired"] == exported[preview["first_frame"]:][:120]

        check_export(exported, truth, seen, tangled)
        check_problems(sue, path, exported)
        call(sue, "DELETE", path, status=204)
        swap_whole_take(sue, day, take, truth, seen)

        server.terminate()
        assert server.wait(30) == 0, "the server didn't stop cleanly"
    finally:
        server.kill()


if __name__ == "__main__":
    main()
