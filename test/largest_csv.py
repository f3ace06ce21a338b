#!/usr/bin/env python3
"""Exports two takes of the largest size as CSV, from a built server that has 1 GB."""
import sys

sys.dont_write_bytecode = True
from largest_take import (FRAMES, LABELS, MARKERS, PERFORMERS, PERIOD, calibration, call, pose,
                          sign_in, spoil, start_server)


def upload_and_accept(sue, rate, labels, frames):
    """Returns the path of the take's export."""
    take = {"name": "large", "frames_per_second": rate, "labels": labels, "frames": frames}
    path = "/takes/" + call(sue, "POST", "/days/2027-01-07/takes", take, 201)["id"]
    call(sue, "POST", f"{path}/accept")
    return f"{path}/export"


def check_csv(text, frames):
    """Works out each line from the JSON export. Every label has a fill somewhere."""
    headings, *lines, rest = text.split("\r\n")
    assert headings.split(",") == (["frame", "seconds"]
                                   + [f"{label}.{axis}" for label in LABELS for axis in "xyz"]
                                   + [f"{label}.filled" for label in LABELS])
    assert len(lines) == len(frames) and rest == ""

    for at, (line, frame) in enumerate(zip(lines, frames)):
        cells, marks = [str(at), f"{at / 120:.6f}"], []  # No time is a tie at this rate.
        for entry in frame:
            if entry is None:
                cells += ["", "", ""]
                marks.append("")
            else:
                [(kind, point)] = entry.items()
                cells += [f"{mm:.3f}" for mm in point]
                marks.append({"measured": "0", "filled": "1"}[kind])
        assert line.split(",") == cells + marks


def check_longest(sue):
    """One label at the lowest rate gives the most lines and the longest times, in 125 MB."""
    frames = [[[-100_000] * 3]] * 2_000_000
    frames[-2] = [None]
    text = call(sue, "GET", upload_and_accept(sue, 0.001, LABELS[:1], frames) + "?format=csv")

    corner = "-100000.000,-100000.000,-100000.000"
    assert text.count("\r\n") == 1 + len(frames)
    assert text.endswith(f"\r\n1999998,1999998000.000000,{corner},1"
                         f"\r\n1999999,1999999000.000000,{corner},0\r\n")


def main():
    dance = [pose(frame) for frame in range(PERIOD)]
    _, tangled = spoil(dance * (FRAMES // PERIOD))

    server = start_server()
    try:
        sue = sign_in("/login", "sue")
        for performer, name in enumerate(PERFORMERS):
            sign_in("/join", name)
            measurements = calibration(dance[0][performer * MARKERS:])
            call(sue, "PUT", f"/performers/{name}/calibration", measurements, 204)

        export = upload_and_accept(sue, 120, LABELS, tangled)
        check_csv(call(sue, "GET", f"{export}?format=csv"), call(sue, "GET", export)["frames"])
        check_longest(sue)
    finally:
        server.kill()


if __name__ == "__main__":
    main()
