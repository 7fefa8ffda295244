#!/usr/bin/env python3
# Prints jobs of 7,200 appliances at the largest load: on all 999 breakers, and then all on one.
from program import printout

ROW = 900  # boxes along each wall
COUNT = 8 * ROW
RANGE = {"appliance": ["north", {"name": "Range", "load": 100000, "supply": "volts_240_with_neutral"}]}


# Each breaker is two-pole, and its boxes are wired in a line from its home run.
def job_on(breakers):
    boxes, runs, last = [], [], {}
    for index in range(COUNT):
        number, circuit = index + 1, index * breakers // COUNT + 1
        at = {"x": index % ROW - 450, "y": 3 * (index // ROW) + 1}
        boxes.append({"number": number, "at": at, "circuit": circuit, "device": RANGE})
        runs.append({"from": last.get(circuit, "panel"), "to": {"box": number}})
        last[circuit] = {"box": number}

    return {
        "plan": {"corner": {"x": -450, "y": 0}, "rows": ["#" * ROW, " " * ROW, " " * ROW] * 8},
        "panel": {"x": 0, "y": 2},
        "boxes": boxes,
        "runs": runs,
        "circuits": [{"number": n, "rating": "amps_50", "is_two_pole": True} for n in last],
    }


for breakers, shared_spaces, too_low in [(999, 997, 977), (1, 0, 0)]:
    printed = printout(job_on(breakers))
    assert "Leg A carries 360,000,000 VA, and leg B 360,000,000 VA." in printed
    assert "6/3  7,200 runs" in printed
    assert printed.count("needs one to itself") == COUNT
    assert printed.count("both take space") == shared_spaces
    assert printed.count("doesn't fit in a panel") == too_low
