#!/usr/bin/env python3
# Prints the jobs that give the most work in ordering switches, each with thousands of boxes.
from program import printout

ROW = 900  # boxes along each wall


def switches(*groups):
    return {"switches": ["north", list(groups)]}


# Each branch is a list of devices, which are wired in a line from its home run.
def job_of(branches):
    boxes, runs = [], []
    for circuit, devices in enumerate(branches, 1):
        source = "panel"
        for device in devices:
            row, column = divmod(len(boxes), ROW)
            number, at = len(boxes) + 1, {"x": column - 450, "y": 3 * row + 1}
            boxes.append({"number": number, "at": at, "circuit": circuit, "device": device})
            runs.append({"from": source, "to": {"box": number}})
            source = {"box": number}

    plan = {"corner": {"x": -450, "y": 0}, "rows": ["#" * ROW, " " * ROW, " " * ROW] * 8}
    return {"plan": plan, "panel": {"x": 0, "y": 2}, "boxes": boxes, "runs": runs}


def three_lamps(first):
    groups = range(first, first + 3)
    return [switches(*groups)] * 4 + [{"lamp": group} for group in groups]


# Each of 900 home runs is at the limit. Between its switch boxes go a neutral and 3 pairs of travelers.
assert "14/7  2,700 runs" in printout(job_of([three_lamps(3 * n + 1) for n in range(900)]))

# These are far beyond the limit: 1,600 pairs on one home run, and 200 switches for one lamp.
pairs = [device for n in range(1, 1601) for device in (switches(n), switches(n), {"lamp": n})]
assert "14/4  1,599 runs" in printout(job_of([pairs]))
assert "14/3  199 runs" in printout(job_of([[switches(1)] * 200 + [{"lamp": 1}]]))
