#!/usr/bin/env python3
# Prints a job that fills the whole sheet: 1,600 rooms, with 6,400 boxes on 800 circuits.
from program import printout

ROOMS = 40  # along each side
PITCH = 25  # squares from one wall to the next
SIZE = ROOMS * PITCH + 1
CORNER = -500

wall = "#" * SIZE
rows = [wall if y % PITCH == 0 else ("#" + " " * (PITCH - 1)) * ROOMS + "#" for y in range(SIZE)]
boxes, runs = [], []


def add_box(room, x, y, device, source):
    number = len(boxes) + 1
    at = {"x": CORNER + room % ROOMS * PITCH + x, "y": CORNER + room // ROOMS * PITCH + y}
    boxes.append({"number": number, "at": at, "circuit": room // 2 + 1, "device": device})
    runs.append({"from": source, "to": {"box": number}})
    return {"box": number}


for room in range(ROOMS * ROOMS):
    outlet = add_box(room, 12, 1, {"outlet": "north"}, "panel" if room % 2 == 0 else outlet)
    first = add_box(room, 1, 5, {"switches": ["west", [room + 1]]}, outlet)
    second = add_box(room, 1, 20, {"switches": ["west", [room + 1]]}, first)
    add_box(room, 12, 12, {"lamp": room + 1}, second)


job = {
    "plan": {"corner": {"x": CORNER, "y": CORNER}, "rows": rows},
    "panel": {"x": 3, "y": 3},
    "boxes": boxes,
    "runs": runs,
    "limits": {"panel_spaces": 800},
}
printed = printout(job)

# Each room has 48 feet of wall, of which its one outlet reaches 12.
assert "1,600 flags." in printed, printed[:500]
assert printed.count("36'0\" of wall is out of reach") == 1600
assert "800 circuits, 448,000 VA in all." in printed
assert "14/3  1,600 runs" in printed

# The same job, with a size picked for every box.
for box in boxes:
    box["pick"] = 22.5

picked = printout(job)
assert picked.split("\nBOXES\n")[0] == printed.split("\nBOXES\n")[0]
assert "\nBOXES\n4800  1-gang 22.5 cu in\n1600  ceiling 22.5 cu in\nA box's" in picked
assert picked.count("22.5 cu in*") == 6400
