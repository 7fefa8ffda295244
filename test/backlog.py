#!/usr/bin/env python3
# Types faster than the program can keep up, on a plan that fills the sheet, and then stops it.
import json
import os
import select
import signal
import time

from program import Window, count_boxes

RIGHT, DOWN = "\x1b[C", "\x1b[B"

# There's a wall every 12'6", in both directions.
rows = ["#" * 1001 if y % 25 == 0 else ("#" + " " * 24) * 40 + "#" for y in range(1001)]
with open("lot.json", "w") as file:
    json.dump({"plan": {"corner": {"x": -500, "y": -500}, "rows": rows}, "boxes": []}, file)

window = Window("lot.json")
window.press(DOWN + RIGHT + "j", "junction")

# The keys come in bursts, which take far longer to handle than this script lasts.
saves, stamp = [time.monotonic()], os.stat("lot.json").st_mtime_ns
os.set_blocking(window.terminal, False)
while time.monotonic() < saves[0] + 4:
    try:
        os.write(window.terminal, ((RIGHT + "j") * 200).encode())
    except BlockingIOError:
        pass

    if select.select([window.terminal], [], [], 0.02)[0]:
        os.read(window.terminal, 65536)

    if os.stat("lot.json").st_mtime_ns != stamp:
        saves.append(time.monotonic())
        stamp = os.stat("lot.json").st_mtime_ns

saves.append(time.monotonic())
saved_boxes = count_boxes("lot.json")
window.process.send_signal(signal.SIGTERM)
status = window.process.wait(timeout=20)
age = time.time() - os.stat("lot.json").st_mtime

longest = max(later - earlier for earlier, later in zip(saves, saves[1:]))
assert longest < 1, f"the file went {longest:.1f} s without a save"
assert age < 1, f"the file was {age:.1f} s old when the program ended"
assert status == -signal.SIGTERM and count_boxes("lot.json") >= saved_boxes > 1
