#!/usr/bin/env python3
# Rescues a job on a real terminal and disk, where package.stet's limits are enforced too.
import fcntl
import json
import os
import select
import struct
import subprocess
import termios
import time

PROGRAM = os.path.abspath(os.environ["PROGRAM"])


class Window:
    def __init__(self, path):
        self.terminal, inside = os.openpty()
        fcntl.ioctl(inside, termios.TIOCSWINSZ, struct.pack("HHHH", 24, 80, 0, 0))
        self.process = subprocess.Popen(
            [PROGRAM, path],
            stdin=inside,
            stdout=inside,
            stderr=inside,
            start_new_session=True,
            preexec_fn=lambda: fcntl.ioctl(0, termios.TIOCSCTTY, 0),
        )
        os.close(inside)
        self.press("", "1 Plan")

    # Types the keys, and waits for the text to be drawn.
    def press(self, keys, expected):
        os.write(self.terminal, keys.encode())
        drawn, deadline = b"", time.monotonic() + 20
        while expected.encode() not in drawn:
            assert time.monotonic() < deadline, f"it didn't show {expected}, but {drawn}"
            if select.select([self.terminal], [], [], 0.1)[0]:
                drawn += os.read(self.terminal, 65536)

    def close(self):
        os.close(self.terminal)
        self.process.wait(timeout=20)


def count_boxes(path):
    with open(path) as file:
        return len(json.load(file)["boxes"])


def new_job(folder, name):
    os.makedirs(folder)
    with open(os.path.join(folder, name), "w") as file:
        file.write('{"boxes":[]}')

    return os.path.join(folder, name)


# The job is outside the working folder, and its terminal is closed straight after a change.
path = new_job(os.path.abspath("renamed"), "lot.json")
latin_1_path = new_job(os.path.abspath("latin-1").encode(), b"caf\xe9.json")
os.makedirs("elsewhere")
os.chdir("elsewhere")

window = Window(path)
os.rename(path, "../renamed/old.json")
window.press("l", "lot.rescue-1.json")
assert count_boxes("../renamed/lot.rescue-1.json") == 1
window.press("\x1b[Cj", "junction")
window.close()
assert count_boxes("../renamed/lot.rescue-1.json") == 2
assert sorted(os.listdir("../renamed")) == ["lot.rescue-1.json", "old.json"]

# A named pipe in the job's place mustn't hold up the retries, and a name needn't be UTF-8.
window = Window(latin_1_path)
os.remove(latin_1_path)
os.mkfifo(latin_1_path)
window.press("l", ".rescue-1.json")
time.sleep(0.6)
window.press("\x1b[Cj", "junction")
window.close()
assert count_boxes(b"../latin-1/caf\xe9.rescue-1.json") == 2
assert os.listdir(".") == []
