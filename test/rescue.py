#!/usr/bin/env python3
# Rescues a job on a real terminal and disk, where package.stet's limits are enforced too.
import os
import time

from program import Window, count_boxes


def new_job(folder, name):
    os.makedirs(folder)
    with open(os.path.join(folder, name), "w") as file:
        file.write('{"boxes":[]}')

    return os.path.join(folder, name)


# The job is outside the working folder, and its terminal is closed straight after a change.
path = new_job(os.path.abspath("renamed"), "lot.json")
latin_1_path = new_job(os.path.abspath("latin-1").encode(), b"caf\xe9.json")
os.makedirs("elsewhere")
os.chdir("elsewhere")

window = Window(path)
os.rename(path, "../renamed/old.json")
window.press("l", "lot.rescue-1.json")
assert count_boxes("../renamed/lot.rescue-1.json") == 1
window.press("\x1b[Cj", "junction")
window.close()
assert count_boxes("../renamed/lot.rescue-1.json") == 2
assert sorted(os.listdir("../renamed")) == ["lot.rescue-1.json", "old.json"]

# A named pipe in the job's place mustn't hold up the retries, and a name needn't be UTF-8.
window = Window(latin_1_path)
os.remove(latin_1_path)
os.mkfifo(latin_1_path)
window.press("l", ".rescue-1.json")
time.sleep(0.6)
window.press("\x1b[Cj", "junction")
window.close()
assert count_boxes(b"../latin-1/caf\xe9.rescue-1.json") == 2
assert os.listdir(".") == []
