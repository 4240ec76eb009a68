#!/usr/bin/env python3
# Starts the built server on a data folder that's in use, missing or damaged. A scene can't show that
# the real lock holds, or that no folder is made.
import os, pathlib, subprocess
from harness import PORT, Handheld, running_server, token, use_example_site


def exit_code_with(folder, **settings):
    return subprocess.run(
        [os.environ["PROGRAM"], "--listen", f"127.0.0.1:{PORT + 1}", "--site", "site.json",
         "--data", folder],
        env={**os.environ, "TOKENS": f"ann:{token('ann')}", **settings}, timeout=60).returncode


use_example_site()

with running_server(["ann"]):
    ann = Handheld("ann")
    ann.do("DOG rex k1")
    ann.wait_until_saved("DOG rex k1")
    assert exit_code_with("data") == 3
    assert ann.send("PING") == ["OK"]

assert exit_code_with("dta", DATA_THERE="1") == 2 and not os.path.exists("dta")

with running_server(["ann"], DATA_THERE="1"):
    assert "DOG rex k1 solo" in Handheld("ann").board

for file in pathlib.Path("data").glob("state.*"):
    file.write_text("damaged" * 100)
assert exit_code_with("data") == 4
