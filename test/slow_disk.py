#!/usr/bin/env python3
# Runs the built server while strace holds up its calls to the disk. A scene can't show this, since
# all of its cores share one thread.
import time
from harness import Handheld, running_server, slow_disk, use_example_site, was_held_up, within

handlers = ["ann", "ben", "cat"]

use_example_site()

with running_server(handlers) as server:
    ann = Handheld("ann")
    for command in ["DOG rex k1", "STAFF ann k1", "MOVE rex meadow"]:
        ann.do(command)
    ben = Handheld("ben")
    with slow_disk(server, "pwrite64", 8):
        ben.socket.sendall(b"DOG bo k2\n")
        time.sleep(0.2)
        with within(1):
            ben.socket.sendall(b"DOG bo lobby\n")
            assert ann.read_until("CANCELED")[-1] == "CANCELED ann blocked lobby foe_inside bo"
        with within(1):
            assert ann.send("PING")[-1] == "OK"
        with within(1):
            assert "DOG bo lobby solo" in Handheld("cat").board
        assert [ben.read_until("OK")[-1] for _ in range(2)] == ["OK unsaved"] * 2
        time.sleep(8)
    with within(20):
        ben.wait_until_saved("STAFF cat outside")

with running_server(handlers):
    assert "DOG bo lobby solo" in Handheld("ann").board

# Every kind of call to the disk is slow, for as long as a whole save takes.
with running_server(handlers) as server:
    ben = Handheld("ben")
    with slow_disk(server, "all", 1.2):
        while not was_held_up("fdatasync"):
            with within(1):
                ann = Handheld("ann")
                ann.socket.sendall(b"PING\nDOG bo k2\nMOVE rex lobby\n")
                assert "OK" in ann.read_until("ROUTE ann")
                ben.socket.sendall(b"DOG bo lobby\n")
                ann.read_until("CANCELED ann")
            time.sleep(0.1)
    with within(20):
        Handheld("ben").wait_until_saved("STAFF cat outside")

# A shutdown doesn't wait for a write that's stuck, or say that all was saved.
with running_server(handlers) as server:
    ben = Handheld("ben")
    with slow_disk(server, "pwrite64", 8):
        assert ben.do("DOG bo k3")[-1] == "OK unsaved"
        server.terminate()
        with within(1):
            assert ben.input.read() == ""
        assert server.wait(15) == 1
