#!/usr/bin/env python3
# Asks the built server for a move that almost every dog blocks, in every space of the longest route.
# The server has no more memory than README.md asks for.
import contextlib
from harness import (
    Handheld, keep_data, lose_link, restore_data, running_server, slow_disk, timed, within)
from largest_site import dogs, gates, handlers, kennels, line, write_site

write_site()
groups = [",".join(dogs[4 * i:4 * i + 4]) for i in range(199)]
solo_dogs = dogs[800:900]
last, last_dog = handlers[-1], solo_dogs[-1]


def do_all(handheld, commands):
    for start in range(0, len(commands), 200):
        batch = commands[start:start + 200]
        handheld.socket.sendall("".join(f"{command}\n" for command in batch).encode())
        for command in batch:
            assert handheld.read_until(("OK", "ERR"))[-1].startswith("OK"), command
    handheld.wait_until_saved(f"SOCIAL {dogs[0]}")


with running_server(handlers):
    commands = [f"DOG {dog} {kennel}" for dog, kennel in zip(dogs, kennels)]
    commands += [f"SOCIAL {dog}" for dog in dogs if dog not in solo_dogs]
    commands += [f"PASSED {gates[0]} {line[0]} {group}" for group in groups]
    commands += [f"STAFF {handler} {line[0]}" for handler in handlers]
    commands += [f"APART {one} {other}" for one in dogs[:100] for other in dogs[-100:]]
    do_all(Handheld(last), commands)
    for handler, group in zip(handlers, groups):
        Handheld(handler).do(f"MOVE {group} {line[-1]}")
    do_all(Handheld(last), [f"STAFF {last} {kennels[899]}"])
busiest = keep_data("busiest")

refusal = [f"FIRST {line[0]} foe_inside {dog}" for dog in dogs[:790]] + ["ERR blocked"]

# This is less than the 48 MB that README.md asks for, on purpose, to catch any growth.
with running_server(handlers, STET_MEMORY="32M"):
    handheld = Handheld(last)
    with timed("a refusal, with 199 groups under way"):
        assert handheld.send(f"MOVE {last_dog} {line[-1]}") == refusal
    assert handheld.send("PING") == ["OK"]

    # A report can put just as much in the way of a route that has been cleared.
    handheld.do(f"SOCIAL {last_dog}")
    handheld.do(f"MOVE {last_dog} {line[-1]}")
    news = handheld.do(f"SOLO {last_dog}")
    assert news[0] == f"CANCELED {last} blocked {line[0]} foe_inside {dogs[0]}"

with running_server(handlers, STET_MEMORY="400M"):
    commands = [f"CANCEL {handler}" for handler in handlers[100:199]]
    commands += [f"STAFF {name} {kennel}" for name, kennel in zip(handlers[100:], kennels[800:])]
    do_all(Handheld(last), commands)
    handhelds = [Handheld(handler) for handler in handlers]
    with timed("100 refusals at once, with 100 groups under way"):
        for handheld, dog in zip(handhelds[100:], solo_dogs):
            handheld.socket.sendall(f"MOVE {dog} {line[-1]}\n".encode())
        for handheld in handhelds[100:]:
            assert handheld.read_until("ERR") == refusal
    for handheld in handhelds:
        assert handheld.send("PING") == ["OK"]

# A slow disk, lost links and a long refusal all at once, with as many handlers as the least memory
# is for.
restore_data(busiest)
with running_server(handlers, STET_MEMORY="48M") as server, contextlib.ExitStack() as lost:
    for handler in handlers[-24:]:
        lose_link(lost.enter_context(Handheld(handler).socket))
    with slow_disk(server, "pwrite64", 8):
        handhelds = []
        for handler, kennel in zip(handlers[-24:], kennels):
            with within(5):
                handhelds.append(Handheld(handler))
                handhelds[-1].socket.sendall(f"DOG {dogs[800]} {kennel}\n".encode())
                handhelds[-1].read_until(f"DOG {dogs[800]} {kennel}")
        walker, desk = handhelds[-2:]
        assert desk.read_until("OK") == ["OK unsaved"]
        assert desk.send(f"MOVE {last_dog} {line[-1]}") == refusal
        with within(5):
            desk.do(f"DOG {last_dog} {line[-1]}")
            walker.read_until(f"CANCELED {handlers[-2]}")
