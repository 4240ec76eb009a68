#!/usr/bin/env python3
# Runs the built server at all of its limits at once: the largest site, the longest names and
# routes, and every handler connected and cleared. Then it kills the server and starts it again,
# then with little memory, and last of all with every handler leading a group. Give the test runner
# --thorough, since the quick build's code is 2 MB larger, and the last board then doesn't fit in
# 32 MB.
import contextlib, socket, time
from harness import Handheld, count, running_server, sign_in_without_reading, timed
from largest_site import dogs, gates, handlers, kennels, line, names, write_site

write_site()

with running_server(handlers):
    desk = Handheld(handlers[0])
    with timed("1,000 dogs"):
        for dog, kennel in zip(dogs, kennels):
            desk.do(f"DOG {dog} {kennel}")
            desk.do(f"SOCIAL {dog}")
    with timed("10,000 pairs"):
        helpers = [Handheld(handler) for handler in handlers[1:101]]
        for one in dogs[:100]:
            for helper, other in zip(helpers, dogs[-100:]):
                helper.socket.sendall(f"APART {one} {other}\n".encode())
            for helper in helpers:
                helper.read_until("OK")
        for helper in helpers:
            helper.socket.shutdown(socket.SHUT_RDWR)
    desk.do("PING")  # It has yet to read the updates about all of those.
    assert desk.do(f"DOG extra {line[0]}")[0] == f"DOG extra {line[0]} solo"
    desk.do("HOME extra")
    assert desk.send(f"APART {dogs[0]} {dogs[1]}") == ["ERR too_many"]
    for handler, kennel in zip(handlers, kennels):
        desk.do(f"STAFF {handler} {kennel}")

    with timed("200 sign-ins"):
        handhelds = [desk] + [Handheld(handler) for handler in handlers[1:]]
    with timed("200 routes of 200 gates"):
        for handheld, dog in zip(handhelds, dogs):
            handheld.do(f"MOVE {dog} {line[-1]}")
    for handheld in handhelds:
        handheld.do("PING")

    with timed("a gate's report, with all of those under way"):
        assert count(desk.do(f"PASSED {gates[199]} {line[0]} {dogs[0]}"), "CANCELED") == 0
    desk.wait_until_saved(f"SOCIAL {dogs[0]}")
    shown = Handheld(handlers[0]).board

with running_server(handlers) as server:
    handhelds = [Handheld(handler) for handler in handlers[:20]]
    assert handhelds[0].board == shown and shown.count("ROUTE") == 200

    # Half of the dogs on their way are this one's foes.
    with timed("a report that cancels 100"):
        handhelds[0].do(f"DOG {dogs[-1]} {line[-1]}")
    for handheld in handhelds[1:]:
        assert count(handheld.read_until("DOG"), "CANCELED") == 100
    assert handhelds[1].send(f"MOVE {dogs[1]} {line[-1]}") == [
        f"FIRST {line[-1]} foe_inside {dogs[-1]}", "ERR blocked"]

    # A client that has closed its sending side, which a scene can't do, still gets its replies.
    last = Handheld(handlers[0])
    last.socket.sendall(f"SOLO {dogs[500]}\nSOCIAL {dogs[500]}\n".encode())
    last.socket.shutdown(socket.SHUT_WR)
    assert count(last.input.readlines(), "OK") == 2

    server.terminate()
    assert server.wait(20) == 0

# A handler's old connections hold all the spare memory, or are waiting for it, and none is reading.
# The listener cuts off some of those by itself, depending on just how much is left.
for limit in ["32M", "33M", "34M", "35M"]:
    with running_server(handlers, STET_MEMORY=limit), contextlib.ExitStack() as slow_handhelds:
        for _ in range(4):
            slow_handhelds.enter_context(sign_in_without_reading(handlers[0]))
            time.sleep(0.1)  # so that each board is built before the next is asked for
        start = time.monotonic()
        Handheld(handlers[0]).do("PING")
        assert time.monotonic() - start < 15

# There's memory for a few copies of the board, and far more handhelds than that are slow to read it.
with running_server(handlers, STET_MEMORY="64M"), contextlib.ExitStack() as slow_handhelds:
    desk, walker = Handheld(handlers[0]), Handheld(handlers[-1])
    for handler in handlers[1:-1]:
        slow_handhelds.enter_context(sign_in_without_reading(handler))

    with timed("a report that cancels the rest, while memory is short"):
        desk.do(f"DOG stray {line[-1]}")
    assert count(walker.read_until("DOG"), "CANCELED") == 100

# A handheld's report is carried out when it's so far behind that it needs the whole board again, and
# there's no memory for that. It has closed its sending side, so the server doesn't wait for any.
with running_server(handlers, STET_MEMORY="64M"), contextlib.ExitStack() as slow_handhelds:
    desk = Handheld(handlers[0])
    behind = slow_handhelds.enter_context(sign_in_without_reading(handlers[-1]))
    behind.sendall(f"DOG late {line[0]}\n".encode())
    behind.shutdown(socket.SHUT_WR)
    for _ in range(300):
        desk.do(f"DOG stray {line[-1]}")
    for handler in handlers[1:40]:
        slow_handhelds.enter_context(sign_in_without_reading(handler))

    replies = [text.split()[0] for text in behind.makefile("r") if text.startswith(("OK", "ERR"))]
    assert desk.read_until("DOG") == [f"DOG late {line[0]} solo"]
    assert replies[:2] == ["OK", "OK"], replies

# Every handler leads four dogs along the whole line.
groups = [",".join(dogs[4 * i:4 * i + 4]) for i in range(len(handlers))]
with running_server(handlers):
    handhelds = [Handheld(handler) for handler in handlers]
    desk = handhelds[0]
    for dog in ["stray", "late", dogs[-1]]:
        desk.do(f"DOG {dog} outside")
    with timed("200 groups of four, on routes of 199 gates"):
        for handheld, group in zip(handhelds, groups):
            handheld.do(f"PASSED {gates[0]} {line[0]} {group}")
        for handheld, group in zip(handhelds, groups):
            handheld.do(f"MOVE {group} {line[-1]}")
    for handheld in handhelds:
        handheld.do("PING")

    with timed("a group's report, with all of those under way"):
        assert count(desk.do(f"PASSED {gates[0]} {line[1]} {groups[0]}"), "CANCELED") == 0

    # The first dog has pairs, which there's no room to copy. The last one that's led has none.
    [new_name] = names("r", 1)
    assert desk.send(f"RENAME {dogs[0]} {new_name}") == ["ERR too_many"]
    with timed("a rename, with all of those under way"):
        news = desk.do(f"RENAME {dogs[799]} {new_name}")
    assert [text.split()[0] for text in news] == ["HOME", "DOG", "ROUTE", "OK"]
    desk.wait_until_saved(f"SOCIAL {dogs[0]}")
    shown = Handheld(handlers[0]).board

with running_server(handlers, STET_MEMORY="32M"):
    desk = Handheld(handlers[0])
    assert desk.board == shown and shown.count("ROUTE") == 200

    # This is the longest list that fits on a line. Its dogs are new, and so are everyone's foes.
    with timed("a report of 13 dogs that cancels every group"):
        news = desk.do(f"PASSED {gates[198]} {line[-1]} {','.join(names('n', 13))}")
    assert count(news, "DOG") == 13 and count(news, "CANCELED") == 200
