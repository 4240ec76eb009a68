#!/usr/bin/env python3
# Runs the built server at all of its limits at once: the largest site, the longest names and
# routes, and every handler connected and cleared. Each scenario starts from its own copy of the data
# that it's given, so any of those at the bottom can be run without the others.
#
# README.md asks for at least 48 MB. The scenarios with 32 to 35 MB are tighter on purpose, to catch
# any growth. Give the test runner --thorough, since the quick build's code is 2 MB larger, and the
# board with groups then doesn't fit in 32 MB.
import contextlib, socket, time
from harness import (
    Handheld, count, keep_data, restore_data, running_server, sign_in_without_reading, timed)
from largest_site import dogs, gates, handlers, kennels, line, names, write_site

groups = [",".join(dogs[4 * i:4 * i + 4]) for i in range(len(handlers))]

true_report = f"SOCIAL {dogs[0]}"
foe_of_half = f"DOG {dogs[-1]} {line[-1]}"  # The first 100 dogs are this one's foes.
foe_of_all = f"DOG stray {line[-1]}"


def routes_after_restart():
    with running_server(handlers):
        return Handheld(handlers[0]).board.count("ROUTE")


# ## The data that the scenarios start from, which is checked as it's built

def check_that_a_dog_fits_but_no_more_pairs(desk):
    assert desk.do(f"DOG extra {line[0]}")[0] == f"DOG extra {line[0]} solo"
    desk.do("HOME extra")
    assert desk.send(f"APART {dogs[0]} {dogs[1]}") == ["ERR too_many"]


def check_that_a_rename_stops_nobody(desk):
    # The first dog has pairs, which there's no room to copy. The last one that's led has none.
    [new_name] = names("r", 1)
    assert desk.send(f"RENAME {dogs[0]} {new_name}") == ["ERR too_many"]
    with timed("a rename, with all of those under way"):
        news = desk.do(f"RENAME {dogs[799]} {new_name}")
    assert [text.split()[0] for text in news] == ["HOME", "DOG", "ROUTE", "OK"]


# Every handler leads one dog along the whole line. Returns the data, and the board that it showed.
def with_single_dogs_under_way():
    with running_server(handlers):
        desk = Handheld(handlers[0])
        with timed("1,000 dogs"):
            for dog, kennel in zip(dogs, kennels):
                desk.do(f"DOG {dog} {kennel}")
                desk.do(f"SOCIAL {dog}")
        with timed("10,000 pairs"):
            helpers = [Handheld(handler) for handler in handlers[1:101]]
            for one in dogs[:100]:
                for helper, other in zip(helpers, dogs[-100:]):
                    helper.socket.sendall(f"APART {one} {other}\n".encode())
                for helper in helpers:
                    helper.read_until("OK")
            for helper in helpers:
                helper.socket.shutdown(socket.SHUT_RDWR)
        desk.do("PING")  # It has yet to read the updates about all of those.
        check_that_a_dog_fits_but_no_more_pairs(desk)
        for handler, kennel in zip(handlers, kennels):
            desk.do(f"STAFF {handler} {kennel}")

        with timed("200 sign-ins"):
            handhelds = [desk] + [Handheld(handler) for handler in handlers[1:]]
        with timed("200 routes of 200 gates"):
            for handheld, dog in zip(handhelds, dogs):
                handheld.do(f"MOVE {dog} {line[-1]}")
        for handheld in handhelds:
            handheld.do("PING")

        with timed("a gate's report, with all of those under way"):
            assert count(desk.do(f"PASSED {gates[199]} {line[0]} {dogs[0]}"), "CANCELED") == 0
        desk.wait_until_saved(true_report)
        shown = Handheld(handlers[0]).board
    return keep_data("single dogs"), shown


def after_report(data, report, name):
    restore_data(data)
    with running_server(handlers):
        desk = Handheld(handlers[0])
        desk.do(report)
        desk.wait_until_saved(true_report)
    return keep_data(name)


# Every handler leads four dogs along the whole line, and one of the dogs has been renamed. Returns
# the data, and the board that it showed.
def with_groups_under_way(data):
    restore_data(data)
    with running_server(handlers):
        handhelds = [Handheld(handler) for handler in handlers]
        desk = handhelds[0]
        for dog in ["stray", "late", dogs[-1]]:
            desk.do(f"DOG {dog} outside")
        with timed("200 groups of four, on routes of 199 gates"):
            for handheld, group in zip(handhelds, groups):
                handheld.do(f"PASSED {gates[0]} {line[0]} {group}")
            for handheld, group in zip(handhelds, groups):
                handheld.do(f"MOVE {group} {line[-1]}")
        for handheld in handhelds:
            handheld.do("PING")

        with timed("a group's report, with all of those under way"):
            assert count(desk.do(f"PASSED {gates[0]} {line[1]} {groups[0]}"), "CANCELED") == 0
        check_that_a_rename_stops_nobody(desk)
        desk.wait_until_saved(true_report)
        shown = Handheld(handlers[0]).board
    return keep_data("groups"), shown


# ## The scenarios

def routes_outlast_a_kill_and_a_foe_cancels_half(data, shown):
    restore_data(data)
    with running_server(handlers) as server:
        handhelds = [Handheld(handler) for handler in handlers[:20]]
        assert handhelds[0].board == shown and shown.count("ROUTE") == 200

        with timed("a report that cancels 100"):
            handhelds[0].do(foe_of_half)
        for handheld in handhelds[1:]:
            assert count(handheld.read_until("DOG"), "CANCELED") == 100
        assert handhelds[1].send(f"MOVE {dogs[1]} {line[-1]}") == [
            f"FIRST {line[-1]} foe_inside {dogs[-1]}", "ERR blocked"]

        server.terminate()
        assert server.wait(20) == 0
    assert routes_after_restart() == 100


# A scene can't close just the sending side of a connection.
def a_client_that_has_finished_sending_gets_its_replies(data):
    restore_data(data)
    with running_server(handlers):
        client = Handheld(handlers[0])
        client.socket.sendall(f"SOLO {dogs[500]}\nSOCIAL {dogs[500]}\n".encode())
        client.socket.shutdown(socket.SHUT_WR)
        assert count(client.input.readlines(), "OK") == 2


# They hold all the spare memory, or are waiting for it, and none is reading. The listener cuts off
# some of them by itself, depending on just how much is left.
def old_connections_do_not_lock_a_handler_out(data):
    restore_data(data)
    for limit in ["32M", "33M", "34M", "35M"]:
        with running_server(handlers, STET_MEMORY=limit), contextlib.ExitStack() as old:
            for _ in range(4):
                old.enter_context(sign_in_without_reading(handlers[0]))
                time.sleep(0.1)  # so that each board is built before the next is asked for
            start = time.monotonic()
            Handheld(handlers[0]).do("PING")
            assert time.monotonic() - start < 15
    assert routes_after_restart() == 100


# There's memory for a few copies of the board, and far more handhelds than that are slow to read it.
# How much they leave for the report depends on just how many copies fit in the limit.
def a_report_gets_through_while_memory_is_short(data, limit):
    restore_data(data)
    with running_server(handlers, STET_MEMORY=limit), contextlib.ExitStack() as slow_handhelds:
        desk, walker = Handheld(handlers[0]), Handheld(handlers[-1])
        for handler in handlers[1:-1]:
            slow_handhelds.enter_context(sign_in_without_reading(handler))

        with timed("a report that cancels the rest, while memory is short"):
            desk.do(foe_of_all)
        assert count(walker.read_until("DOG"), "CANCELED") == 100


# The handheld is so far behind that it needs the whole board again. It has closed its sending side,
# so the server doesn't wait for the memory.
def a_report_is_answered_with_no_memory_for_its_senders_board(data):
    restore_data(data)
    with running_server(handlers, STET_MEMORY="64M"), contextlib.ExitStack() as slow_handhelds:
        desk = Handheld(handlers[0])
        behind = slow_handhelds.enter_context(sign_in_without_reading(handlers[-1]))
        behind.sendall(f"DOG late {line[0]}\n".encode())
        behind.shutdown(socket.SHUT_WR)
        for _ in range(300):
            desk.do(foe_of_all)
        for handler in handlers[1:40]:
            slow_handhelds.enter_context(sign_in_without_reading(handler))

        replies = [text.split()[0] for text in behind.makefile("r") if text.startswith(("OK", "ERR"))]
        assert desk.read_until("DOG") == [f"DOG late {line[0]} solo"]
        assert replies[:2] == ["OK", "OK"], replies


def groups_outlast_a_kill_and_the_longest_report_cancels_all(data, shown):
    restore_data(data)
    with running_server(handlers, STET_MEMORY="32M"):
        desk = Handheld(handlers[0])
        assert desk.board == shown and shown.count("ROUTE") == 200

        # This is the longest list that fits on a line. Its dogs are new, and so are everyone's foes.
        with timed("a report of 13 dogs that cancels every group"):
            news = desk.do(f"PASSED {gates[198]} {line[-1]} {','.join(names('n', 13))}")
        assert count(news, "DOG") == 13 and count(news, "CANCELED") == 200


write_site()
all_walking, all_walking_board = with_single_dogs_under_way()
half_walking = after_report(all_walking, foe_of_half, "half walking")
none_walking = after_report(half_walking, foe_of_all, "none walking")
groups_walking, groups_board = with_groups_under_way(none_walking)

routes_outlast_a_kill_and_a_foe_cancels_half(all_walking, all_walking_board)
a_client_that_has_finished_sending_gets_its_replies(half_walking)
old_connections_do_not_lock_a_handler_out(half_walking)
for limit in ["61M", "64M"]:
    a_report_gets_through_while_memory_is_short(half_walking, limit)
a_report_is_answered_with_no_memory_for_its_senders_board(none_walking)
groups_outlast_a_kill_and_the_longest_report_cancels_all(groups_walking, groups_board)
