#!/usr/bin/env python3
# Handlers lose their links without closing them, and sign in again. Every handler is connected, and
# the server has just 2 MB for each. For 16 handlers that's 32 MB, which on purpose is less than the
# 48 MB that README.md asks for. A scene can't limit its memory.
import contextlib, json, pathlib, resource, shutil, socket, time
from harness import PORT, Handheld, lose_link, running_server, token, use_example_site, within
from largest_site import names

_, max_open_files = resource.getrlimit(resource.RLIMIT_NOFILE)
resource.setrlimit(resource.RLIMIT_NOFILE, (max_open_files, max_open_files))

rosters = [[f"h{i}" for i in range(size)] for size in [16, 50, 200]]


def memory_for(handlers):
    return f"{2 * len(handlers)}M"


use_example_site()
for handlers in rosters:
    with running_server(handlers, STET_MEMORY=memory_for(handlers)), contextlib.ExitStack() as lost:
        handhelds = {handler: Handheld(handler) for handler in handlers}
        ann, ben = handlers[:2]
        for kennel in ["k2", "k3", "k1"]:
            lose_link(lost.enter_context(handhelds[ann].socket))
            handhelds[ben].do(f"DOG bo {kennel}")
            with within(5):
                handhelds[ann] = Handheld(ann)
            assert f"DOG bo {kennel} solo" in handhelds[ann].board

        # A third round this soon would have to wait for a slot, as those below do.
        for _ in range(2):
            for handheld in handhelds.values():
                lose_link(lost.enter_context(handheld.socket))
            for handler in handlers:
                with within(5):
                    handhelds[handler] = Handheld(handler)
                handhelds[handler].do(f"STAFF {handler} hall")
        handhelds[ann].do("HOME bo")

# Now each link is lost partway through a board, so the server is stuck sending to it. This board is
# about the largest that's sent without reserving memory. However many dead connections the handlers
# leave, they can sign in again, report a dog and hear a cancellation.
site = json.loads(pathlib.Path("site.json").read_text())
ends = names("p", 2)
site["passages"] += [{"name": name, "capacity": 1} for name in ends]
site["gates"] += [{"name": name, "between": ends} for name in names("g", 3000)]
pathlib.Path("site.json").write_text(json.dumps(site))


def start_signing_in(handler):
    with within(5):
        while True:
            link = socket.socket()
            link.setsockopt(socket.SOL_SOCKET, socket.SO_RCVBUF, 4096)
            # With the loopback's huge packets, the server's system would take the whole board.
            link.setsockopt(socket.IPPROTO_TCP, socket.TCP_MAXSEG, 1400)
            with contextlib.suppress(ConnectionError):
                link.connect(("127.0.0.1", PORT))
                link.sendall(f"HELLO {token(handler)}\n".encode())
                if link.recv(64).startswith(f"OK {handler}\n".encode()):
                    return link
            link.close()
            time.sleep(0.2)


for handlers in rosters:
    shutil.rmtree("data")
    with running_server(handlers, STET_MEMORY=memory_for(handlers)), contextlib.ExitStack() as lost:
        for _ in range(5):
            for handler in handlers:
                lose_link(lost.enter_context(start_signing_in(handler)))

        with within(5):
            time.sleep(3)  # The oldest dead connections keep their slots for 2 s.
            ann, ben = map(Handheld, handlers[:2])
        for command in ["DOG bo k2", "DOG rex k1", f"STAFF {handlers[0]} k1", "MOVE rex lobby"]:
            ann.do(command)
        with within(1):
            ben.socket.sendall(b"DOG bo lobby\n")
            ann.read_until(f"CANCELED {handlers[0]}")
