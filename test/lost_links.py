#!/usr/bin/env python3
# Handlers lose their links without closing them, and sign in again. Every handler is connected, and
# the server has just the memory that README.md asks for, which a scene can't limit.
import contextlib, resource
from harness import Handheld, lose_link, memory_for, running_server, use_example_site, within

_, max_open_files = resource.getrlimit(resource.RLIMIT_NOFILE)
resource.setrlimit(resource.RLIMIT_NOFILE, (max_open_files, max_open_files))

rosters = [[f"h{i}" for i in range(size)] for size in [16, 50, 200]]

use_example_site()
for handlers in rosters:
    with running_server(handlers, STET_MEMORY=memory_for(handlers)), contextlib.ExitStack() as lost:
        handhelds = {handler: Handheld(handler) for handler in handlers}
        ann, ben = handlers[:2]
        for kennel in ["k2", "k3", "k1"]:
            lose_link(lost.enter_context(handhelds[ann].socket))
            handhelds[ben].do(f"DOG bo {kennel}")
            with within(5):
                handhelds[ann] = Handheld(ann)
            assert f"DOG bo {kennel} solo" in handhelds[ann].board

        for _ in range(3):
            for handheld in handhelds.values():
                lose_link(lost.enter_context(handheld.socket))
            for handler in handlers:
                with within(5):
                    handhelds[handler] = Handheld(handler)
                handhelds[handler].do(f"STAFF {handler} hall")
        handhelds[ann].do("HOME bo")
