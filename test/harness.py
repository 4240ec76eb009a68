# What the scripts use to run the built server and talk to it. The test runner sets PROGRAM and PORT.
import contextlib, ctypes, os, pathlib, shutil, signal, socket, struct, subprocess, sys, time

PORT = int(os.environ["PORT"])
SO_ATTACH_FILTER = 26


def use_example_site():
    shutil.copy(pathlib.Path(__file__).parent.parent / "site.json", "site.json")


# Keeps the data of a server that has stopped, for later scenarios to start from.
def keep_data(name):
    shutil.copytree("data", f"kept/{name}")
    return name


# The next server starts from a copy of that data.
def restore_data(name):
    shutil.rmtree("data")
    shutil.copytree(f"kept/{name}", "data")


def token(handler):
    return f"{handler}-0123456789abcdef"


@contextlib.contextmanager
def running_server(handlers, **settings):
    tokens = ",".join(f"{name}:{token(name)}" for name in handlers)
    server = subprocess.Popen(
        [os.environ["PROGRAM"], "--listen", f"127.0.0.1:{PORT}", "--site", "site.json"],
        env={**os.environ, "TOKENS": tokens, **settings}, stdout=subprocess.PIPE)
    try:
        assert server.stdout.readline().startswith(b"listening")
        yield server
    finally:
        server.kill()
        server.wait()


@contextlib.contextmanager
def timed(what):
    start = time.monotonic()
    yield
    print(f"{what}: {time.monotonic() - start:.3f} s", flush=True)


@contextlib.contextmanager
def within(seconds):
    def give_up(*_):
        raise AssertionError(f"it took over {seconds} s")

    signal.signal(signal.SIGALRM, give_up)
    signal.alarm(seconds)
    try:
        yield
    finally:
        signal.alarm(0)


class Handheld:
    def __init__(self, handler):
        self.socket = socket.create_connection(("127.0.0.1", PORT), timeout=60)
        self.input = self.socket.makefile("r")
        assert self.send(f"HELLO {token(handler)}") == [f"OK {handler}"]
        self.board = "\n".join(sorted(self.read_until("READY")))

    def read_until(self, start):
        lines = []
        while not lines or not lines[-1].startswith(start):
            lines.append(self.input.readline().rstrip("\n"))
            assert lines[-1], "the server closed the connection"
        return lines

    def send(self, command):
        self.socket.sendall(f"{command}\n".encode())
        return self.read_until(("OK", "ERR"))

    def do(self, command):
        lines = self.send(command)
        assert lines[-1].startswith("OK"), (command, lines[-1])
        return lines

    # A handheld that got OK unsaved is never told when the save is done. But a plain OK means that
    # every earlier change is saved too, so this repeats a report that's already true until it gets one.
    def wait_until_saved(self, true_report):
        while self.do(true_report)[-1] != "OK":
            time.sleep(0.1)


def sign_in_without_reading(handler):
    slow = socket.socket()
    slow.settimeout(60)
    slow.setsockopt(socket.SOL_SOCKET, socket.SO_RCVBUF, 4096)
    with contextlib.suppress(ConnectionError):  # A full server may turn it away.
        slow.connect(("127.0.0.1", PORT))
        slow.sendall(f"HELLO {token(handler)}\n".encode())
    time.sleep(0.01)
    return slow


# From now on, a filter drops every packet that's sent to the socket.
def lose_link(link):
    drop_all = ctypes.create_string_buffer(struct.pack("HBBI", 6, 0, 0, 0))
    program = struct.pack("HP", 1, ctypes.addressof(drop_all))
    link.setsockopt(socket.SOL_SOCKET, SO_ATTACH_FILTER, program)


def skip(reason):
    pathlib.Path(os.environ["SKIP_FILE"]).write_text(reason)
    sys.exit()


def was_held_up(call):
    return call in pathlib.Path("trace.txt").read_text()


@contextlib.contextmanager
def slow_disk(server, calls, seconds):
    if not shutil.which("strace"):
        skip("it needs strace")
    folder = pathlib.Path("data").resolve()
    tracer = subprocess.Popen(
        ["strace", "-f", "-o", "trace.txt", "-p", str(server.pid),
         *(f"--trace-path={path}" for path in [folder, *folder.iterdir()]),
         f"--inject={calls}:delay_enter={seconds}s"], stderr=subprocess.PIPE)
    try:
        if b"attached" not in tracer.stderr.readline():
            skip("strace can't attach to the server")
        yield
    finally:
        tracer.terminate()
        tracer.wait()
    assert was_held_up("pwrite64")


def count(lines, start):
    return sum(line.startswith(start) for line in lines)
