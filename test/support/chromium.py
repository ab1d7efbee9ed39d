"""Opens the built site in a headless Chromium that runs in real time."""
import contextlib
import fcntl
import functools
import http.server
import json
import os
import select
import shutil
import signal
import tempfile
import threading

REPLY_SECONDS = 60


class Tab:
    """Speaks the DevTools protocol, whose messages are JSON that ends with a zero byte."""

    def __init__(self, requests, replies):
        self.requests, self.replies = requests, replies
        self.unread, self.last_id, self.session = b"", 0, {}
        target = self.call("Target.createTarget", url="about:blank")
        self.session = self.call("Target.attachToTarget", flatten=True, **target)
        self.call("Page.enable")

    def send(self, method, **params):
        """Doesn't wait for the reply, as a keyboard doesn't wait for a busy page."""
        self.last_id += 1
        request = {"id": self.last_id, "method": method, "params": params, **self.session}
        os.write(self.requests, json.dumps(request).encode() + b"\0")

    def call(self, method, **params):
        self.send(method, **params)
        while (reply := self.next_message()).get("id") != self.last_id:
            pass
        assert "error" not in reply, reply
        return reply["result"]

    def next_message(self):
        while b"\0" not in self.unread:
            assert select.select([self.replies], [], [], REPLY_SECONDS)[0], "Chromium is stuck"
            received = os.read(self.replies, 65536)
            assert received, "Chromium has ended"
            self.unread += received
        message, self.unread = self.unread.split(b"\0", 1)
        return json.loads(message)

    def evaluate(self, code, is_gesture=False):
        reply = self.call(
            "Runtime.evaluate",
            expression=code,
            awaitPromise=True,
            returnByValue=True,
            userGesture=is_gesture,
        )
        assert "exceptionDetails" not in reply, reply
        return reply["result"].get("value")


class QuietHandler(http.server.SimpleHTTPRequestHandler):
    def log_message(self, *_):
        pass


def serve(folder):
    """Serves a folder until this script ends, and returns its address."""
    handler = functools.partial(QuietHandler, directory=folder)
    server = http.server.ThreadingHTTPServer(("127.0.0.1", 0), handler)
    threading.Thread(target=server.serve_forever, daemon=True).start()
    return f"http://127.0.0.1:{server.server_port}/"


def find_chromium():
    named = [os.environ.get("CHROME"), os.environ.get("CHROME_PATH")]
    for name in named + ["chromium", "chromium-browser", "google-chrome"]:
        if name and (path := shutil.which(name)):
            return path
    raise SystemExit("This needs Chromium, on PATH or in CHROME_PATH.")


@contextlib.contextmanager
def open_tab():
    requests, replies = os.pipe(), os.pipe()

    # Chromium reads file 3 and writes file 4, so its ends must first be moved out of their way.
    its_ends = [fcntl.fcntl(end, fcntl.F_DUPFD_CLOEXEC, 5) for end in (requests[0], replies[1])]
    moves = [(os.POSIX_SPAWN_DUP2, end, 3 + i) for i, end in enumerate(its_ends)]
    with tempfile.TemporaryDirectory(ignore_cleanup_errors=True) as profile:
        command = [
            find_chromium(),
            "--headless",
            "--remote-debugging-pipe",
            f"--user-data-dir={profile}",
            "--disable-background-networking",
            "--log-level=3",
            # The page still makes its samples, but whoever runs the tests is spared them.
            "--mute-audio",
        ]
        if os.geteuid() == 0:
            command.append("--no-sandbox")  # Chromium has no sandbox for root.
        process = os.posix_spawn(command[0], command, os.environ, file_actions=moves, setpgroup=0)
        for end in its_ends + [requests[0], replies[1]]:
            os.close(end)
        try:
            yield Tab(requests[1], replies[0])
        finally:
            os.killpg(process, signal.SIGKILL)
            os.waitpid(process, 0)
