"""Serves the built site and drives a real Chromium, for the scripts beside this file."""
import contextlib
import fcntl
import functools
import http.server
import json
import os
import shutil
import signal
import subprocess
import sys
import threading
import time

CHROMIUM = os.environ.get("CHROME_PATH") or shutil.which("chromium")


class Browser:
    """A Chromium that takes DevTools commands on descriptor 3, and answers on 4."""

    def __init__(self, profile):
        its_input, self.commands = os.pipe()
        self.replies, its_output = os.pipe()

        def attach_pipes():
            ends = [fcntl.fcntl(end, fcntl.F_DUPFD, 10) for end in (its_input, its_output)]
            os.dup2(ends[0], 3)
            os.dup2(ends[1], 4)

        flags = ["--headless", "--remote-debugging-pipe", f"--user-data-dir={profile}"]
        if os.geteuid() == 0:
            flags.append("--no-sandbox")  # Chromium won't start as root without this.
        self.process = subprocess.Popen(
            [CHROMIUM, *flags],
            preexec_fn=attach_pipes,
            close_fds=False,
            start_new_session=True,
            stdout=subprocess.DEVNULL,
            stderr=subprocess.DEVNULL,
        )
        os.close(its_input)
        os.close(its_output)
        self.unread = b""
        self.session = {}

    def call(self, method, **params):
        command = {"id": 1, "method": method, "params": params, **self.session}
        os.write(self.commands, json.dumps(command).encode() + b"\0")
        while True:
            while b"\0" not in self.unread:
                self.unread += os.read(self.replies, 65536) or sys.exit("Chromium has gone")
            message, self.unread = self.unread.split(b"\0", 1)
            if "id" in (reply := json.loads(message)):
                return reply.get("result", {})

    def open_tab(self, address):
        """Opens a tab in front, and sends it all later commands."""
        target = self.call("Target.createTarget", url=address)
        attached = self.call("Target.attachToTarget", flatten=True, **target)
        self.session = {"sessionId": attached["sessionId"]}

    def evaluate(self, script):
        return self.call("Runtime.evaluate", expression=script).get("result", {}).get("value")

    def wait_until(self, script):
        deadline = time.monotonic() + 20
        while not self.evaluate(script):
            if time.monotonic() > deadline:
                sys.exit(f"this never came true: {script}")
            time.sleep(0.1)

    def on_element(self, selector, action=""):
        """Waits for the element, and runs `action` with it as `it`."""
        self.wait_until(
            f"{{ let it = document.querySelector({selector!r}); if (it) {{ {action} }} !!it }}"
        )


@contextlib.contextmanager
def opened(profile, address):
    """Gives a browser that shows this address, and kills it afterward."""
    browser = Browser(profile)
    try:
        browser.open_tab(address)
        yield browser
    finally:
        os.killpg(browser.process.pid, signal.SIGKILL)
        browser.process.wait()


class QuietHandler(http.server.SimpleHTTPRequestHandler):
    def log_message(self, *_):
        pass


def serve_site():
    """Returns the site's address. With no Chromium to show it, the script is skipped."""
    if not CHROMIUM:
        with open(os.environ["SKIP_FILE"], "w") as reason:
            reason.write("there's no Chromium")
        sys.exit()

    handler = functools.partial(QuietHandler, directory=os.environ["SITE"])
    server = http.server.ThreadingHTTPServer(("127.0.0.1", 0), handler)
    threading.Thread(target=server.serve_forever, daemon=True).start()
    return f"http://127.0.0.1:{server.server_port}/"
