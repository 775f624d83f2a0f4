#!/usr/bin/env python3
"""Draws a pose, kills the browser, and looks for the pose again. No page test can kill one."""
import contextlib
import fcntl
import functools
import http.server
import json
import os
import shutil
import signal
import subprocess
import sys
import tempfile
import threading
import time

CHROMIUM = os.environ.get("CHROME_PATH") or shutil.which("chromium")


class Browser:
    """A Chromium that takes DevTools commands on descriptor 3, and answers on 4."""

    def __init__(self, profile):
        its_input, self.commands = os.pipe()
        self.replies, its_output = os.pipe()

        def attach_pipes():
            ends = [fcntl.fcntl(end, fcntl.F_DUPFD, 10) for end in (its_input, its_output)]
            os.dup2(ends[0], 3)
            os.dup2(ends[1], 4)

        flags = ["--headless", "--remote-debugging-pipe", f"--user-data-dir={profile}"]
        if os.geteuid() == 0:
            flags.append("--no-sandbox")  # Chromium won't start as root without this.
        self.process = subprocess.Popen(
            [CHROMIUM, *flags],
            preexec_fn=attach_pipes,
            close_fds=False,
            start_new_session=True,
            stdout=subprocess.DEVNULL,
            stderr=subprocess.DEVNULL,
        )
        os.close(its_input)
        os.close(its_output)
        self.unread = b""
        self.session = {}

    def call(self, method, **params):
        command = {"id": 1, "method": method, "params": params, **self.session}
        os.write(self.commands, json.dumps(command).encode() + b"\0")
        while True:
            while b"\0" not in self.unread:
                self.unread += os.read(self.replies, 65536) or sys.exit("Chromium has gone")
            message, self.unread = self.unread.split(b"\0", 1)
            if "id" in (reply := json.loads(message)):
                return reply.get("result", {})

    def on_element(self, selector, action=""):
        """Waits for the element, and runs `action` with it as `it`."""
        script = f"{{ let it = document.querySelector({selector!r}); if (it) {{ {action} }} !!it }}"
        deadline = time.monotonic() + 20
        while not self.call("Runtime.evaluate", expression=script).get("result", {}).get("value"):
            if time.monotonic() > deadline:
                sys.exit(f"the page doesn't show {selector}")
            time.sleep(0.1)


@contextlib.contextmanager
def poses_screen(profile, address):
    browser = Browser(profile)
    try:
        target = browser.call("Target.createTarget", url=address)
        attached = browser.call("Target.attachToTarget", flatten=True, **target)
        browser.session = {"sessionId": attached["sessionId"]}
        browser.on_element("[role=tab]:nth-of-type(3)", "it.click()")
        yield browser
    finally:
        os.killpg(browser.process.pid, signal.SIGKILL)
        browser.process.wait()


class QuietHandler(http.server.SimpleHTTPRequestHandler):
    def log_message(self, *_):
        pass


def main():
    if not CHROMIUM:
        with open(os.environ["SKIP_FILE"], "w") as reason:
            reason.write("there's no Chromium")
        return

    handler = functools.partial(QuietHandler, directory=os.environ["SITE"])
    server = http.server.ThreadingHTTPServer(("127.0.0.1", 0), handler)
    threading.Thread(target=server.serve_forever, daemon=True).start()
    address = f"http://127.0.0.1:{server.server_port}/"

    with tempfile.TemporaryDirectory(ignore_cleanup_errors=True) as profile:
        with poses_screen(profile, address) as browser:
            browser.on_element("button.new", "it.click()")
            browser.on_element("dialog input", "it.focus()")
            browser.call("Input.insertText", text="Bow")
            browser.on_element("dialog button.primary", "it.click()")
            browser.on_element("[aria-label='Edit Bow']")

            # Chromium takes 5 seconds or more to put ordinary storage on the disk.
            time.sleep(3)

        with poses_screen(profile, address) as browser:
            browser.on_element("[aria-label='Edit Bow']")


main()
