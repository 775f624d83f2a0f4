#!/usr/bin/env python3
"""Draws a pose, kills the browser, and looks for the pose again. No page test can kill one."""
import contextlib
import tempfile
import time

import chromium


@contextlib.contextmanager
def poses_screen(profile, address):
    with chromium.opened(profile, address) as browser:
        browser.on_element("[role=tab]:nth-of-type(3)", "it.click()")
        yield browser


def main():
    address = chromium.serve_site()
    with tempfile.TemporaryDirectory(ignore_cleanup_errors=True) as profile:
        with poses_screen(profile, address) as browser:
            browser.on_element("button.new", "it.click()")
            browser.on_element("dialog input", "it.focus()")
            browser.call("Input.insertText", text="Bow")
            browser.on_element("dialog button.primary", "it.click()")
            browser.on_element("[aria-label='Edit Bow']")

            # Chromium takes 5 seconds or more to put ordinary storage on the disk.
            time.sleep(3)

        with poses_screen(profile, address) as browser:
            browser.on_element("[aria-label='Edit Bow']")


main()
