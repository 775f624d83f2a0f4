#!/usr/bin/env python3
"""Saves a GIF behind another tab. A page test can hide a tab, but doesn't slow its timers."""
import pathlib
import sys
import tempfile
import time

import chromium

GIF_BUTTON = ".trail header button:last-child"


def replace_trail(browser, frames):
    browser.on_element(".finder input", "it.select()")
    browser.call("Input.insertText", text=str(frames))
    browser.on_element(".finder footer button:nth-child(2)", "it.click()")
    browser.wait_until(f"document.querySelector('.total').innerText.startsWith('{frames:,} frames')")


def hide(browser):
    browser.call("Target.createTarget", url="about:blank")
    browser.wait_until("document.hidden")


def take_download(folder, seconds):
    file = folder / "animation.gif"
    deadline = time.monotonic() + seconds
    while not file.exists() or file.stat().st_size == 0:
        if time.monotonic() > deadline:
            sys.exit(f"there's no GIF after {seconds} seconds")
        time.sleep(0.05)

    saved = file.read_bytes()
    file.unlink()
    return saved


def press_save(browser):
    browser.on_element(f"{GIF_BUTTON}:enabled", "it.click()")


def main():
    address = chromium.serve_site()
    with tempfile.TemporaryDirectory(ignore_cleanup_errors=True) as profile:
        with chromium.opened(profile, address) as browser:
            folder = pathlib.Path(profile, "downloads")
            browser.call("Browser.setDownloadBehavior", behavior="allow", downloadPath=str(folder))

            replace_trail(browser, 240)
            press_save(browser)
            in_front = take_download(folder, 15)
            press_save(browser)
            hide(browser)
            assert take_download(folder, 15) == in_front


main()
