#!/usr/bin/env python3
"""A GIF comes about as soon, and is the same file, whenever she looks away or comes back.

It also has the trail as it was when it was asked for, even if she clears that meanwhile.

A page test can hide a tab, but doesn't slow its timers as a real browser does, and can't take a
step until the GIF is finished.
"""
import pathlib
import sys
import tempfile
import time

import chromium

GIF_BUTTON = ".trail header button:last-child"


def replace_trail(browser, frames):
    browser.on_element(".finder input", "it.select()")
    browser.call("Input.insertText", text=str(frames))
    browser.on_element(".finder footer button:nth-child(2)", "it.click()")
    browser.wait_until(f"document.querySelector('.total').innerText.startsWith('{frames:,} frames')")


def clear_trail(browser):
    browser.on_element(".trail header button:nth-last-child(2)", "it.click()")
    browser.on_element("#strip .hint")


def hide(browser):
    browser.call("Target.createTarget", url="about:blank")
    browser.wait_until("document.hidden")


def show(browser):
    browser.call("Page.bringToFront")
    browser.wait_until("!document.hidden")


def see_progress(browser):
    """Sees the percentage go up, which it couldn't if the page were too busy to answer."""
    percent = rf"document.querySelector({GIF_BUTTON!r}).innerText.match(/(\d+)%/)?.[1]"
    browser.wait_until(percent)
    browser.wait_until(f"{percent} > {browser.evaluate(percent)}")


def take_download(folder, seconds):
    file = folder / "animation.gif"
    deadline = time.monotonic() + seconds
    while not file.exists() or file.stat().st_size == 0:
        if time.monotonic() > deadline:
            sys.exit(f"there's no GIF after {seconds} seconds")
        time.sleep(0.05)

    saved = file.read_bytes()
    file.unlink()
    return saved


def save_gif(browser, folder, seconds, meanwhile):
    show(browser)

    # The page is slowed for these steps, so that it's still drawing when they're over.
    browser.call("Emulation.setCPUThrottlingRate", rate=8)
    browser.on_element(f"{GIF_BUTTON}:enabled", "it.click()")
    for step in meanwhile:
        step(browser)
    browser.call("Emulation.setCPUThrottlingRate", rate=1)
    return take_download(folder, seconds)


# A trail's frames, the seconds that its GIF may take, and each way for her to spend them. Seeing
# progress after clear_trail shows that the GIF was still being drawn then.
CASES = [
    (240, 15, [[], [hide]]),
    (1440, 60, [[hide], [see_progress, hide, show, clear_trail, see_progress, hide]]),
]


def main():
    address = chromium.serve_site()
    with tempfile.TemporaryDirectory(ignore_cleanup_errors=True) as profile:
        with chromium.opened(profile, address) as browser:
            folder = pathlib.Path(profile, "downloads")
            browser.call("Browser.setDownloadBehavior", behavior="allow", downloadPath=str(folder))

            for frames, seconds, ways in CASES:
                show(browser)
                replace_trail(browser, frames)
                files = {save_gif(browser, folder, seconds, meanwhile) for meanwhile in ways}
                assert len(files) == 1, f"the GIFs of {frames} frames differ"


main()
