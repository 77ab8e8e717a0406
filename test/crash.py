#!/usr/bin/env python3
"""Kills the browser, and plays while the built page is opening again.

Each check is given the site's address, and returns a list of what went wrong.
"""
import functools
import http.server
import json
import os
import shutil
import string
import sys
import tempfile
import threading
import time
from contextlib import contextmanager
from dataclasses import dataclass
from pathlib import Path

sys.dont_write_bytecode = True
from chromium import PROGRAM, Browser

FIVE_WALLS = ["A1-A2", "B1-B2", "C1-C2", "D1-D2", "E1-E2"]

# What a crash took comes back from IndexedDB. This keeps that waiting until `wake_disk()`, so that
# an early move is early on any machine.
SLEEPING_DISK = """{
  const awake = new Promise(wake => { window.wake_disk = wake })
  const open = IDBFactory.prototype.open
  IDBFactory.prototype.open = function (...args) {
    const request = open.apply(this, args)
    request.addEventListener("success", event => {
      event.stopImmediatePropagation()
      awake.then(() => request.dispatchEvent(new Event("success")))
    }, { once: true })
    return request
  }
}"""


@dataclass(frozen=True)
class Crash:
    profile: Path  # The browser's folder, as the crash left it.
    saved: dict  # Each puzzle's work, as it was just before.
    places: dict  # Where some of the Labyrinth's edges are in the window.


class QuietHandler(http.server.SimpleHTTPRequestHandler):
    def log_message(self, *_):
        pass


def serve(folder):
    """Serves a folder until the script ends, and returns its address."""
    handler = functools.partial(QuietHandler, directory=folder)
    server = http.server.ThreadingHTTPServer(("127.0.0.1", 0), handler)
    threading.Thread(target=server.serve_forever, daemon=True).start()
    return f"http://127.0.0.1:{server.server_port}"


@contextmanager
def scratch_folder():
    with tempfile.TemporaryDirectory(ignore_cleanup_errors=True) as name:
        yield Path(name)


def address(site, wing):
    return f"{site}/?day=2027-01-08&wing={wing}"


def play(browser, site, wing):
    browser.visit(address(site, wing))
    browser.wait_for("#board, #replay")


def point_of(browser, edge):
    """Finds an edge such as "A1-A2" in the window."""
    x = sum(ord(room[0]) - ord("A") + 0.5 for room in edge.split("-")) * 50
    y = sum(int(room[1]) - 0.5 for room in edge.split("-")) * 50
    return browser.evaluate(
        f"""{{ const at = new DOMPoint({x}, {y}).matrixTransform(board.getScreenCTM()); [at.x, at.y] }}"""
    )


def click_edges(browser, edges):
    for edge in edges:
        browser.click(point_of(browser, edge))


def walls_under_row_1(browser):
    paths = browser.evaluate(
        """[...document.querySelectorAll("#board .wall")].map(it => it.getAttribute("d"))"""
    )
    return [
        f"{letter}1-{letter}2"
        for column, letter in enumerate("ABCDEFG")
        if f"M {100 * column + 100} 100 L {100 * column} 100" in paths
    ]


def saved_puzzles(browser):
    text = browser.evaluate(
        """Object.entries(localStorage).find(([key]) => key.endsWith("/minotaur"))?.[1]"""
    )
    return json.loads(text)["puzzles"] if text else {}


def play_and_crash(site, folder):
    """Leaves a profile in the folder as a crash does, with its last saves only in IndexedDB."""
    profile = folder / "crashed"
    with Browser(profile) as browser:
        play(browser, site, "labyrinth")
        click_edges(browser, FIVE_WALLS[:1])
        places = {edge: point_of(browser, edge) for edge in FIVE_WALLS + ["F1-F2"]}
        time.sleep(1)
        browser.quit()

    local_storage = profile / "Default" / "Local Storage"
    shutil.copytree(local_storage, folder / "older")
    with Browser(profile) as browser:
        play(browser, site, "labyrinth")
        click_edges(browser, FIVE_WALLS[1:])
        play(browser, site, "porch")
        click_edges(browser, ["A1-A2", "C1-C2", "A3-B3", "B3-C3"])
        for wing, keys in [("gallery", "cwa"), ("palace", "hhh")]:
            play(browser, site, wing)
            for key in keys:
                browser.press(key)
        time.sleep(5)
        saved = saved_puzzles(browser)

    assert saved["2027-01-08 porch"]["is_solved"] and saved["2027-01-08 gallery"]["chalk"]
    assert saved["2027-01-08 palace"]["hints"] == 2

    # Chromium writes localStorage when it likes, so this makes sure that it hadn't yet.
    shutil.rmtree(local_storage)
    shutil.copytree(folder / "older", local_storage)
    return Crash(profile, saved, places)


@contextmanager
def browser_after(crash):
    """Opens a copy of the crashed profile, so that no check sees what another has done."""
    with scratch_folder() as folder:
        shutil.copytree(crash.profile, folder / "profile", symlinks=True)
        with Browser(folder / "profile") as browser:
            yield browser


def check_the_five_walls(site, crash, title, wing, move, is_blind):
    """The move comes as the board appears, or else blindly, while a slow device shows nothing."""
    with browser_after(crash) as browser:
        browser.run_before_each_page(SLEEPING_DISK)
        browser.call("Emulation.setCPUThrottlingRate", rate=6 if is_blind else 1)
        browser.visit(address(site, wing))
        if is_blind:
            time.sleep(1.2)
        else:
            browser.evaluate("setTimeout(wake_disk, 1000)")
            browser.wait_for("#board")

        move(browser)
        browser.call("Emulation.setCPUThrottlingRate", rate=1)
        browser.evaluate("wake_disk()")
        browser.wait_for("#board")
        time.sleep(0.5)
        seen = [walls_under_row_1(browser)] if wing == "labyrinth" else []
        browser.run_before_each_page("wake_disk()")
        play(browser, site, "labyrinth")
        seen.append(walls_under_row_1(browser))

    allowed = (FIVE_WALLS, FIVE_WALLS + ["F1-F2"])
    return [f"{title} left the walls {walls}" for walls in seen if walls not in allowed]


def make_every_move(browser, places):
    """Ends with the mouse held down on a wall that the crash took."""
    for place in places.values():
        browser.click(place)
        browser.click(place, "right")

    # The second round answers any question that the first has raised.
    for buttons in ("main button:not([role=tab])", "dialog button:last-child"):
        boxes = f"[...document.querySelectorAll('{buttons}')].map(it => it.getBoundingClientRect())"
        for place in browser.evaluate(boxes + ".map(it => [it.x + 9, it.y + 9]).reverse()"):
            browser.click(place)

    for key in reversed(string.ascii_lowercase):
        browser.press(key)
    browser.mouse("mousePressed", places["B1-B2"])


def includes(later, earlier):
    """Whether one puzzle's work has all of another's ink, chalk, win and hints."""
    return (
        len(later["marks"]) >= len(earlier["marks"])
        and all(was in (".", now) for was, now in zip(earlier["marks"], later["marks"]))
        and later.get("chalk", "").startswith(earlier.get("chalk", ""))
        and later["is_solved"] >= earlier["is_solved"]
        and later["hints"] >= earlier["hints"]
    )


def check_that_nothing_is_lost(site, crash, wing):
    with browser_after(crash) as browser:
        browser.run_before_each_page(SLEEPING_DISK)
        browser.visit(address(site, wing))
        browser.wait_for("h1")
        assert saved_puzzles(browser) != crash.saved, "the crash took nothing"
        while_blank = time.time()
        make_every_move(browser, crash.places)
        browser.evaluate("wake_disk()")
        browser.wait_for("#board, #replay")
        time.sleep(0.5)
        browser.mouse("mouseReleased", crash.places["B1-B2"])

        # A page that's busy setting its puzzle hears of a move only after it has drawn the board.
        browser.input_time = while_blank
        make_every_move(browser, crash.places)
        found = saved_puzzles(browser)

    return [
        f"Early moves in the {wing} lost work in {name}"
        for name, work in crash.saved.items()
        if name not in found or not includes(found[name], work)
    ]


def check_that_it_plays_without(site, *denied):
    with scratch_folder() as profile, Browser(profile) as browser:
        for name in denied:
            browser.run_before_each_page(
                f"""Object.defineProperty(window, "{name}", {{
                  get() {{ throw new DOMException("Denied", "SecurityError") }}
                }})"""
            )
        play(browser, site, "labyrinth")
        click_edges(browser, FIVE_WALLS)
        walls = walls_under_row_1(browser)

    return [] if walls == FIVE_WALLS else [f"A first visit without {denied} couldn't be played"]


def run_checks(site, crash):
    def click_sixth(browser):
        browser.click(crash.places["F1-F2"])

    failures = []
    for title, wing, move, is_blind in [
        ("A click on the board", "labyrinth", click_sixth, False),
        ("A blind click", "labyrinth", click_sixth, True),
        ("W in the Palace", "palace", lambda it: it.press("w"), False),
        ("A hint", "labyrinth", lambda it: it.press("h"), False),
    ]:
        failures += check_the_five_walls(site, crash, title, wing, move, is_blind)

    for wing in ("porch", "gallery", "palace", "labyrinth"):
        failures += check_that_nothing_is_lost(site, crash, wing)

    failures += check_that_it_plays_without(site, "indexedDB")
    failures += check_that_it_plays_without(site, "indexedDB", "localStorage", "sessionStorage")
    return failures


def main():
    if not PROGRAM:
        Path(os.environ["SKIP_FILE"]).write_text("Chromium isn't installed.")
        return

    site = serve(os.environ["SITE"])
    with scratch_folder() as folder:
        failures = run_checks(site, play_and_crash(site, folder))
    sys.exit("\n".join(failures) or None)


if __name__ == "__main__":
    main()
