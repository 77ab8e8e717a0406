#!/usr/bin/env python3
"""Kills the browser, and plays while the built page is opening again."""
import functools
import http.server
import json
import os
import shutil
import string
import sys
import tempfile
import threading
import time
from pathlib import Path

sys.dont_write_bytecode = True
from chromium import PROGRAM, Browser

FIVE_WALLS = ["A1-A2", "B1-B2", "C1-C2", "D1-D2", "E1-E2"]

# What a crash took comes back from IndexedDB. This keeps that waiting until `wake_disk()`, so that
# an early move is early on any machine.
SLEEPING_DISK = """{
  const awake = new Promise(wake => { window.wake_disk = wake })
  const open = IDBFactory.prototype.open
  IDBFactory.prototype.open = function (...args) {
    const request = open.apply(this, args)
    request.addEventListener("success", event => {
      event.stopImmediatePropagation()
      awake.then(() => request.dispatchEvent(new Event("success")))
    }, { once: true })
    return request
  }
}"""


class QuietHandler(http.server.SimpleHTTPRequestHandler):
    def log_message(self, *_):
        pass


def address(wing):
    return f"http://127.0.0.1:{server.server_port}/?day=2027-01-08&wing={wing}"


def play(browser, wing):
    browser.visit(address(wing))
    browser.wait_for("#board, #replay")


def point_of(browser, edge):
    """Finds an edge such as "A1-A2" in the window."""
    x = sum(ord(room[0]) - ord("A") + 0.5 for room in edge.split("-")) * 50
    y = sum(int(room[1]) - 0.5 for room in edge.split("-")) * 50
    return browser.evaluate(
        f"""{{ const at = new DOMPoint({x}, {y}).matrixTransform(board.getScreenCTM()); [at.x, at.y] }}"""
    )


def click_edges(browser, edges):
    for edge in edges:
        browser.click(point_of(browser, edge))


def walls_under_row_1(browser):
    paths = browser.evaluate(
        """[...document.querySelectorAll("#board .wall")].map(it => it.getAttribute("d"))"""
    )
    return [
        f"{letter}1-{letter}2"
        for column, letter in enumerate("ABCDEFG")
        if f"M {100 * column + 100} 100 L {100 * column} 100" in paths
    ]


def saved_puzzles(browser):
    text = browser.evaluate(
        """Object.entries(localStorage).find(([key]) => key.endsWith("/minotaur"))?.[1]"""
    )
    return json.loads(text)["puzzles"] if text else {}


def crash():
    """Leaves a profile as a crash does. Returns what was saved, and where some edges are drawn."""
    with Browser(crashed) as browser:
        play(browser, "labyrinth")
        click_edges(browser, FIVE_WALLS[:1])
        places = {edge: point_of(browser, edge) for edge in FIVE_WALLS + ["F1-F2"]}
        time.sleep(1)
        browser.quit()

    local_storage = crashed / "Default" / "Local Storage"
    shutil.copytree(local_storage, folder / "older")
    with Browser(crashed) as browser:
        play(browser, "labyrinth")
        click_edges(browser, FIVE_WALLS[1:])
        play(browser, "porch")
        click_edges(browser, ["A1-A2", "C1-C2", "A3-B3", "B3-C3"])
        for wing, keys in [("gallery", "cwa"), ("palace", "hhh")]:
            play(browser, wing)
            for key in keys:
                browser.press(key)
        time.sleep(5)
        saved = saved_puzzles(browser)

    assert saved["2027-01-08 porch"]["is_solved"] and saved["2027-01-08 gallery"]["chalk"]
    assert saved["2027-01-08 palace"]["hints"] == 2

    # Chromium writes localStorage when it likes, so this makes sure that it hadn't yet.
    shutil.rmtree(local_storage)
    shutil.copytree(folder / "older", local_storage)
    return saved, places


def after_the_crash():
    profile = Path(tempfile.mkdtemp(dir=folder)) / "profile"
    shutil.copytree(crashed, profile, symlinks=True)
    return Browser(profile)


def check_the_five_walls(title, wing, move, is_blind=False):
    """The move comes as the board appears, or else blindly, while a slow device shows nothing."""
    with after_the_crash() as browser:
        browser.run_before_each_page(SLEEPING_DISK)
        browser.call("Emulation.setCPUThrottlingRate", rate=6 if is_blind else 1)
        browser.visit(address(wing))
        if is_blind:
            time.sleep(1.2)
        else:
            browser.evaluate("setTimeout(wake_disk, 1000)")
            browser.wait_for("#board")

        move(browser)
        browser.call("Emulation.setCPUThrottlingRate", rate=1)
        browser.evaluate("wake_disk()")
        browser.wait_for("#board")
        time.sleep(0.5)
        seen = [walls_under_row_1(browser)] if wing == "labyrinth" else []
        browser.run_before_each_page("wake_disk()")
        play(browser, "labyrinth")
        for walls in seen + [walls_under_row_1(browser)]:
            if walls not in (FIVE_WALLS, FIVE_WALLS + ["F1-F2"]):
                failures.append(f"{title} left the walls {walls}")


def make_every_move(browser):
    """Ends with the mouse held down on a wall that the crash took."""
    for place in places.values():
        browser.click(place)
        browser.click(place, "right")

    # The second round answers any question that the first has raised.
    for buttons in ("main button:not([role=tab])", "dialog button:last-child"):
        boxes = f"[...document.querySelectorAll('{buttons}')].map(it => it.getBoundingClientRect())"
        for place in browser.evaluate(boxes + ".map(it => [it.x + 9, it.y + 9]).reverse()"):
            browser.click(place)

    for key in reversed(string.ascii_lowercase):
        browser.press(key)
    browser.mouse("mousePressed", places["B1-B2"])


def includes(later, earlier):
    """Whether one puzzle's work has all of another's ink, chalk, win and hints."""
    return (
        len(later["marks"]) >= len(earlier["marks"])
        and all(was in (".", now) for was, now in zip(earlier["marks"], later["marks"]))
        and later.get("chalk", "").startswith(earlier.get("chalk", ""))
        and later["is_solved"] >= earlier["is_solved"]
        and later["hints"] >= earlier["hints"]
    )


def check_that_nothing_is_lost(wing):
    with after_the_crash() as browser:
        browser.run_before_each_page(SLEEPING_DISK)
        browser.visit(address(wing))
        browser.wait_for("h1")
        assert saved_puzzles(browser) != saved, "the crash took nothing"
        while_blank = time.time()
        make_every_move(browser)
        browser.evaluate("wake_disk()")
        browser.wait_for("#board, #replay")
        time.sleep(0.5)
        browser.mouse("mouseReleased", places["B1-B2"])

        # A page that's busy setting its puzzle hears of a move only after it has drawn the board.
        browser.input_time = while_blank
        make_every_move(browser)
        found = saved_puzzles(browser)
        for name, work in saved.items():
            if name not in found or not includes(found[name], work):
                failures.append(f"Early moves in the {wing} lost work in {name}")


def check_that_it_plays_without(*denied):
    with Browser(tempfile.mkdtemp(dir=folder)) as browser:
        for name in denied:
            browser.run_before_each_page(
                f"""Object.defineProperty(window, "{name}", {{
                  get() {{ throw new DOMException("Denied", "SecurityError") }}
                }})"""
            )
        play(browser, "labyrinth")
        click_edges(browser, FIVE_WALLS)
        if walls_under_row_1(browser) != FIVE_WALLS:
            failures.append(f"A first visit without {denied} couldn't be played")


if not PROGRAM:
    Path(os.environ["SKIP_FILE"]).write_text("Chromium isn't installed.")
    sys.exit()

handler = functools.partial(QuietHandler, directory=os.environ["SITE"])
server = http.server.ThreadingHTTPServer(("127.0.0.1", 0), handler)
threading.Thread(target=server.serve_forever, daemon=True).start()
failures = []

with tempfile.TemporaryDirectory(ignore_cleanup_errors=True) as name:
    folder = Path(name)
    crashed = folder / "crashed"
    saved, places = crash()
    sixth = places["F1-F2"]

    check_the_five_walls("A click on the board", "labyrinth", lambda it: it.click(sixth))
    check_the_five_walls("A blind click", "labyrinth", lambda it: it.click(sixth), is_blind=True)
    check_the_five_walls("W in the Palace", "palace", lambda it: it.press("w"))
    check_the_five_walls("A hint", "labyrinth", lambda it: it.press("h"))

    for wing in ("porch", "gallery", "palace", "labyrinth"):
        check_that_nothing_is_lost(wing)

    check_that_it_plays_without("indexedDB")
    check_that_it_plays_without("indexedDB", "localStorage", "sessionStorage")

sys.exit("\n".join(failures) or None)
