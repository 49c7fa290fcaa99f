#!/usr/bin/env python3
"""However many large maneuvers the page accepts, it opens in seconds and each is within reach.

It takes several minutes. Run `stet build`, and then this from the project's top.
"""
import math
import os
import random
import sys
import time

sys.dont_write_bytecode = True
sys.path.insert(0, "test")
from support.browser import Browser, Tab

HEADINGS = ",".join(["Elevator (deg)", *(f"Speed {i} (kt)" for i in range(7))])


def readings(time, noise):
    since = max(0, time - 5)
    swing = 20 * (1 - math.exp(-since / 125) * math.cos(since / 6.4))
    return [2 * min(1, 4 * since), *(150 + swing + random.gauss(0, noise) for _ in range(7))]


def open_in_seconds(browser):
    began = time.monotonic()
    tab = Tab(browser)
    tab.wait_for(".masthead .verdict")
    seconds = time.monotonic() - began
    print(f"With {len(tab.texts('nav button'))} maneuvers, a verdict showed in {seconds:.1f} s.")
    assert seconds < 10
    return tab


def choose(tab, name):
    tab.click(f"Open {name}")
    tab.wait_until(name, lambda: tab.texts("h1") == [name])


def delete(tab, name):
    choose(tab, name)
    tab.click("More for this maneuver")
    tab.click("Delete this maneuver")
    tab.click("Delete")
    tab.wait_until("the deletion", lambda: name not in tab.texts("nav strong"))


with Browser(os.environ.get("SITE", "site/tmp/site")) as chromium:
    random.seed(1)
    flight = chromium.file("flight.csv", HEADINGS, 0, 300, 100, lambda t: readings(t, 0.1))
    run = chromium.file("run.csv", HEADINGS, -1, 301, 100, lambda t: readings(t, 0))
    tab = Tab(chromium)
    examples = tab.texts("nav strong")
    for number in range(1, 101):
        tab.load(f"Large {number}", flight, run)

        # With the examples gone, a new tab opens on a large one.
        for name in examples if number == 1 else []:
            delete(tab, name)
        if number in (30, 100):
            open_in_seconds(chromium).close()

    tab.close()
    tab = open_in_seconds(chromium)
    for name in ["Large 100", "Large 1"]:
        choose(tab, name)
        assert f"<h1>{name}</h1>" in tab.download_report().read_text()
        delete(tab, name)

    tab.wait_until("every verdict", lambda: tab.texts("nav .verdict") == ["Agrees"] * 98)
