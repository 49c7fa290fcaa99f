#!/usr/bin/env python3
"""Whatever is typed prints whole on A4, from the page and from the downloaded report."""
import os
import sys

sys.dont_write_bytecode = True
from support.browser import Browser, Tab

A4_WIDTH = 718  # In pixels, within margins of 1 cm.
LINK = ("a1B2c3D4e5" * 18)[:173]
SENTENCE = ("The customer has agreed to this offset for the first evaluation " * 3)[:164] \
    + " and NOT for the final qualification"

# Each piece of text that's off the paper, or is cut off by what holds it. A fault's bar on a chart
# only hints at its words, which are in the table of faults.
CUT_OFF = """[...document.querySelectorAll("body *:not(svg, svg *, style, .area *)")].flatMap(element =>
  [...element.childNodes].filter(node => node.nodeType == Node.TEXT_NODE).flatMap(node => {
    const range = new Range()
    range.selectNode(node)
    let edge = innerWidth
    for (let it = element; it; it = it.parentElement) {
      if (getComputedStyle(it).overflowX != "visible") edge = Math.min(edge, it.getBoundingClientRect().right)
    }
    return range.getBoundingClientRect().right > edge + 1 ? [node.data] : []
  }))"""


def ramp(time, start, end):
    return min(1, max(0, (time - start) / (end - start)))


def step(time, trim=0):
    return [3 * ramp(time, 2, 2.2) - 1, 150 + trim - 10 * ramp(time, 2, 6)]


def give_reason(tab, button, fields, reason, accept):
    tab.click(button)
    for label, text in fields.items():
        tab.type(label, text)
    tab.type("Why it's justified", reason)
    tab.click(accept)


def expect_whole_on_paper(page, typed):
    saved = Tab(page.browser, page.download_report().as_uri())
    for name, tab in [("the page", page), ("the downloaded file", saved)]:
        tab.call("Emulation.setEmulatedMedia", media="print")
        tab.call("Emulation.setDeviceMetricsOverride", width=A4_WIDTH, height=1000, deviceScaleFactor=1, mobile=False)
        printed = tab.run("document.body.innerText")
        assert all(text in printed for text in typed), f"{name} leaves something out"
        assert not tab.run(CUT_OFF), f"{name} cuts off {[text[:20] for text in tab.run(CUT_OFF)]}"
    saved.close()
    page.close()


def a_long_link_cuts_off_no_reason(browser):
    headings = "Elevator (deg),Speed (kt)"
    tab = Tab(browser)
    tab.load("Step", browser.file("flight.csv", headings, 0, 10, 20, step),
             browser.file("run.csv", headings, -1, 11, 20, lambda t: step(t - 0.2, trim=4)))
    give_reason(tab, "Shift time", {"Amount": "-0.2"}, LINK, "Accept allowance")
    give_reason(tab, "Offset Speed", {"Amount": "-4"}, SENTENCE, "Accept allowance")
    expect_whole_on_paper(tab, [LINK, SENTENCE])


def words_of_any_length_print_whole_wherever_they_are_typed(browser, length):
    name, channel, spare, unit, file, shift, offset, zero, window, fault = words = [
        (letter + "W" * length)[:length] for letter in "ABCDEFGHIJ"]
    headings = f"Elevator (deg),{channel} ({unit}),{spare}"
    tab = Tab(browser)
    tab.load(name, browser.file(f"{file}.csv", headings, 100, 110, 20, lambda t: [*step(t - 100), 0]),
             browser.file("run.csv", headings, -1, 11, 20, lambda t: [*step(t - 0.2, trim=4), t]))
    give_reason(tab, "Set the run's zero", {"Zero (s)": "100"}, zero, "Accept zero")
    give_reason(tab, "Set a window", {"End (s)": "109"}, window, "Accept window")
    give_reason(tab, "Shift time", {"Amount": "-0.2"}, shift, "Accept allowance")
    give_reason(tab, f"Offset {channel}", {"Amount": "-1"}, offset, "Accept allowance")
    tab.click(f"Fault {channel}")
    tab.type("What's wrong", fault)
    tab.click("Mark the fault")
    expect_whole_on_paper(tab, words)


with Browser(os.environ["SITE"]) as chromium:
    a_long_link_cuts_off_no_reason(chromium)
    for letters in [12, 25, 60, 173]:
        words_of_any_length_print_whole_wherever_they_are_typed(chromium, letters)
