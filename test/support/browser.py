"""Drives the built page in Chromium, for what a page test can't show."""
import functools
import http.server
import json
import os
import pathlib
import select
import shutil
import subprocess
import tempfile
import threading
import time


class QuietHandler(http.server.SimpleHTTPRequestHandler):
    def log_message(self, *_):
        pass


class Browser:
    """A fresh profile, and the site at `address`. Its files and downloads are in `folder`."""

    def __init__(self, site):
        self.folder = pathlib.Path(tempfile.mkdtemp())
        handler = functools.partial(QuietHandler, directory=site)
        self.server = http.server.ThreadingHTTPServer(("127.0.0.1", 0), handler)
        threading.Thread(target=self.server.serve_forever, daemon=True).start()
        self.address = f"http://127.0.0.1:{self.server.server_port}/"

        # Chromium reads its commands from descriptor 3, and answers on 4.
        self.process = subprocess.Popen(
            ["sh", "-c", 'exec "$@" 3<&0 4>&1 >/dev/null', "sh",
             os.environ.get("CHROME_PATH", "chromium"), "--headless", "--no-sandbox",
             "--remote-debugging-pipe", "--window-size=1400,900",
             f"--user-data-dir={self.folder}/profile"],
            stdin=subprocess.PIPE, stdout=subprocess.PIPE, stderr=subprocess.DEVNULL, bufsize=0)
        self.unread, self.last_id = b"", 0
        self.call("Browser.setDownloadBehavior", behavior="allow", downloadPath=str(self.folder))

    def __enter__(self):
        return self

    def __exit__(self, *_):
        self.process.stdin.close()
        try:
            self.process.wait(20)
        except subprocess.TimeoutExpired:
            self.process.kill()
        self.server.shutdown()
        shutil.rmtree(self.folder, ignore_errors=True)

    def call(self, method, session=None, **params):
        self.last_id += 1
        message = {"id": self.last_id, "method": method, "params": params}
        if session:
            message["sessionId"] = session
        self.process.stdin.write(json.dumps(message).encode() + b"\0")
        while True:
            reply = self.read()
            assert reply.get("method") != "Inspector.targetCrashed", "the tab crashed"
            if reply.get("id") == self.last_id:
                assert "error" not in reply, reply
                return reply["result"]

    def read(self):
        while b"\0" not in self.unread:
            assert select.select([self.process.stdout], [], [], 180)[0], "Chromium doesn't answer"
            more = self.process.stdout.read(1 << 20)
            assert more, "Chromium has ended"
            self.unread += more
        text, _, self.unread = self.unread.partition(b"\0")
        return json.loads(text)

    def file(self, name, headings, start, end, rows_a_second, readings):
        """Writes a recording, whose cells after the time come from `readings`."""
        times = (row / rows_a_second for row in range(start * rows_a_second, end * rows_a_second + 1))
        rows = (",".join(f"{cell:.3f}" for cell in [t, *readings(t)]) for t in times)
        (self.folder / name).write_text("\n".join([f"Time (s),{headings}", *rows]))
        return self.folder / name


class Tab:
    def __init__(self, browser, address=None):
        self.browser = browser
        self.target = browser.call("Target.createTarget", url="about:blank")["targetId"]
        self.session = browser.call("Target.attachToTarget", targetId=self.target, flatten=True)["sessionId"]
        self.call("Inspector.enable")
        self.call("Page.navigate", url=address or browser.address)
        self.wait_for("h1")

    def call(self, method, **params):
        return self.browser.call(method, self.session, **params)

    def close(self):
        self.browser.call("Target.closeTarget", targetId=self.target)

    def run(self, code):
        reply = self.call("Runtime.evaluate", expression=code, returnByValue=True, awaitPromise=True)
        assert "exceptionDetails" not in reply, reply
        return reply["result"].get("value")

    def texts(self, selector):
        return self.run(f"[...document.querySelectorAll({json.dumps(selector)})].map(it => it.textContent)")

    def wait_until(self, what, condition):
        deadline = time.monotonic() + 180
        while not condition():
            assert time.monotonic() < deadline, f"gave up waiting for {what}"
            time.sleep(0.05)

    def wait_for(self, selector):
        self.wait_until(selector, lambda: self.texts(selector))

    def use(self, tags, label, action):
        """Runs `action` on the control that has this label, once there is one."""
        code = f"""[...document.querySelectorAll({json.dumps(tags)})]
            .filter(it => !it.disabled && [it.ariaLabel, it.textContent, it.labels?.[0]?.textContent]
                .some(name => name?.trim() == {json.dumps(label)}))
            .slice(-1).map(it => {{ {action} }}).length"""
        self.wait_until(label, lambda: self.run(code))

    def click(self, label):
        self.use("button, [role=tab], [role=menuitem]", label, "it.click()")

    def type(self, label, text):
        self.use("input, textarea", label, "it.focus(); it.select()")
        self.call("Input.insertText", text=text)

    def choose_file(self, slot, path):
        field = self.call("Runtime.evaluate", expression=f"document.querySelector(`[aria-label='{slot}'] input`)")
        self.call("DOM.setFileInputFiles", objectId=field["result"]["objectId"], files=[str(path)])
        self.wait_for(f"[aria-label='{slot}'] :is(.chosen, [role=alert])")

    def load(self, name, flight, run):
        self.click("Load a maneuver")
        self.wait_for("dialog .slot")
        self.choose_file("Flight recording", flight)
        self.choose_file("Simulator run", run)
        self.type("Name", name)
        self.click("Compare them")
        self.wait_until(name, lambda: self.texts("h1") == [name])

    def download_report(self):
        for earlier in self.browser.folder.glob("*.html"):
            earlier.unlink()
        self.click("Report")
        self.click("Download as HTML")
        self.wait_until("the download", lambda: any(self.browser.folder.glob("*.html")))
        return next(self.browser.folder.glob("*.html"))
