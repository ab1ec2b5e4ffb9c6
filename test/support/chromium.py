"""Serves the built site, and works Chromium through its debugging pipe."""
import functools
import http.server
import json
import os
import shutil
import signal
import subprocess
import sys
import tempfile
import threading
import time


def find_chromium():
    names = [os.environ.get("CHROME"), os.environ.get("CHROME_PATH"), "chromium", "google-chrome"]
    found = [name for name in names if name and shutil.which(name)]
    return found[0] if found else sys.exit("Chromium wasn't found.")


def wait_until(condition, lasting=0, timeout=30):
    """Waits for it to stay true for that many seconds. An AssertionError counts as false until the end."""
    deadline = time.monotonic() + timeout
    true_since = None
    while True:
        try:
            assert condition()
            true_since = true_since or time.monotonic()
            if time.monotonic() - true_since >= lasting:
                return
        except AssertionError:
            true_since = None
            if time.monotonic() > deadline:
                raise
        time.sleep(0.05)


class Handler(http.server.SimpleHTTPRequestHandler):
    def translate_path(self, path):
        return self.server.extra_pages.get(path) or super().translate_path(path)

    def log_message(self, *_):
        pass


class Chromium:
    def __init__(self, extra_pages=()):
        """Each extra page is a file that's served by its name, as if it were part of the site."""
        self.extra_pages = {f"/{page.name}": str(page) for page in extra_pages}

    def __enter__(self):
        handler = functools.partial(Handler, directory=os.environ["SITE"])
        server = http.server.ThreadingHTTPServer(("127.0.0.1", 0), handler)
        server.extra_pages = self.extra_pages
        threading.Thread(target=server.serve_forever, daemon=True).start()
        self.origin = f"http://127.0.0.1:{server.server_port}"

        self.profile = tempfile.TemporaryDirectory(ignore_cleanup_errors=True)
        flags = ["--headless", "--remote-debugging-pipe", f"--user-data-dir={self.profile.name}"]
        if os.geteuid() == 0:
            flags.append("--no-sandbox")  # Chromium won't start as root without this.

        # It reads commands from descriptor 3, and answers on 4.
        self.process = subprocess.Popen(
            ["sh", "-c", 'exec "$@" 3<&0 4>&1 >/dev/null 2>&1', "sh", find_chromium(), *flags],
            stdin=subprocess.PIPE,
            stdout=subprocess.PIPE,
            start_new_session=True,
        )
        self.sent = 0
        return self

    def __exit__(self, *_):
        os.killpg(self.process.pid, signal.SIGKILL)
        self.process.wait()
        self.profile.cleanup()

    def send(self, method, session=None, **params):
        self.sent += 1
        message = {"id": self.sent, "method": method, "params": params}
        if session:
            message["sessionId"] = session
        self.process.stdin.write(json.dumps(message).encode() + b"\0")
        self.process.stdin.flush()

    def call(self, method, session=None, **params):
        self.send(method, session, **params)
        while True:
            read_byte = lambda: self.process.stdout.read(1) or sys.exit("Chromium has gone.")
            answer = json.loads(b"".join(iter(read_byte, b"\0")))
            if answer.get("id") == self.sent:
                assert "error" not in answer, answer
                return answer["result"]

    def new_context(self):
        return self.call("Target.createBrowserContext")["browserContextId"]

    def open_tab(self, context, path):
        url = self.origin + path
        target = self.call("Target.createTarget", url=url, browserContextId=context)["targetId"]
        tab = Tab(self, self.call("Target.attachToTarget", targetId=target, flatten=True)["sessionId"])
        wait_until(lambda: tab.run("location.origin") == self.origin)
        return tab


class Tab:
    def __init__(self, browser, session):
        self.browser, self.session = browser, session

    def start_visit(self, path):
        self.browser.send("Page.navigate", self.session, url=self.browser.origin + path)

    def run(self, script):
        answer = self.browser.call("Runtime.evaluate", self.session, expression=script, returnByValue=True)
        assert "exceptionDetails" not in answer, answer
        return answer["result"].get("value")
