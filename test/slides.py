#!/usr/bin/env python3
"""Runs slides.html against the built site, in Chromium.

A page test can't see a robot on its way between two squares, since each of its steps finishes every
CSS animation.
"""
import http.server
import os
import pathlib
import queue
import signal
import subprocess
import sys
import tempfile
import threading

from support.chromium import find_chromium

verdicts = queue.Queue()


class Handler(http.server.SimpleHTTPRequestHandler):
    def translate_path(self, path):
        if path == "/slides.html":
            return str(pathlib.Path(__file__).with_name("slides.html"))
        return os.environ["SITE"] + ("/index.html" if path == "/" else path)

    def do_POST(self):
        verdicts.put(self.rfile.read(int(self.headers["Content-Length"])).decode())
        self.send_response(204)
        self.end_headers()

    def log_message(self, *_):
        pass


server = http.server.ThreadingHTTPServer(("127.0.0.1", 0), Handler)
threading.Thread(target=server.serve_forever, daemon=True).start()
with tempfile.TemporaryDirectory(ignore_cleanup_errors=True) as profile:
    flags = ["--headless", f"--user-data-dir={profile}"]
    if os.geteuid() == 0:
        flags.append("--no-sandbox")  # Chromium won't start as root without this.

    address = f"http://127.0.0.1:{server.server_port}/slides.html"
    browser = subprocess.Popen(
        [find_chromium(), *flags, address], stderr=subprocess.DEVNULL, start_new_session=True
    )
    try:
        verdict = verdicts.get(timeout=180)
    finally:
        os.killpg(browser.pid, signal.SIGKILL)
        browser.wait()

print(verdict)
sys.exit(verdict != "passed")
