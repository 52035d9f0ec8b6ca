#!/usr/bin/env python3
"""Kills Chromium soon after a change to the plan, and checks that the change is there afterward.

A page test can't kill its browser, so this drives one through the DevTools pipe.
"""
import fcntl, functools, http.server, json, os, shutil, signal, subprocess, sys, tempfile
import threading, time

CHROMIUM = os.environ.get("CHROME_PATH") or shutil.which("chromium")
PLATES = "document.querySelector('#plates-figure dd')?.textContent"
APPLY = "document.querySelector('[aria-label=\"Apply suggestion 1\"]').click()"


class Browser:
    def __init__(self, profile, url):
        (their_input, self.output), (self.input, their_output) = os.pipe(), os.pipe()
        # Chromium wants the pipe as descriptors 3 and 4, so its ends first go clear of those.
        ends = [fcntl.fcntl(end, fcntl.F_DUPFD, 10) for end in (their_input, their_output)]
        flags = ["--headless", "--disable-background-networking", "--remote-debugging-pipe"]
        if os.geteuid() == 0:
            flags.append("--no-sandbox")  # It won't start as root otherwise.
        self.process = subprocess.Popen(
            [CHROMIUM, *flags, f"--user-data-dir={profile}"],
            preexec_fn=lambda: (os.dup2(ends[0], 3), os.dup2(ends[1], 4)),
            close_fds=False, start_new_session=True, stderr=subprocess.DEVNULL,
        )
        for end in (their_input, their_output, *ends):
            os.close(end)
        self.url, self.unread, self.session = url, b"", {}

    def __enter__(self):
        tab = self.call("Target.createTarget", url=self.url)["result"]
        self.session = self.call("Target.attachToTarget", flatten=True, **tab)["result"]
        return self

    def __exit__(self, *_):
        os.killpg(self.process.pid, signal.SIGKILL)
        self.process.wait()

    def call(self, method, **params):
        request = {"id": 1, "method": method, "params": params, **self.session}
        os.write(self.output, json.dumps(request).encode() + b"\0")
        while True:
            while b"\0" not in self.unread:
                self.unread += os.read(self.input, 65536) or sys.exit("Chromium has gone")
            message, self.unread = self.unread.split(b"\0", 1)
            if "id" in (reply := json.loads(message)):
                return reply

    def run(self, code):
        reply = self.call("Runtime.evaluate", expression=code)
        return reply.get("result", {}).get("result", {}).get("value")

    def expect_plates(self, plates):
        deadline = time.monotonic() + 20
        while (shown := self.run(PLATES)) != plates:
            if time.monotonic() > deadline:
                sys.exit(f"The page shows {shown} plates, and should show {plates}.")
            time.sleep(0.1)


if not CHROMIUM:
    with open(os.environ["SKIP_FILE"], "w") as reason:
        reason.write("There's no Chromium.")
    sys.exit(0)

handler = functools.partial(http.server.SimpleHTTPRequestHandler, directory=os.environ["SITE"])
server = http.server.ThreadingHTTPServer(("127.0.0.1", 0), handler)
threading.Thread(target=server.serve_forever, daemon=True).start()
url = f"http://127.0.0.1:{server.server_port}/"

with tempfile.TemporaryDirectory(ignore_cleanup_errors=True) as profile:
    with Browser(profile, url) as browser:
        browser.expect_plates("46")
        # Chromium puts its first local write on disk within seconds, and the next a minute later.
        for plates in ("38", "34"):
            browser.run(APPLY)
            browser.expect_plates(plates)
            time.sleep(8)

    with Browser(profile, url) as browser:
        browser.expect_plates("34")
