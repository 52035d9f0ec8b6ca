"""Drives Chromium through the DevTools pipe, for what a page test can't do."""
import fcntl, functools, http.server, itertools, json, os, shutil, signal, subprocess, sys
import tempfile, threading, time

CHROMIUM = os.environ.get("CHROME_PATH") or shutil.which("chromium")
PLATES = "document.querySelector('#plates-figure dd')?.textContent"


class Handler(http.server.SimpleHTTPRequestHandler):
    def log_message(self, *_):
        pass


def serve_site(handler_class=Handler):
    """Returns the built site's address, or skips the script if there's no browser to open it."""
    if not CHROMIUM:
        with open(os.environ["SKIP_FILE"], "w") as reason:
            reason.write("There's no Chromium.")
        sys.exit(0)

    handler = functools.partial(handler_class, directory=os.environ["SITE"])
    server = http.server.ThreadingHTTPServer(("127.0.0.1", 0), handler)
    threading.Thread(target=server.serve_forever, daemon=True).start()
    return f"http://127.0.0.1:{server.server_port}/"


def new_profile():
    return tempfile.TemporaryDirectory(ignore_cleanup_errors=True)


class Browser:
    """It's killed, with no warning, at the end of its `with`."""

    def __init__(self, profile):
        (their_input, self.output), (self.input, their_output) = os.pipe(), os.pipe()
        # Chromium wants the pipe as descriptors 3 and 4, so its ends first go clear of those.
        ends = [fcntl.fcntl(end, fcntl.F_DUPFD, 10) for end in (their_input, their_output)]
        flags = ["--headless", "--disable-background-networking", "--remote-debugging-pipe"]
        if os.geteuid() == 0:
            flags.append("--no-sandbox")  # It won't start as root otherwise.
        self.process = subprocess.Popen(
            [CHROMIUM, *flags, f"--user-data-dir={profile}"],
            preexec_fn=lambda: (os.dup2(ends[0], 3), os.dup2(ends[1], 4)),
            close_fds=False, start_new_session=True, stderr=subprocess.DEVNULL,
        )
        for end in (their_input, their_output, *ends):
            os.close(end)
        self.unread, self.ids, self.replies = b"", itertools.count(1), {}

    def __enter__(self):
        return self

    def __exit__(self, *_):
        os.killpg(self.process.pid, signal.SIGKILL)
        self.process.wait()

    def send(self, method, params, session={}):
        request = {"id": next(self.ids), "method": method, "params": params, **session}
        os.write(self.output, json.dumps(request).encode() + b"\0")
        return request["id"]

    def reply_to(self, request_id):
        while request_id not in self.replies:
            while b"\0" not in self.unread:
                self.unread += os.read(self.input, 65536) or sys.exit("Chromium has gone")
            message, self.unread = self.unread.split(b"\0", 1)
            if "id" in (reply := json.loads(message)):
                self.replies[reply["id"]] = reply.get("result", {})
        return self.replies.pop(request_id)


class Tab:
    def __init__(self, browser, url):
        self.browser, self.session = browser, {}
        target = self.call("Target.createTarget", url=url)
        self.session = self.call("Target.attachToTarget", flatten=True, **target)

    def call(self, method, **params):
        return self.browser.reply_to(self.browser.send(method, params, self.session))

    def run(self, code):
        return self.call("Runtime.evaluate", expression=code).get("result", {}).get("value")

    def start(self, code):
        """Doesn't wait for the code to end."""
        self.browser.send("Runtime.evaluate", {"expression": code}, self.session)

    def expect(self, code, expected):
        deadline = time.monotonic() + 20
        while (found := self.run(code)) != expected:
            if time.monotonic() > deadline:
                sys.exit(f"{code} is {found}, and should be {expected}.")
            time.sleep(0.05)
