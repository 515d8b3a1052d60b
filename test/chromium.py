"""Opens the built page in Chromium, for the scripts beside this file."""
import contextlib, fcntl, functools, http.server, json, os, shutil, signal
import subprocess, sys, tempfile, threading, time


class Site(http.server.SimpleHTTPRequestHandler):
    def log_message(self, *_):
        pass


class Tab:
    """A tab that's driven by Chromium's DevTools protocol."""

    def __init__(self, commands, replies, address):
        self.commands, self.replies, self.count, self.session = commands, replies, 0, {}
        target = self.call("Target.createTarget", url=address)["targetId"]
        attached = self.call("Target.attachToTarget", targetId=target, flatten=True)
        self.session = {"sessionId": attached["sessionId"]}
        self.wait_for("document.querySelector('.needle, .sign') != null")

    def send(self, method, **params):
        self.count += 1
        message = {"id": self.count, "method": method, "params": params, **self.session}
        self.commands.write(json.dumps(message).encode() + b"\0")
        self.commands.flush()

    def call(self, method, **params):
        self.send(method, **params)
        while True:
            reply = json.loads(b"".join(iter(self.read_byte, b"\0")))
            if reply.get("id") == self.count:
                return reply.get("result", {})

    def read_byte(self):
        return self.replies.read(1) or sys.exit("Chromium has gone")

    def wait_for(self, expression):
        while True:
            reply = self.call("Runtime.evaluate", expression=expression, returnByValue=True)
            if value := reply.get("result", {}).get("value"):
                return value
            time.sleep(0.05)


@contextlib.contextmanager
def open_page(kind_of_tab=Tab, site=Site):
    """Opens the page for up to five minutes, or skips the script if there's no Chromium."""
    chromium = os.environ.get("CHROME_PATH") or shutil.which("chromium")
    if not chromium:
        with open(os.environ["SKIP_FILE"], "w") as reason:
            reason.write("it needs Chromium")
        sys.exit()

    signal.signal(signal.SIGALRM, lambda *_: sys.exit("it took over five minutes"))
    signal.alarm(300)
    handler = functools.partial(site, directory=os.environ["SITE"])
    server = http.server.ThreadingHTTPServer(("127.0.0.1", 0), handler)
    threading.Thread(target=server.serve_forever, daemon=True).start()
    (hears, commands), (replies, says) = os.pipe(), os.pipe()

    # Chromium looks for its two pipes at 3 and 4.
    def connect():
        for place, pipe in enumerate([fcntl.fcntl(p, fcntl.F_DUPFD, 5) for p in (hears, says)], 3):
            os.dup2(pipe, place)

    with tempfile.TemporaryDirectory(ignore_cleanup_errors=True) as profile:
        flags = ["--headless", "--no-sandbox", "--remote-debugging-pipe", "--window-size=1280,900"]
        browser = subprocess.Popen(
            [chromium, *flags, f"--user-data-dir={profile}"],
            preexec_fn=connect,
            close_fds=False,
            stderr=subprocess.DEVNULL,
        )
        os.close(says)
        try:
            address = f"http://127.0.0.1:{server.server_port}/"
            yield kind_of_tab(open(commands, "wb"), open(replies, "rb"), address)
        finally:
            browser.terminate()
            browser.wait()
