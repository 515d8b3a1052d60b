#!/usr/bin/env python3
"""Draws on the built page while it's too busy to hear the pointer.

The browser then merges the pointer's reports into one event, which a page test can't make it do.
"""
import contextlib, fcntl, functools, http.server, json, math, os, random, shutil, signal
import subprocess, sys, tempfile, threading, time

REPORT_MS = 8

is_busy, may_go_on = threading.Event(), threading.Event()


class Site(http.server.SimpleHTTPRequestHandler):
    def do_GET(self):
        if self.path != "/busy":
            return super().do_GET()
        is_busy.set()
        may_go_on.wait(60)
        self.send_response(204)
        self.end_headers()

    def log_message(self, *_):
        pass


class Tab:
    """A tab that's driven by Chromium's DevTools protocol."""

    def __init__(self, commands, replies, address):
        self.commands, self.replies, self.count, self.session = commands, replies, 0, {}
        target = self.call("Target.createTarget", url=address)["targetId"]
        attached = self.call("Target.attachToTarget", targetId=target, flatten=True)
        self.session = {"sessionId": attached["sessionId"]}
        self.wait_for("document.querySelector('.needle, .sign') != null")

    def send(self, method, **params):
        self.count += 1
        message = {"id": self.count, "method": method, "params": params, **self.session}
        self.commands.write(json.dumps(message).encode() + b"\0")
        self.commands.flush()

    def call(self, method, **params):
        self.send(method, **params)
        while True:
            reply = json.loads(b"".join(iter(self.read_byte, b"\0")))
            if reply.get("id") == self.count:
                return reply.get("result", {})

    def read_byte(self):
        return self.replies.read(1) or sys.exit("Chromium has gone")

    def wait_for(self, expression):
        while True:
            reply = self.call("Runtime.evaluate", expression=expression, returnByValue=True)
            if value := reply.get("result", {}).get("value"):
                return value
            time.sleep(0.05)

    @contextlib.contextmanager
    def kept_busy(self):
        is_busy.clear()
        may_go_on.clear()
        block = "{ let r = new XMLHttpRequest(); r.open('GET', '/busy', false); r.send() }"
        self.send("Runtime.evaluate", expression=block)
        is_busy.wait()
        yield
        time.sleep(0.3)
        may_go_on.set()

    def draw(self, hand_at, ms, busy_from, busy_until):
        """Draws one stroke, and gives the route that's kept."""
        # The reports are stamped ahead of the clock, so a slow machine can't make one seem late.
        start = time.time() + 600

        def report(kind, at_ms, deliver):
            x, y = hand_at(at_ms)
            stamp = start + at_ms / 1000
            deliver("Input.dispatchMouseEvent", type=kind, x=x, y=y, button="left", timestamp=stamp)

        def move(from_ms, until_ms, deliver):
            for at_ms in range(from_ms + REPORT_MS, until_ms + 1, REPORT_MS):
                if hand_at(at_ms) != hand_at(at_ms - REPORT_MS):
                    report("mouseMoved", at_ms, deliver)

        report("mousePressed", 0, self.call)
        move(0, busy_from, self.call)
        with self.kept_busy():
            move(busy_from, busy_until, self.send)
        move(busy_until, ms, self.call)
        report("mouseReleased", ms, self.call)
        return json.loads(self.wait_for("localStorage.getItem('field')"))["routes"][-1]["points"]


@contextlib.contextmanager
def open_page(chromium):
    handler = functools.partial(Site, directory=os.environ["SITE"])
    server = http.server.ThreadingHTTPServer(("127.0.0.1", 0), handler)
    threading.Thread(target=server.serve_forever, daemon=True).start()
    (hears, commands), (replies, says) = os.pipe(), os.pipe()

    # Chromium looks for its two pipes at 3 and 4.
    def connect():
        for place, pipe in enumerate([fcntl.fcntl(p, fcntl.F_DUPFD, 5) for p in (hears, says)], 3):
            os.dup2(pipe, place)

    with tempfile.TemporaryDirectory(ignore_cleanup_errors=True) as profile:
        flags = ["--headless", "--no-sandbox", "--remote-debugging-pipe", "--window-size=1280,900"]
        browser = subprocess.Popen(
            [chromium, *flags, f"--user-data-dir={profile}"],
            preexec_fn=connect,
            close_fds=False,
            stderr=subprocess.DEVNULL,
        )
        os.close(says)
        try:
            address = f"http://127.0.0.1:{server.server_port}/"
            yield Tab(open(commands, "wb"), open(replies, "rb"), address)
        finally:
            browser.terminate()
            browser.wait()


def a_steady_walk_has_no_pause_or_dash(tab):
    route = tab.draw(lambda ms: (200 + 0.15 * ms, 400), 1200, 400, 1000)
    moves = [after[0] - before[0] for before, after in zip(route[2:], route[3:-1])]
    assert all(2 <= move <= 4 for move in moves), f"a steady walk was kept as {moves}"


def any_hand(dice):
    """A hand that goes round a loop, changing its speed and sometimes stopping."""
    radius = dice.uniform(60, 200)
    speeds = [dice.choice([0, 0.1, 0.4, 1.0]) for _ in range(4)]

    def hand_at(ms):
        ground = sum(speed * min(max(ms - 240 * i, 0), 240) for i, speed in enumerate(speeds))
        return 640 + radius * math.cos(ground / radius), 380 + radius * math.sin(ground / radius)

    return hand_at


def being_busy_never_changes_the_route(tab, seed):
    dice = random.Random(seed)
    hand_at = any_hand(dice)
    busy_from, busy_until = sorted(dice.sample(range(0, 961, 80), 2))
    idle = tab.draw(hand_at, 960, 0, 0)
    busy = tab.draw(hand_at, 960, busy_from, busy_until)

    # The browser blurs a report's time by 0.1 ms, so a point may round the other way, and the last
    # tick may fall on either side of the lift.
    assert abs(len(idle) - len(busy)) <= 1, f"with seed {seed}, {len(idle)} points became {len(busy)}"
    for tick, (wanted, kept) in enumerate(zip(idle[:-1], busy[:-1])):
        assert math.dist(wanted, kept) < 1.5, f"with seed {seed}, {wanted} became {kept} at {tick}"


chromium = os.environ.get("CHROME_PATH") or shutil.which("chromium")
if not chromium:
    with open(os.environ["SKIP_FILE"], "w") as reason:
        reason.write("it needs Chromium")
    sys.exit()

signal.signal(signal.SIGALRM, lambda *_: sys.exit("it took over five minutes"))
signal.alarm(300)
with open_page(chromium) as tab:
    a_steady_walk_has_no_pause_or_dash(tab)
    for seed in range(6):
        being_busy_never_changes_the_route(tab, seed)
