"""Opens the built page in Chromium, for the scripts beside this file."""
import contextlib, fcntl, functools, http.server, json, math, os, shutil, signal
import subprocess, sys, tempfile, threading, time

# `shown` waits for the frame after an action, and reads a pixel so that the painting is done too.
HELPERS = """
const frame = () => new Promise(done => requestAnimationFrame(() => setTimeout(done)))
const shown = async act => {
  const start = performance.now()
  act()
  await frame()
  await createImageBitmap(document.querySelector('#prints'), 0, 0, 1, 1)
  return performance.now() - start
}
const button = label => [...document.querySelectorAll('button')].find(it => it.innerText == label)
const press = label => shown(() => button(label).click())
const seek = part => shown(() => {
  const slider = document.querySelector('input[type=range]')
  slider.value = Math.round(slider.max * part)
  slider.dispatchEvent(new Event('input', { bubbles: true }))
})
const count = () => [...document.querySelectorAll('.meter small')]
  .reduce((sum, it) => sum + parseInt(it.innerText.replace(',', '')), 0)
const pixels = name => {
  const layer = document.getElementById(name)
  const pen = new OffscreenCanvas(layer.width, layer.height).getContext('2d')
  pen.fillStyle = 'white'
  pen.fillRect(0, 0, layer.width, layer.height)
  pen.drawImage(layer, 0, 0)
  return pen.getImageData(0, 0, layer.width, layer.height).data
}
"""


def stored_route(animal, seed, ticks, hand_at):
    """A route as the page stores it. `hand_at` gives the hand's place at a tick, in units of snow."""
    points = [[round(part) for part in hand_at(tick)] for tick in range(ticks)]
    return {"animal": animal, "seed": seed, "points": points}


# A device gives the DevTools command for its "press", its "move" or its "lift".
def mouse_button(button):
    def command(deed, x, y):
        kind = {"press": "mousePressed", "move": "mouseMoved", "lift": "mouseReleased"}[deed]
        return "Input.dispatchMouseEvent", {"type": kind, "x": x, "y": y, "button": button}

    return command


def finger(deed, x, y):
    kind = {"press": "touchStart", "move": "touchMove", "lift": "touchEnd"}[deed]
    points = [] if deed == "lift" else [{"x": x, "y": y}]
    return "Input.dispatchTouchEvent", {"type": kind, "touchPoints": points}


mouse = mouse_button("left")


def spread_over(seconds, count):
    return [seconds * report / count for report in range(1, count + 1)]


class Stroke:
    """A stroke that has been pressed. `hand_at` gives the window's pixel for any second since.

    In real time, a hand doesn't wait for the page to answer. Otherwise its reports are stamped ahead
    of the clock, so a slow machine can't make one seem late.
    """

    def __init__(self, tab, hand_at, device=mouse, in_real_time=False):
        self.tab, self.hand_at, self.device, self.in_real_time = tab, hand_at, device, in_real_time
        self.pressed = time.time() + (0 if in_real_time else 600)
        self.report("press", 0)

    def move(self, times, waits=True):
        for at in times:
            self.report("move", at, waits)

    def lift(self, at):
        self.report("lift", at)

    def report(self, deed, at, waits=True):
        if self.in_real_time:
            time.sleep(max(self.pressed + at - time.time(), 0))
        method, params = self.device(deed, *self.hand_at(at))
        deliver = self.tab.call if waits and not self.in_real_time else self.tab.send
        deliver(method, timestamp=self.pressed + at, **params)


class Site(http.server.SimpleHTTPRequestHandler):
    def log_message(self, *_):
        pass


class Tab:
    """A tab that's driven by Chromium's DevTools protocol."""

    helpers = HELPERS

    def __init__(self, commands, replies, address):
        self.commands, self.replies, self.count, self.session = commands, replies, 0, {}
        target = self.call("Target.createTarget", url=address)["targetId"]
        attached = self.call("Target.attachToTarget", targetId=target, flatten=True)
        self.session = {"sessionId": attached["sessionId"]}
        self.wait_for("document.querySelector('.needle, .sign') != null")

    def send(self, method, **params):
        self.count += 1
        message = {"id": self.count, "method": method, "params": params, **self.session}
        self.commands.write(json.dumps(message).encode() + b"\0")
        self.commands.flush()

    def call(self, method, **params):
        self.send(method, **params)
        while True:
            reply = json.loads(b"".join(iter(self.read_byte, b"\0")))
            if reply.get("id") == self.count:
                return reply.get("result", {})

    def read_byte(self):
        return self.replies.read(1) or sys.exit("Chromium has gone")

    def wait_for(self, expression):
        while True:
            reply = self.call("Runtime.evaluate", expression=expression, returnByValue=True)
            if value := reply.get("result", {}).get("value"):
                return value
            time.sleep(0.05)

    def run(self, expression):
        reply = self.call(
            "Runtime.evaluate",
            expression=f"(async () => {{ {self.helpers}; return {expression} }})()",
            awaitPromise=True,
            returnByValue=True,
            userGesture=True,
        )
        assert "exceptionDetails" not in reply, reply
        return reply["result"].get("value")

    def open_on(self, routes):
        """Opens the page on these routes, and gives how many milliseconds that took."""
        self.run(f"localStorage.setItem('field', {json.dumps(json.dumps({'routes': routes}))})")
        return self.reload()

    def reload(self):
        self.run("window.isOld = true")
        self.call("Page.reload")
        self.wait_for("!window.isOld && document.querySelector('#prints')?.width > 300")
        return self.run("(await shown(() => {}), performance.now())")

    def resize(self, width, height):
        window = {"width": width, "height": height, "deviceScaleFactor": 1, "mobile": False}
        self.call("Emulation.setDeviceMetricsOverride", **window)
        self.run("frame()")

    def lead(self, start, end, speed, halfway=lambda: None, device=mouse):
        """Draws a straight stroke between two of the snow's pixels, and waits for the animal."""
        box = self.run("document.querySelector('.stage').getBoundingClientRect().toJSON()")
        seconds = math.dist(start, end) / speed

        def hand_at(at):
            return [box[it] + a + (b - a) * at / seconds for it, a, b in zip("xy", start, end)]

        times = spread_over(seconds, math.ceil(seconds / 0.05))
        stroke = Stroke(self, hand_at, device)
        stroke.move(times[: len(times) // 2])
        halfway()
        stroke.move(times[len(times) // 2 :])
        stroke.lift(seconds)
        self.wait_for("document.querySelector('.needle') == null")

    def step(self, count):
        """Starts a replay, and steps this many footfalls into it."""
        self.run("(await press('Replay'), await seek(0))")
        for _ in range(count):
            self.run("press('Next')")


@contextlib.contextmanager
def open_page(kind_of_tab=Tab, site=Site, is_timed=False):
    """Opens the page for up to five minutes, or skips the script if there's no Chromium."""
    chromium = os.environ.get("CHROME_PATH") or shutil.which("chromium")
    if not chromium:
        with open(os.environ["SKIP_FILE"], "w") as reason:
            reason.write("it needs Chromium")
        sys.exit()

    # The scripts run side by side, so one that goes by the clock waits to have the machine to itself.
    fcntl.flock(os.open(__file__, os.O_RDONLY), fcntl.LOCK_EX if is_timed else fcntl.LOCK_SH)
    signal.signal(signal.SIGALRM, lambda *_: sys.exit("it took over five minutes"))
    signal.alarm(300)
    handler = functools.partial(site, directory=os.environ["SITE"])
    server = http.server.ThreadingHTTPServer(("127.0.0.1", 0), handler)
    threading.Thread(target=server.serve_forever, daemon=True).start()
    (hears, commands), (replies, says) = os.pipe(), os.pipe()

    # Chromium looks for its two pipes at 3 and 4.
    def connect():
        for place, pipe in enumerate([fcntl.fcntl(p, fcntl.F_DUPFD, 5) for p in (hears, says)], 3):
            os.dup2(pipe, place)

    with tempfile.TemporaryDirectory(ignore_cleanup_errors=True) as profile:
        flags = ["--headless", "--no-sandbox", "--remote-debugging-pipe", "--window-size=1280,900"]

        # Chromium would give up after a few resets of its graphics.
        flags.append("--disable-gpu-process-crash-limit")
        browser = subprocess.Popen(
            [chromium, *flags, f"--user-data-dir={profile}"],
            preexec_fn=connect,
            close_fds=False,
            stderr=subprocess.DEVNULL,
        )
        os.close(says)
        try:
            address = f"http://127.0.0.1:{server.server_port}/"
            yield kind_of_tab(open(commands, "wb"), open(replies, "rb"), address)
        finally:
            browser.terminate()
            browser.wait()
