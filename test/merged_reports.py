#!/usr/bin/env python3
"""Draws on the built page while it's too busy to hear the pointer.

The browser then merges the pointer's reports into one event, which a page test can't make it do.
"""
import contextlib, json, math, random, sys, threading, time

sys.dont_write_bytecode = True
from chromium import Site, Stroke, Tab, open_page

REPORT_MS = 8

is_busy, may_go_on = threading.Event(), threading.Event()


class BusySite(Site):
    def do_GET(self):
        if self.path != "/busy":
            return super().do_GET()
        is_busy.set()
        may_go_on.wait(60)
        self.send_response(204)
        self.end_headers()


class BusyTab(Tab):
    @contextlib.contextmanager
    def kept_busy(self):
        is_busy.clear()
        may_go_on.clear()
        block = "{ let r = new XMLHttpRequest(); r.open('GET', '/busy', false); r.send() }"
        self.send("Runtime.evaluate", expression=block)
        is_busy.wait()
        yield
        time.sleep(0.3)
        may_go_on.set()


def route_of(tab, hand_at, ms, busy_from, busy_until):
    """Draws one stroke, whose place is given for each millisecond, and gives the route that's kept."""

    def reports(from_ms, until_ms):
        times = range(from_ms + REPORT_MS, until_ms + 1, REPORT_MS)
        return [at / 1000 for at in times if hand_at(at) != hand_at(at - REPORT_MS)]

    stroke = Stroke(tab, lambda seconds: hand_at(round(seconds * 1000)))
    stroke.move(reports(0, busy_from))
    with tab.kept_busy():
        stroke.move(reports(busy_from, busy_until), waits=False)
    stroke.move(reports(busy_until, ms))
    stroke.lift(ms / 1000)
    return json.loads(tab.wait_for("localStorage.getItem('field')"))["routes"][-1]["points"]


def a_steady_walk_has_no_pause_or_dash(tab):
    route = route_of(tab, lambda ms: (200 + 0.15 * ms, 400), 1200, 400, 1000)
    moves = [after[0] - before[0] for before, after in zip(route[2:], route[3:-1])]
    assert all(2 <= move <= 4 for move in moves), f"a steady walk was kept as {moves}"


def any_hand(dice):
    """A hand that goes round a loop, changing its speed and sometimes stopping."""
    radius = dice.uniform(60, 200)
    speeds = [dice.choice([0, 0.1, 0.4, 1.0]) for _ in range(4)]

    def hand_at(ms):
        ground = sum(speed * min(max(ms - 240 * i, 0), 240) for i, speed in enumerate(speeds))
        return 640 + radius * math.cos(ground / radius), 380 + radius * math.sin(ground / radius)

    return hand_at


def being_busy_never_changes_the_route(tab, seed):
    dice = random.Random(seed)
    hand_at = any_hand(dice)
    busy_from, busy_until = sorted(dice.sample(range(0, 961, 80), 2))
    idle = route_of(tab, hand_at, 960, 0, 0)
    busy = route_of(tab, hand_at, 960, busy_from, busy_until)

    # The browser blurs a report's time by 0.1 ms, so a point may round the other way, and the last
    # tick may fall on either side of the lift.
    assert abs(len(idle) - len(busy)) <= 1, f"with seed {seed}, {len(idle)} points became {len(busy)}"
    for tick, (wanted, kept) in enumerate(zip(idle[:-1], busy[:-1])):
        assert math.dist(wanted, kept) < 1.5, f"with seed {seed}, {wanted} became {kept} at {tick}"


with open_page(BusyTab, BusySite) as tab:
    a_steady_walk_has_no_pause_or_dash(tab)
    for seed in range(6):
        being_busy_never_changes_the_route(tab, seed)
