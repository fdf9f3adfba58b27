#!/usr/bin/env python3
# Runs two copies of the built server on one database, and clears a long history while an upload
# arrives, and a host whose longest chain of alerts is set aside.
import sys
import time
from concurrent.futures import ThreadPoolExecutor
from datetime import datetime, timezone

sys.dont_write_bytecode = True
from lab import LONGEST_CHAIN, PASSWORD, PORTS, add_broken_chain, add_tree, chain, has_alerts, ok, on, open_alerts, timed, tree, two_servers, wait_until


def clear(admin, host_id):
    """Clears the host up to now, and returns the two counts."""
    body = {"password": PASSWORD, "before": datetime.now(timezone.utc).isoformat()}
    reply = timed("clearing", lambda: ok("POST", f"/hosts/{host_id}/clear", admin, body, PORTS[0]), limit=10)
    return reply["history"], reply["alerts"]


def history(admin, host_id):
    return ok("GET", f"/hosts/{host_id}/history", admin)["items"]


def add_long_history(admin):
    """The root and its 199 devices arrive, and a chain of 999 hubs comes or goes 200 times."""
    hubs = [f"h{i}" for i in range(999)]
    links = [("root", port, f"device{port}") for port in range(2, 201)] + chain(hubs)
    host_id, key = add_tree(admin, "long", ["root"] + hubs, 255, links)
    for i in range(200):
        ok("POST", "/uploads", key, {"notifications": [on("root", 1, None if i % 2 else hubs[0], 2_000 + i)]})
    return host_id, key


def long_history(admin):
    host_id, key = timed("200,000 entries", lambda: add_long_history(admin))
    with ThreadPoolExecutor(1) as pool:
        clearing = pool.submit(clear, admin, host_id)
        time.sleep(0.1)
        receipt = ok("POST", "/uploads", key, {"notifications": [on("root", 255, "mouse", 3_000)]}, PORTS[1])
    assert clearing.result() == (200_000, 0), clearing.result()
    assert receipt["notifications"] == ["applied"] and tree(admin, host_id)[-1]["device"] == "mouse"
    assert [(each["kind"], each["device"]) for each in history(admin, host_id)] == [("attached", "mouse")]


def longest_repair(admin):
    names = LONGEST_CHAIN
    host_id, key = add_broken_chain(admin, "set-aside", names, 0)
    wait_until(lambda: has_alerts(admin, host_id))
    [repair] = ok("GET", f"/repairs?host_id={host_id}", admin)["items"]
    ok("POST", f"/repairs/{repair['id']}/acknowledge", admin)
    assert clear(admin, host_id) == (2 * len(names), 0)

    ok("POST", "/uploads", key, {"notifications": [on(names[0], 1, "spare", len(names), 1)]})
    assert clear(admin, host_id) == (1, 0)
    assert [(each["id"], each["open"]) for each in ok("GET", f"/repairs?host_id={host_id}", admin)["items"]] == [(repair["id"], len(names) - 2)]
    assert len(open_alerts(admin, f"host_id={host_id}")) == len(names) - 2


with two_servers() as admin:
    long_history(admin)
    longest_repair(admin)
