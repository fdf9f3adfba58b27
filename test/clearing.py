#!/usr/bin/env python3
# Runs two copies of the built server on one database, and clears a long history while an upload
# arrives, and a host whose longest chain of alerts is set aside.
import sys
import time
from concurrent.futures import ThreadPoolExecutor
from datetime import datetime, timezone

sys.dont_write_bytecode = True
from load import PASSWORD, PORTS, add_host, ok, on, open_alerts, timed, tree, two_servers, wait_until
from repairs import LONGEST_CHAIN, break_chain, has_alerts


def clear(admin, host_id):
    """Clears the host up to now, and returns the two counts."""
    body = {"password": PASSWORD, "before": datetime.now(timezone.utc).isoformat()}
    began = time.monotonic()
    reply = timed("clearing", lambda: ok("POST", f"/hosts/{host_id}/clear", admin, body, PORTS[0]))
    assert time.monotonic() - began < 10, "clearing took too long"
    return reply["history"], reply["alerts"]


def history(admin, host_id):
    return ok("GET", f"/hosts/{host_id}/history", admin)["items"]


def add_long_history(admin):
    """The root and its 199 devices arrive, and a chain of 999 hubs comes or goes 200 times."""
    host_id, key = add_host(admin, "long")
    chain = [f"h{i}" for i in range(999)]
    ok("POST", "/uploads", key, {"hubs": [{"hub": hub, "ports": 255, "is_root": hub == "root"} for hub in ["root"] + chain]})
    ok("POST", "/uploads", key, {"notifications": [on("root", port, f"device{port}", port) for port in range(2, 201)]})
    ok("POST", "/uploads", key, {"notifications": [on(chain[i - 1], 1, chain[i], 1_000 + i) for i in range(1, 999)]})
    for i in range(200):
        ok("POST", "/uploads", key, {"notifications": [on("root", 1, None if i % 2 else chain[0], 2_000 + i)]})
    return host_id, key


def long_history(admin):
    host_id, key = timed("200,000 entries", lambda: add_long_history(admin))
    with ThreadPoolExecutor(1) as pool:
        clearing = pool.submit(clear, admin, host_id)
        time.sleep(0.1)
        receipt = ok("POST", "/uploads", key, {"notifications": [on("root", 255, "mouse", 3_000)]}, PORTS[1])
    assert clearing.result() == (200_000, 0), clearing.result()
    assert receipt["notifications"] == ["applied"] and tree(admin, host_id)[-1]["device"] == "mouse"
    assert [(each["kind"], each["device"]) for each in history(admin, host_id)] == [("attached", "mouse")]


def longest_repair(admin):
    names = LONGEST_CHAIN
    host_id, key = break_chain(admin, "set-aside", names, 0)
    wait_until(lambda: has_alerts(admin, host_id))
    [repair] = ok("GET", f"/repairs?host_id={host_id}", admin)["items"]
    ok("POST", f"/repairs/{repair['id']}/acknowledge", admin)
    assert clear(admin, host_id) == (2 * len(names), 0)

    ok("POST", "/uploads", key, {"notifications": [on(names[0], 1, "spare", len(names), 1)]})
    assert clear(admin, host_id) == (1, 0)
    assert [(each["id"], each["open"]) for each in ok("GET", f"/repairs?host_id={host_id}", admin)["items"]] == [(repair["id"], len(names) - 2)]
    assert len(open_alerts(admin, f"host_id={host_id}")) == len(names) - 2


def run_clearing(admin):
    long_history(admin)
    longest_repair(admin)


if __name__ == "__main__":
    with two_servers() as admin:
        run_clearing(admin)
