#!/usr/bin/env python3
# Runs two copies of the built server on one database, through the longest repairs, and through
# acknowledgements that race with uploads.
import sys
import time
from concurrent.futures import ThreadPoolExecutor

sys.dont_write_bytecode = True
from load import PORTS, add_host, call, ok, on, open_alerts, timed, two_servers, wait_until

# A host has rows for no more hubs in a chain, and their names are the longest.
LONGEST_CHAIN = [f"{i:0128}" for i in range(6_667)]


def quickly(name, *arguments):
    began = time.monotonic()
    reply = timed(name, lambda: ok(*arguments))
    assert time.monotonic() - began < 5, f"{name} took too long"
    return reply


def has_alerts(admin, host_id):
    return bool(ok("GET", f"/alerts?host_id={host_id}&limit=1", admin)["items"])


def add_chain(admin, host_name, names):
    host_id, key = add_host(admin, host_name)
    for start in range(0, len(names), 500):
        part = range(start, min(start + 500, len(names)))
        hubs = [{"hub": names[i], "ports": 1, "is_root": i == 0} for i in part]
        news = [on(names[i - 1], 1, names[i], i) for i in part if i > 0]
        ok("POST", "/uploads", key, {"hubs": hubs, "notifications": news})
    return host_id, key


def break_chain(admin, host_name, names, last):
    """Adds a host with a chain of hubs, which loses all that are below names[last]."""
    host_id, key = add_chain(admin, host_name, names)
    ok("POST", "/uploads", key, {"resets": [{"hub": names[last], "generation": 1}]})
    return host_id, key


def mend_chain(admin, host_id, key, names, last):
    def only_repair(last):
        [repair] = quickly("repairs", "GET", f"/repairs?host_id={host_id}", admin)["items"]
        assert (repair["device"], repair["open"]) == (names[last + 1], len(names) - 1 - last), repair
        assert repair["path"] == [{"hub": hub, "port": 1} for hub in names[: last + 1][-16:]], repair
        return repair

    wait_until(lambda: has_alerts(admin, host_id))
    repair = only_repair(last)
    assert len(quickly("its alerts", "GET", f"/alerts?repair={repair['id']}", admin)["items"]) == 100
    closed = quickly("acknowledging", "POST", f"/repairs/{repair['id']}/acknowledge", admin)
    assert closed == {"acknowledged": repair["open"]} and not has_alerts(admin, host_id), closed

    resets = [{"hub": names[last + 1], "generation": 1}]
    news = [on(names[last], 1, names[last + 1], len(names), 1)]
    quickly("reopening", "POST", "/uploads", key, {"resets": resets, "notifications": news})
    only_repair(last + 1)


def replug_chain(admin):
    """A storm takes the longest chain. Its top hub is replugged with no reset, and is empty."""
    names = LONGEST_CHAIN
    host_id, key = add_chain(admin, "replugged", names)
    last_reset = {"hub": names[-1], "generation": 1}
    quickly("cutting", "POST", "/uploads", key, {"resets": [last_reset], "notifications": [on(names[0], 1, None, 10_000)]})
    wait_until(lambda: has_alerts(admin, host_id))
    quickly("replugging", "POST", "/uploads", key, {"notifications": [on(names[0], 1, names[1], 10_001)]})
    assert not has_alerts(admin, host_id)

    began = time.monotonic()
    quickly("emptying", "POST", "/uploads", key, {"notifications": [on(names[1], 1, None, 10_002)]})
    wait_until(lambda: has_alerts(admin, host_id))
    assert time.monotonic() - began < 10, "the alerts took over twice the settle time"
    [repair] = ok("GET", f"/repairs?host_id={host_id}", admin)["items"]
    assert (repair["device"], repair["open"]) == (names[2], len(names) - 2), repair


def break_bench(admin, name):
    host_id, key = add_host(admin, name)
    hubs = [{"hub": hub, "ports": 4, "is_root": hub == "root"} for hub in ["root", "a", "c"]]
    news = [on("root", 1, "a", 1), on("a", 1, "disk", 2), on("a", 2, "c", 3), on("c", 1, "probe", 4)]
    ok("POST", "/uploads", key, {"hubs": hubs, "notifications": news})
    ok("POST", "/uploads", key, {"resets": [{"hub": "root", "generation": 1}]})
    return host_id, key


def race(admin, host_id, key):
    """Two technicians acknowledge a hub's repair just as that hub returns."""
    wait_until(lambda: has_alerts(admin, host_id))
    [repair] = ok("GET", f"/repairs?host_id={host_id}", admin)["items"]
    with ThreadPoolExecutor(3) as pool:
        upload = pool.submit(ok, "POST", "/uploads", key, {"notifications": [on("root", 1, "a", 5, 1)]})
        time.sleep(host_id % 10 / 1_000)
        replies = list(pool.map(lambda port: call("POST", f"/repairs/{repair['id']}/acknowledge", admin, None, port), PORTS))
    upload.result()

    outcomes = sorted(reply["acknowledged"] if status == 200 else status for status, reply in replies)
    assert outcomes in ([0, 4], [4, 404], [404, 404]), replies
    assert [each["device"] for each in open_alerts(admin, f"host_id={host_id}")] == ["probe", "disk", "c"]


def run_repairs(admin):
    benches = [break_bench(admin, f"racing-{i}") for i in range(40)]
    with ThreadPoolExecutor(4) as pool:
        timed("40 races", lambda: list(pool.map(lambda bench: race(admin, *bench), benches)))

    chains = [(["root"] + [f"h{i}" for i in range(1, 5_001)], 2_000), (LONGEST_CHAIN, 0)]
    hosts = [break_chain(admin, f"chain-{i}", *chain) for i, chain in enumerate(chains)]
    for host, chain in zip(hosts, chains):
        mend_chain(admin, *host, *chain)
    replug_chain(admin)


if __name__ == "__main__":
    with two_servers() as admin:
        run_repairs(admin)
