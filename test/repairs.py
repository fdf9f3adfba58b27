#!/usr/bin/env python3
# Runs two copies of the built server on one database, through the longest repairs, and through
# acknowledgements that race with uploads.
import sys
import time
from concurrent.futures import ThreadPoolExecutor

sys.dont_write_bytecode = True
from lab import LONGEST_CHAIN, PORTS, add_broken_chain, add_tree, call, chain, has_alerts, ok, on, open_alerts, timed, two_servers, wait_until

# No call on the longest chain may take this many seconds.
LIMIT = 5


def mend_chain(admin, host_id, key, names, last):
    def only_repair(last):
        [repair] = timed("repairs", lambda: ok("GET", f"/repairs?host_id={host_id}", admin), LIMIT)["items"]
        assert (repair["device"], repair["open"]) == (names[last + 1], len(names) - 1 - last), repair
        assert repair["path"] == [{"hub": hub, "port": 1} for hub in names[: last + 1][-16:]], repair
        return repair

    wait_until(lambda: has_alerts(admin, host_id))
    repair = only_repair(last)
    assert len(timed("its alerts", lambda: ok("GET", f"/alerts?repair={repair['id']}", admin), LIMIT)["items"]) == 100
    closed = timed("acknowledging", lambda: ok("POST", f"/repairs/{repair['id']}/acknowledge", admin), LIMIT)
    assert closed == {"acknowledged": repair["open"]} and not has_alerts(admin, host_id), closed

    resets = [{"hub": names[last + 1], "generation": 1}]
    news = [on(names[last], 1, names[last + 1], len(names), 1)]
    timed("reopening", lambda: ok("POST", "/uploads", key, {"resets": resets, "notifications": news}), LIMIT)
    only_repair(last + 1)


def replug_chain(admin):
    """A storm takes the longest chain. Its top hub is replugged with no reset, and is empty."""
    names = LONGEST_CHAIN
    host_id, key = add_tree(admin, "replugged", names, 1, chain(names))
    last_reset = {"hub": names[-1], "generation": 1}
    timed("cutting", lambda: ok("POST", "/uploads", key, {"resets": [last_reset], "notifications": [on(names[0], 1, None, 10_000)]}), LIMIT)
    wait_until(lambda: has_alerts(admin, host_id))
    timed("replugging", lambda: ok("POST", "/uploads", key, {"notifications": [on(names[0], 1, names[1], 10_001)]}), LIMIT)
    assert not has_alerts(admin, host_id)

    began = time.monotonic()
    timed("emptying", lambda: ok("POST", "/uploads", key, {"notifications": [on(names[1], 1, None, 10_002)]}), LIMIT)
    wait_until(lambda: has_alerts(admin, host_id))
    assert time.monotonic() - began < 10, "the alerts took over twice the settle time"
    [repair] = ok("GET", f"/repairs?host_id={host_id}", admin)["items"]
    assert (repair["device"], repair["open"]) == (names[2], len(names) - 2), repair


def add_with_one_repair(admin, name):
    links = [("root", 1, "a"), ("a", 1, "disk"), ("a", 2, "c"), ("c", 1, "probe")]
    host_id, key = add_tree(admin, name, ["root", "a", "c"], 4, links)
    ok("POST", "/uploads", key, {"resets": [{"hub": "root", "generation": 1}]})
    return host_id, key


def race(admin, host_id, key):
    """Two technicians acknowledge a hub's repair just as that hub returns."""
    wait_until(lambda: has_alerts(admin, host_id))
    [repair] = ok("GET", f"/repairs?host_id={host_id}", admin)["items"]
    with ThreadPoolExecutor(3) as pool:
        upload = pool.submit(ok, "POST", "/uploads", key, {"notifications": [on("root", 1, "a", 5, 1)]})
        time.sleep(host_id % 10 / 1_000)
        replies = list(pool.map(lambda port: call("POST", f"/repairs/{repair['id']}/acknowledge", admin, None, port), PORTS))
    upload.result()

    outcomes = sorted(reply["acknowledged"] if status == 200 else status for status, reply in replies)
    assert outcomes in ([0, 4], [4, 404], [404, 404]), replies
    assert [each["device"] for each in open_alerts(admin, f"host_id={host_id}")] == ["probe", "disk", "c"]


def races(admin):
    hosts = [add_with_one_repair(admin, f"racing-{i}") for i in range(40)]
    with ThreadPoolExecutor(4) as pool:
        timed("40 races", lambda: list(pool.map(lambda host: race(admin, *host), hosts)))


def long_repairs(admin):
    breaks = [(["root"] + [f"h{i}" for i in range(1, 5_001)], 2_000), (LONGEST_CHAIN, 0)]
    hosts = [add_broken_chain(admin, f"chain-{i}", names, last) for i, (names, last) in enumerate(breaks)]
    for host, (names, last) in zip(hosts, breaks):
        mend_chain(admin, *host, names, last)


with two_servers() as admin:
    races(admin)
    long_repairs(admin)
    replug_chain(admin)
