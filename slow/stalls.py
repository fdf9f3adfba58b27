#!/usr/bin/env python3
# Checks that no request holds a core for so long that its server says it's down, all through
# the scripts in test/ and on hosts of other shapes. It takes minutes. After `stet build`, run:
#
#     DATA=$(mktemp -d) PORT=8080 PROGRAM=tmp/main kit/bin/with-database slow/stalls.py
import contextlib
import pathlib
import sys
import threading
import time
from concurrent.futures import ThreadPoolExecutor

sys.dont_write_bytecode = True
sys.path.insert(0, str(pathlib.Path(__file__).resolve().parent.parent / "test"))
from clearing import run_clearing
from load import PORTS, add_host, call, ok, on, open_alerts, run_all, send_in_parts, timed, tree, two_servers, wait_until
from repairs import LONGEST_CHAIN, break_chain, has_alerts, run_repairs


@contextlib.contextmanager
def staying_healthy():
    """A server says that it's down once a request has held one of its cores for a second."""
    is_done = threading.Event()

    def watch():
        while not is_done.wait(0.1):
            for port in PORTS:
                assert call("GET", "/healthz", port=port)[0] == 200, "a server said that it was down"

    with ThreadPoolExecutor(1) as pool:
        watching = pool.submit(watch)
        try:
            yield
        finally:
            is_done.set()
        watching.result()


def flickering_host(admin, hub_count, port_count, is_large):
    """Hubs in a chain, whose other ports are all in use, and a root that keeps resetting."""
    host_id, key = add_host(admin, f"flickering-{hub_count}-{port_count}")
    hubs = [f"{i:0128}" for i in range(hub_count)]
    links = [(hub, 1, below) for hub, below in zip(hubs, hubs[1:])]
    links += [(hub, port, f"{i}.{port}".zfill(128)) for i, hub in enumerate(hubs) for port in range(2, port_count + 1)]
    ok("POST", "/uploads", key, {"hubs": [{"hub": hub, "ports": port_count, "is_root": hub == hubs[0]} for hub in hubs]})
    news = [on(*link, 1 + i) for i, link in enumerate(links)]
    for start in range(0, len(news), 1_000):
        ok("POST", "/uploads", key, {"notifications": news[start : start + 1_000]})

    flickers = [on(hubs[0], 1, hubs[1], 0, generation) for generation in range(1, 1_001)]
    if is_large:
        send_in_parts(key, "notifications", flickers)
    else:
        ok("POST", "/uploads", key, {"notifications": flickers})
    assert len(tree(admin, host_id)) == 1 + len(links) - (port_count - 1)


def endless_storm(admin):
    """A power cut takes the widest host's devices and then their hubs, and another hub keeps resetting."""
    host_id, key = add_host(admin, "endless")
    hubs = [f"{i:0128}" for i in range(39)]
    links = [(hub, 1, below) for hub, below in zip(["root"] + hubs, hubs)]
    links += [(hub, port, f"{i}.{port}".zfill(128)) for i, hub in enumerate(hubs) for port in range(2, 256)]
    ok("POST", "/uploads", key, {"hubs": [{"hub": hub, "ports": 255, "is_root": hub == "root"} for hub in ["root"] + hubs]})
    news = [on(*link, i) for i, link in enumerate(links)]
    news += [on(hub, port, None, 20_000 + i) for i, (hub, port, _) in enumerate(links[-1_999:] + links[:1])]
    for start in range(0, len(news), 1_000):
        ok("POST", "/uploads", key, {"notifications": news[start : start + 1_000]})

    time.sleep(6)
    began = time.monotonic()
    ok("POST", "/uploads", key, {"notifications": [on("root", 1, hubs[0], 30_000, 1)]})
    generation = 0
    while not ok("GET", f"/alerts?host_id={host_id}&limit=1", admin)["items"]:
        assert time.monotonic() - began < 35, "the alerts are late"
        generation += 1
        ok("POST", "/uploads", key, {"resets": [{"hub": "faulty", "generation": generation}]})
        time.sleep(1)
    assert time.monotonic() - began >= 25, "the alerts are early"
    assert len(open_alerts(admin, f"host_id={host_id}")) == len(links) - 1


def crowd_of_technicians(admin):
    """They all list the repairs at once, and each path is on another full host."""
    with ThreadPoolExecutor(2) as pool:
        hosts = list(pool.map(lambda i: break_chain(admin, f"full-{i}", LONGEST_CHAIN, len(LONGEST_CHAIN) - 2), range(30)))
    wait_until(lambda: all(has_alerts(admin, host_id) for host_id, _ in hosts))
    with ThreadPoolExecutor(12) as pool:
        pages = list(pool.map(lambda _: ok("GET", "/repairs?limit=30", admin, None, PORTS[0]), range(12)))
    assert all([len(repair["path"]) for repair in page["items"]] == [16] * 30 for page in pages)


with two_servers() as admin, staying_healthy():
    run_all(admin)
    timed("the widest host", lambda: flickering_host(admin, 39, 255, is_large=True))
    timed("1,000 hubs of 9 ports", lambda: flickering_host(admin, 1_000, 9, is_large=True))
    timed("the largest host with no limit on resets", lambda: flickering_host(admin, 667, 1, is_large=False))
    timed("a storm that never settles", lambda: endless_storm(admin))
    run_repairs(admin)
    run_clearing(admin)
    timed("12 lists of repairs on 30 full hosts", lambda: crowd_of_technicians(admin))
