#!/usr/bin/env python3
# Checks that no request holds a core for so long that its server says it's down, all through
# the scripts in test/ and on hosts of other shapes. It takes minutes. After `stet build`, run:
#
#     DATA=$(mktemp -d) PORT=8080 PROGRAM=tmp/main kit/bin/with-database slow/stalls.py
import contextlib
import os
import pathlib
import subprocess
import sys
import threading
import time
from concurrent.futures import ThreadPoolExecutor

TESTS = pathlib.Path(__file__).resolve().parent.parent / "test"

sys.dont_write_bytecode = True
sys.path.insert(0, str(TESTS))
from lab import LONGEST_CHAIN, PORTS, add_broken_chain, add_tree, call, chain, has_alerts, numbered, ok, on, open_alerts, send_all, send_in_parts, timed, tree, two_servers, wait_until


@contextlib.contextmanager
def staying_healthy():
    """A server says that it's down once a request has held one of its cores for a second."""
    is_done = threading.Event()

    def watch():
        while not is_done.wait(0.1):
            for port in PORTS:
                assert call("GET", "/healthz", port=port)[0] == 200, "a server said that it was down"

    with ThreadPoolExecutor(1) as pool:
        watching = pool.submit(watch)
        try:
            yield
        finally:
            is_done.set()
        watching.result()


def run_script(admin, name):
    """Runs one of the scripts in test/ against these servers."""
    subprocess.run([sys.executable, TESTS / name], env={**os.environ, "ADMIN_TOKEN": admin}, check=True)


def filled(hubs, port_count):
    """The links that put a device on each of these hubs' ports but the first."""
    return [(hub, port, f"{i}.{port}".zfill(128)) for i, hub in enumerate(hubs) for port in range(2, port_count + 1)]


def flickering_host(admin, hub_count, port_count, is_large):
    """Hubs in a chain, whose other ports are all in use, and a root that keeps resetting."""
    hubs = LONGEST_CHAIN[:hub_count]
    links = chain(hubs) + filled(hubs, port_count)
    host_id, key = add_tree(admin, f"flickering-{hub_count}-{port_count}", hubs, port_count, links)

    flickers = [on(hubs[0], 1, hubs[1], 0, generation) for generation in range(1, 1_001)]
    if is_large:
        send_in_parts(key, "notifications", flickers)
    else:
        ok("POST", "/uploads", key, {"notifications": flickers})
    assert len(tree(admin, host_id)) == 1 + len(links) - (port_count - 1)


def endless_storm(admin):
    """A power cut takes the widest host's devices and then their hubs, and another hub keeps resetting."""
    hubs = LONGEST_CHAIN[:39]
    links = chain(["root"] + hubs) + filled(hubs, 255)
    host_id, key = add_tree(admin, "endless", ["root"] + hubs, 255, links)
    send_all(key, numbered([(hub, port, None) for hub, port, _ in links[-1_999:] + links[:1]], 20_000))

    time.sleep(6)
    began = time.monotonic()
    ok("POST", "/uploads", key, {"notifications": [on("root", 1, hubs[0], 30_000, 1)]})
    generation = 0
    while not has_alerts(admin, host_id):
        assert time.monotonic() - began < 35, "the alerts are late"
        generation += 1
        ok("POST", "/uploads", key, {"resets": [{"hub": "faulty", "generation": generation}]})
        time.sleep(1)
    assert time.monotonic() - began >= 25, "the alerts are early"
    assert len(open_alerts(admin, f"host_id={host_id}")) == len(links) - 1


def crowd_of_technicians(admin):
    """They all list the repairs at once, and each path is on another full host."""
    with ThreadPoolExecutor(2) as pool:
        hosts = list(pool.map(lambda i: add_broken_chain(admin, f"full-{i}", LONGEST_CHAIN, len(LONGEST_CHAIN) - 2), range(30)))
    wait_until(lambda: all(has_alerts(admin, host_id) for host_id, _ in hosts))
    with ThreadPoolExecutor(12) as pool:
        pages = list(pool.map(lambda _: ok("GET", "/repairs?limit=30", admin, None, PORTS[0]), range(12)))
    assert all([len(repair["path"]) for repair in page["items"]] == [16] * 30 for page in pages)


with two_servers() as admin, staying_healthy():
    run_script(admin, "load.py")
    timed("the widest host", lambda: flickering_host(admin, 39, 255, is_large=True))
    timed("1,000 hubs of 9 ports", lambda: flickering_host(admin, 1_000, 9, is_large=True))
    timed("the largest host with no limit on resets", lambda: flickering_host(admin, 667, 1, is_large=False))
    timed("a storm that never settles", lambda: endless_storm(admin))
    run_script(admin, "repairs.py")
    run_script(admin, "clearing.py")
    timed("12 lists of repairs on 30 full hosts", lambda: crowd_of_technicians(admin))
