#!/usr/bin/env python3
# Runs two copies of the built server on one database, through a storm on every host at once, and
# then through the largest uploads and the fullest host that the limits allow.
import random
import sys
import time
from concurrent.futures import ThreadPoolExecutor

sys.dont_write_bytecode = True
from lab import LONGEST_CHAIN, add_tree, call, chain, numbered, ok, on, open_alerts, send_in_parts, timed, tree, two_servers, wait_until


def storm_everywhere(admin):
    """Each host has a chain of five hubs, with six devices on each."""
    hubs = [f"hub{level}" for level in range(5)]
    links = [(hub, port, f"device{level}.{port}") for level, hub in enumerate(hubs) for port in range(1, 7)]
    links = sorted(links + chain(hubs, 7))  # They're numbered from the top down.
    hosts = [add_tree(admin, f"bench-{i}", hubs, 7, links) for i in range(30)]

    news = [each for each in numbered(links, 100, 1) + numbered(links, 200, 2) if each["device"] != "device4.1"]
    uploads = [(key, {"notifications": [each]}) for _, key in hosts for each in news]
    random.Random(1).shuffle(uploads)
    with ThreadPoolExecutor(32) as pool:
        send = lambda upload: ok("POST", "/uploads", *upload)
        timed(f"{len(uploads)} uploads", lambda: list(pool.map(send, uploads)))

    expected = {(each["hub"], each["port"], each["device"]) for each in news}
    for host_id, _ in hosts:
        assert {(each["hub"], each["port"], each["device"]) for each in tree(admin, host_id)[1:]} == expected

    lost = [(host_id, "device4.1") for host_id, _ in hosts]
    wait_until(lambda: sorted((each["host_id"], each["device"]) for each in open_alerts(admin)) == lost)


def crowd_on_one_host(admin):
    host_id, key = add_tree(admin, "crowded", ["root"], 10, [])
    news = [on("root", 1 + i % 10, f"device{i}", i, i // 100) for i in range(500)]
    with ThreadPoolExecutor(32) as pool:
        send = lambda each: ok("POST", "/uploads", key, {"notifications": [each]})
        timed("500 uploads to one host", lambda: list(pool.map(send, news)))
    assert [each["device"] for each in tree(admin, host_id)[1:]] == [each["device"] for each in news[-10:]]


def fullest_host(admin):
    names = LONGEST_CHAIN
    host_id, key = timed("the longest chain", lambda: add_tree(admin, "fullest", names, 255, chain(names, 255)))
    assert [each["device"] for each in timed("tree", lambda: tree(admin, host_id))] == names

    status, reply = call("POST", "/uploads", key, {"notifications": [on(names[0], 1, "one too many", 7_000)]})
    assert (status, reply["code"]) == (409, "host_full"), reply

    flickers = [on(names[0], 255, names[1], 0, generation) for generation in range(1, 102)]
    timed("101 flickers", lambda: send_in_parts(key, "notifications", flickers))

    resets = [{"hub": name, "generation": 1} for name in names[-1_000:][::-1]]
    timed("1,000 resets", lambda: send_in_parts(key, "resets", resets))
    resets = [{"hub": name, "generation": 102} for name in names[:1_000]]
    timed("1,000 resets from the top", lambda: send_in_parts(key, "resets", resets))
    assert len(tree(admin, host_id)) == 1
    wait_until(lambda: len(open_alerts(admin, f"host_id={host_id}")) == len(names) - 1)


def passing_devices(admin, has_resets):
    """More devices pass through one port than a host has rows for."""
    host_id, key = add_tree(admin, f"busy-{has_resets}", ["root"], 1, [])
    for start in range(0, 22_000, 1_000):
        news = [on("root", 1, f"device{i}", i, start if has_resets else 0) for i in range(start, start + 1_000)]
        ok("POST", "/uploads", key, {"notifications": news})
    assert [each["device"] for each in tree(admin, host_id)] == ["root", "device21999"]


def replugged_hub(admin, rounds):
    """A hub is unplugged on purpose with 250 devices, and comes back with others."""
    host_id, key = add_tree(admin, f"replugged-{rounds}", ["root", "a", "b"], 250, [("root", 2, "b"), ("b", 1, "phone")])
    for first in range(1_000, 1_000 * (rounds + 1), 1_000):
        ok("POST", "/uploads", key, {"notifications": [on("root", 1, None, first)]})
        news = [on("a", port, f"device{first + port}", first + 1 + port) for port in range(1, 251)]
        ok("POST", "/uploads", key, {"notifications": [on("root", 1, "a", first + 1)] + news})

    time.sleep(6)
    ok("POST", "/uploads", key, {"resets": [{"hub": "b", "generation": 1}]})
    wait_until(lambda: open_alerts(admin, f"host_id={host_id}"))
    alerted = [each["device"] for each in open_alerts(admin, f"host_id={host_id}")]
    assert alerted == ["phone"], f"{len(alerted)} alerts"


with two_servers() as admin:
    storm_everywhere(admin)
    crowd_on_one_host(admin)
    fullest_host(admin)
    timed("22,000 devices on one port", lambda: passing_devices(admin, has_resets=True))
    timed("the same with no resets", lambda: passing_devices(admin, has_resets=False))
    timed("10,000 devices taken off a hub", lambda: replugged_hub(admin, 41))
