#!/usr/bin/env python3
# Runs two copies of the built server on one database, through a storm on every host at once, and
# then through the largest uploads and the fullest host that the limits allow.
import contextlib
import http.client
import json
import os
import random
import subprocess
import time
from concurrent.futures import ThreadPoolExecutor

PORTS = [int(os.environ["PORT"]), int(os.environ["PORT"]) + 1]
PASSWORD = "a password for this test"


def call(method, path, token=None, body=None, port=None):
    headers = {"Content-Type": "application/json"}
    if token:
        headers["Authorization"] = f"Bearer {token}"
    connection = http.client.HTTPConnection("127.0.0.1", port or random.choice(PORTS), timeout=60)
    connection.request(method, path, None if body is None else json.dumps(body), headers)
    response = connection.getresponse()
    reply = response.read()
    connection.close()
    return response.status, reply if path == "/healthz" else json.loads(reply)


def ok(*arguments):
    status, reply = call(*arguments)
    assert status in (200, 201), (arguments[:2], status, reply)
    return reply


def wait_until(condition, seconds=60):
    deadline = time.monotonic() + seconds
    while not condition():
        assert time.monotonic() < deadline, "timed out"
        time.sleep(0.1)


def is_up(port):
    try:
        return call("GET", "/hosts", port=port)[0] == 401
    except ConnectionRefusedError:
        return False


def add_host(admin, name):
    host_id = ok("POST", "/hosts", admin, {"name": name})["id"]
    return host_id, ok("POST", f"/hosts/{host_id}/key", admin, {"password": PASSWORD})["key"]


def on(hub, port, device, sequence, generation=0):
    return {"hub": hub, "port": port, "device": device, "sequence": sequence, "parent_generation": generation}


def tree(admin, host_id):
    return ok("GET", f"/hosts/{host_id}/tree", admin)["devices"]


def open_alerts(admin, query=""):
    page = ok("GET", f"/alerts?{query}", admin)
    found = page["items"]
    while "next" in page:
        page = ok("GET", f"/alerts?{query}&after={page['next']}", admin)
        found += page["items"]
    return found


def timed(name, work):
    began = time.monotonic()
    result = work()
    print(f"{name}: {time.monotonic() - began:.2f} s", flush=True)
    return result


def send_in_parts(key, kind, messages):
    """A large host refuses them at once, and takes them 100 at a time."""
    status, reply = call("POST", "/uploads", key, {kind: messages})
    assert (status, reply.get("code")) == (413, "too_many_resets"), (status, reply)
    for start in range(0, len(messages), 100):
        ok("POST", "/uploads", key, {kind: messages[start : start + 100]})


def chain_of_hubs(generation):
    """Five hubs, each with six devices, and the next hub on port 7."""
    links = []
    for level in range(5):
        links += [(f"hub{level}", port, f"device{level}.{port}") for port in range(1, 7)]
        links += [(f"hub{level}", 7, f"hub{level + 1}")] if level < 4 else []
    return [on(*link, 100 * generation + i, generation) for i, link in enumerate(links)]


def storm_everywhere(admin):
    hosts = [add_host(admin, f"bench-{i}") for i in range(30)]
    hubs = [{"hub": f"hub{level}", "ports": 7, "is_root": level == 0} for level in range(5)]
    for _, key in hosts:
        ok("POST", "/uploads", key, {"hubs": hubs, "notifications": chain_of_hubs(0)})

    news = [each for each in chain_of_hubs(1) + chain_of_hubs(2) if each["device"] != "device4.1"]
    uploads = [(key, {"notifications": [each]}) for _, key in hosts for each in news]
    random.Random(1).shuffle(uploads)
    with ThreadPoolExecutor(32) as pool:
        send = lambda upload: ok("POST", "/uploads", *upload)
        timed(f"{len(uploads)} uploads", lambda: list(pool.map(send, uploads)))

    expected = {(each["hub"], each["port"], each["device"]) for each in news}
    for host_id, _ in hosts:
        assert {(each["hub"], each["port"], each["device"]) for each in tree(admin, host_id)[1:]} == expected

    lost = [(host_id, "device4.1") for host_id, _ in hosts]
    wait_until(lambda: sorted((each["host_id"], each["device"]) for each in open_alerts(admin)) == lost)


def crowd_on_one_host(admin):
    host_id, key = add_host(admin, "crowded")
    ok("POST", "/uploads", key, {"hubs": [{"hub": "root", "ports": 10, "is_root": True}]})
    news = [on("root", 1 + i % 10, f"device{i}", i, i // 100) for i in range(500)]
    with ThreadPoolExecutor(32) as pool:
        send = lambda each: ok("POST", "/uploads", key, {"notifications": [each]})
        timed("500 uploads to one host", lambda: list(pool.map(send, news)))
    assert [each["device"] for each in tree(admin, host_id)[1:]] == [each["device"] for each in news[-10:]]


def fullest_host(admin):
    """One chain of hubs with the longest names. Each takes three of the host's 20,000 rows."""
    host_id, key = add_host(admin, "fullest")
    names = [f"{i:0128}" for i in range(6_667)]

    def chain(start, end):
        return {
            "hubs": [{"hub": names[i], "ports": 255, "is_root": i == 0} for i in range(start, end)],
            "notifications": [on(names[i - 1], 255, names[i], i) for i in range(max(start, 1), end)],
        }

    for start in range(0, len(names), 500):
        timed("1,000 messages", lambda: ok("POST", "/uploads", key, chain(start, min(start + 500, len(names)))))
    assert [each["device"] for each in timed("tree", lambda: tree(admin, host_id))] == names

    status, reply = call("POST", "/uploads", key, {"notifications": [on(names[0], 1, "one too many", 7_000)]})
    assert (status, reply["code"]) == (409, "host_full"), reply

    flickers = [on(names[0], 255, names[1], 0, generation) for generation in range(1, 102)]
    timed("101 flickers", lambda: send_in_parts(key, "notifications", flickers))

    resets = [{"hub": name, "generation": 1} for name in names[-1_000:][::-1]]
    timed("1,000 resets", lambda: send_in_parts(key, "resets", resets))
    resets = [{"hub": name, "generation": 102} for name in names[:1_000]]
    timed("1,000 resets from the top", lambda: send_in_parts(key, "resets", resets))
    assert len(tree(admin, host_id)) == 1
    wait_until(lambda: len(open_alerts(admin, f"host_id={host_id}")) == len(names) - 1)


def passing_devices(admin, has_resets):
    """More devices pass through one port than a host has rows for."""
    host_id, key = add_host(admin, f"busy-{has_resets}")
    ok("POST", "/uploads", key, {"hubs": [{"hub": "root", "ports": 1, "is_root": True}]})
    for start in range(0, 22_000, 1_000):
        news = [on("root", 1, f"device{i}", i, start if has_resets else 0) for i in range(start, start + 1_000)]
        ok("POST", "/uploads", key, {"notifications": news})
    assert [each["device"] for each in tree(admin, host_id)] == ["root", "device21999"]


def replugged_hub(admin, rounds):
    """A hub is unplugged on purpose with 250 devices, and comes back with others."""
    host_id, key = add_host(admin, f"replugged-{rounds}")
    hubs = [{"hub": hub, "ports": 250, "is_root": hub == "root"} for hub in ["root", "a", "b"]]
    ok("POST", "/uploads", key, {"hubs": hubs, "notifications": [on("root", 2, "b", 1), on("b", 1, "phone", 2)]})
    for first in range(1_000, 1_000 * (rounds + 1), 1_000):
        ok("POST", "/uploads", key, {"notifications": [on("root", 1, None, first)]})
        news = [on("a", port, f"device{first + port}", first + 1 + port) for port in range(1, 251)]
        ok("POST", "/uploads", key, {"notifications": [on("root", 1, "a", first + 1)] + news})

    time.sleep(6)
    ok("POST", "/uploads", key, {"resets": [{"hub": "b", "generation": 1}]})
    wait_until(lambda: open_alerts(admin, f"host_id={host_id}"))
    alerted = [each["device"] for each in open_alerts(admin, f"host_id={host_id}")]
    assert alerted == ["phone"], f"{len(alerted)} alerts"


@contextlib.contextmanager
def two_servers():
    """Gives the admin's token."""
    settings = {**os.environ, "ADMIN_NAME": "admin", "ADMIN_PASSWORD": PASSWORD, "SETTLE_TIME": "5s"}
    servers = [subprocess.Popen([os.environ["PROGRAM"]], env={**settings, "PORT": str(port)}) for port in PORTS]
    try:
        wait_until(lambda: all(is_up(port) for port in PORTS))
        yield ok("POST", "/login", None, {"name": "admin", "password": PASSWORD})["token"]
    finally:
        for server in servers:
            server.terminate()
            server.wait()


def run_all(admin):
    storm_everywhere(admin)
    crowd_on_one_host(admin)
    fullest_host(admin)
    timed("22,000 devices on one port", lambda: passing_devices(admin, has_resets=True))
    timed("the same with no resets", lambda: passing_devices(admin, has_resets=False))
    timed("10,000 devices taken off a hub", lambda: replugged_hub(admin, 41))


if __name__ == "__main__":
    with two_servers() as admin:
        run_all(admin)
