# Helpers for the scripts here and in slow/, which run the built server. It isn't a test itself.
import contextlib
import http.client
import json
import os
import random
import subprocess
import time

PORTS = [int(os.environ["PORT"]), int(os.environ["PORT"]) + 1]
PASSWORD = "a password for this test"

# These are the longest names. Each hub in a chain takes three of a host's 20,000 rows.
LONGEST_CHAIN = [f"{i:0128}" for i in range(6_667)]


# ## The servers


@contextlib.contextmanager
def two_servers():
    """Starts two on one database, and gives the admin's token. With ADMIN_TOKEN, they're running already."""
    if "ADMIN_TOKEN" in os.environ:
        yield os.environ["ADMIN_TOKEN"]
        return

    settings = {**os.environ, "ADMIN_NAME": "admin", "ADMIN_PASSWORD": PASSWORD, "SETTLE_TIME": "5s"}
    servers = [subprocess.Popen([os.environ["PROGRAM"]], env={**settings, "PORT": str(port)}) for port in PORTS]
    try:
        wait_until(lambda: all(is_up(port) for port in PORTS))
        yield ok("POST", "/login", None, {"name": "admin", "password": PASSWORD})["token"]
    finally:
        for server in servers:
            server.terminate()
            server.wait()


def is_up(port):
    try:
        return call("GET", "/hosts", port=port)[0] == 401
    except ConnectionRefusedError:
        return False


def call(method, path, token=None, body=None, port=None):
    headers = {"Content-Type": "application/json"}
    if token:
        headers["Authorization"] = f"Bearer {token}"
    connection = http.client.HTTPConnection("127.0.0.1", port or random.choice(PORTS), timeout=60)
    connection.request(method, path, None if body is None else json.dumps(body), headers)
    response = connection.getresponse()
    reply = response.read()
    connection.close()
    return response.status, reply if path == "/healthz" else json.loads(reply)


def ok(*arguments):
    status, reply = call(*arguments)
    assert status in (200, 201), (arguments[:2], status, reply)
    return reply


def wait_until(condition, seconds=60):
    deadline = time.monotonic() + seconds
    while not condition():
        assert time.monotonic() < deadline, "timed out"
        time.sleep(0.1)


def timed(name, work, limit=None):
    """Prints how long the work took, which has to be under `limit` seconds if that's given."""
    began = time.monotonic()
    result = work()
    seconds = time.monotonic() - began
    print(f"{name}: {seconds:.2f} s", flush=True)
    assert limit is None or seconds < limit, f"{name} took too long"
    return result


# ## Hosts and their uploads
#
# A link is a (hub, port, device).


def on(hub, port, device, sequence, generation=0):
    return {"hub": hub, "port": port, "device": device, "sequence": sequence, "parent_generation": generation}


def chain(hubs, port=1):
    """The links that put each hub on the one before."""
    return [(hub, port, below) for hub, below in zip(hubs, hubs[1:])]


def numbered(links, first=1, generation=0):
    return [on(*link, first + i, generation) for i, link in enumerate(links)]


def send_all(key, notifications, declarations=()):
    """Sends the declarations first, in uploads that are as large as the limit allows."""
    messages = [("hubs", each) for each in declarations] + [("notifications", each) for each in notifications]
    for start in range(0, len(messages), 1_000):
        body = {}
        for kind, message in messages[start : start + 1_000]:
            body.setdefault(kind, []).append(message)
        ok("POST", "/uploads", key, body)


def send_in_parts(key, kind, messages):
    """A large host refuses them at once, and takes them 100 at a time."""
    status, reply = call("POST", "/uploads", key, {kind: messages})
    assert (status, reply.get("code")) == (413, "too_many_resets"), (status, reply)
    for start in range(0, len(messages), 100):
        ok("POST", "/uploads", key, {kind: messages[start : start + 100]})


def add_tree(admin, name, hubs, ports, links):
    """Adds a host whose first hub is its root, with its links numbered from 1. Returns its id and key."""
    host_id = ok("POST", "/hosts", admin, {"name": name})["id"]
    key = ok("POST", f"/hosts/{host_id}/key", admin, {"password": PASSWORD})["key"]
    send_all(key, numbered(links), [{"hub": hub, "ports": ports, "is_root": hub == hubs[0]} for hub in hubs])
    return host_id, key


def add_broken_chain(admin, name, hubs, last):
    """Adds a host with a chain of hubs, which loses all that are below hubs[last]."""
    host_id, key = add_tree(admin, name, hubs, 1, chain(hubs))
    ok("POST", "/uploads", key, {"resets": [{"hub": hubs[last], "generation": 1}]})
    return host_id, key


# ## What a technician sees


def tree(admin, host_id):
    return ok("GET", f"/hosts/{host_id}/tree", admin)["devices"]


def open_alerts(admin, query=""):
    page = ok("GET", f"/alerts?{query}", admin)
    found = page["items"]
    while "next" in page:
        page = ok("GET", f"/alerts?{query}&after={page['next']}", admin)
        found += page["items"]
    return found


def has_alerts(admin, host_id):
    return bool(ok("GET", f"/alerts?host_id={host_id}&limit=1", admin)["items"])
