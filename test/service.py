"""Starts the built server for a script, and calls it."""
import json
import os
import subprocess
import time
import urllib.error
import urllib.request

SECRETARY = "the-secretary-token-for-this-script"
slowest = {}


def call(method, path, body=None, token=SECRETARY):
    request = urllib.request.Request(
        os.environ["URL"] + path,
        method=method,
        data=None if body is None else json.dumps(body).encode(),
        headers={"Authorization": f"Bearer {token}", "Content-Type": "application/json"},
    )
    started = time.monotonic()
    try:
        with urllib.request.urlopen(request, timeout=60) as reply:
            text = reply.read()
    except urllib.error.HTTPError as refusal:
        raise AssertionError(f"{method} {path}: {refusal.code} {refusal.read()}") from None
    route = method + " " + "/".join(":id" if part.isdigit() else part for part in path.split("?")[0].split("/"))
    slowest[route] = max(slowest.get(route, 0), time.monotonic() - started)
    return json.loads(text) if text else None


def post(path, token=SECRETARY, **body):
    return call("POST", path, body or None, token)


def all_pages(path):
    items, after = [], ""
    while after is not None:
        page = call("GET", f"{path}{'&' if '?' in path else '?'}after={after}")
        items += page["items"]
        after = page.get("next")
    return items


def wait_for_server():
    for _ in range(300):
        try:
            return urllib.request.urlopen(os.environ["URL"] + "/healthz", timeout=5).close()
        except OSError:
            time.sleep(0.1)
    raise AssertionError("the server didn't start")


def with_server(run):
    with open("server.log", "w") as log:
        server = subprocess.Popen([os.environ["PROGRAM"]], env={**os.environ, "SECRETARY_TOKEN": SECRETARY}, stderr=log)
        try:
            wait_for_server()
            run()
        except AssertionError:
            print("".join([line for line in open("server.log") if "audit:" not in line][-20:]))
            raise
        finally:
            server.terminate()
            server.wait()

    for route, seconds in sorted(slowest.items(), key=lambda item: -item[1])[:8]:
        print(f"{seconds * 1000:6.0f} ms at most for {route}")
