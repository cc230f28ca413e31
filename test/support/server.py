"""Starts the built program on the test's database, and calls it."""
import contextlib
import json
import os
import subprocess
import time
import urllib.error
import urllib.request

TOKEN = "a token for the test scripts"
LONGEST_REASON = "r" * 2000


def call(method, path, body=None):
    request = urllib.request.Request(
        os.environ["URL"] + path,
        method=method,
        data=None if body is None else json.dumps(body, separators=(",", ":")).encode(),
        headers={"authorization": f"Bearer {TOKEN}", "content-type": "application/json"},
    )
    try:
        with urllib.request.urlopen(request, timeout=60) as reply:
            return reply.status, json.loads(reply.read() or "null")
    except urllib.error.HTTPError as reply:
        return reply.code, json.loads(reply.read())


def ok(method, path, body=None):
    status, reply = call(method, path, body)
    assert status < 300, (method, path, status, reply)
    return reply


@contextlib.contextmanager
def running():
    server = subprocess.Popen([os.environ["PROGRAM"]], env={**os.environ, "ADMIN_TOKEN": TOKEN})
    try:
        for _ in range(600):
            with contextlib.suppress(OSError):
                if call("GET", "/series")[0] == 200:
                    break
            time.sleep(0.1)
        yield
    finally:
        server.terminate()
        server.wait()


def add_series(code, figures):
    ok("POST", "/series", {"code": code, "title": code, "unit": "index", "frequency": "monthly"})
    observations = [{"period": period, "value": value} for period, value in figures.items()]
    for start in range(0, len(observations), 10_000):
        batch = {"observations": observations[start : start + 10_000]}
        ok("POST", f"/series/{code}/observations", batch)


def add_formula(code, expression):
    ok("POST", "/formulas", {"code": code, "title": code, "unit": "-", "expression": expression})


def revise(code, periods, value):
    observations = [{"period": period, "value": value} for period in periods]
    return ok("POST", f"/series/{code}/revisions", {"reason": LONGEST_REASON, "observations": observations})


def revise_in_batches(code, periods, value, batch):
    return [revise(code, periods[at : at + batch], value) for at in range(0, len(periods), batch)]


def splice(old, successor, code, **more):
    body = {"old": old, "successor": successor, "code": code, "title": code, **more}
    status, reply = call("POST", "/splices", body)
    assert status == 201, (code, status, reply)
    return reply


def relink(code, **more):
    status, reply = try_relink(code, **more)
    assert status == 200, (code, status, reply)
    return reply


def try_relink(code, **more):
    return call("POST", f"/splices/{code}/relink", {"reason": LONGEST_REASON, **more})


def raised(reply):
    return [(flag["kind"], flag["splice"], flag.get("multiply_by")) for flag in reply["flags"]]


def months(first_year, last_year):
    return [f"{year}-{month:02}" for year in range(first_year, last_year + 1) for month in range(1, 13)]
