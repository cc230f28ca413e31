#!/usr/bin/env python3
"""The largest stated factors are checked, and the largest relinks away from one are flagged."""
import os
import sys
from collections import Counter

sys.path.insert(0, os.path.join(os.path.dirname(__file__), "support"))
from server import add_formula, add_series, months, ok, running


def state(old, successor, code, factor):
    body = {"old": old, "successor": successor, "code": code, "title": code, "factor": factor}
    return ok("POST", "/splices", body)


def relink(code, factor):
    return ok("POST", f"/splices/{code}/relink", {"reason": "r" * 2000, "factor": factor})


def raised(reply):
    return [(flag["kind"], flag.get("multiply_by")) for flag in reply["flags"]]


with running():
    # The shared periods are all of time.
    all_time = months(1000, 9999)
    add_series("old", dict.fromkeys(all_time, 10**39))
    add_series("new", dict.fromkeys(all_time, 2 * 10**39))
    assert raised(state("old", "new", "joined", 4)) == [("doubtful_factor", "0.5")]
    assert raised(relink("joined", 2)) == [("relinked", "0.5")]

    # The joined series is too large to work out whole. That only matters if its ends are shared.
    add_series("ends", {"1000-01": 1, "9999-12": 1})
    assert raised(state("joined", "ends", "wide", 3)) == [("doubtful_factor", None)]
    assert raised(relink("wide", 3)) == [("doubtful_factor", None)]
    add_series("empty", {})
    assert raised(state("wide", "empty", "wider", 3)) == []
    add_series("last", {"9999-12": 6})
    assert raised(state("wider", "last", "widest", 1)) == [("doubtful_factor", "2")]

    # Many formulas of the greatest length, and the largest drafts, are behind a factor of one.
    for code in ["before", "after"]:
        add_series(code, {})
    longest = "*".join(["before"] * 16).ljust(1999, "#").replace("##", "*1")
    for n in range(500):
        add_formula(f"many{n}", longest)
    rows = [{"label": "x" * 200, "series": "before", "alert_above": 1, "alert_below": 1}] * 500
    for _ in range(20):
        ok("POST", "/drafts", {"title": "Large", "periods": {"from": "1000-01", "to": "1000-12"}, "rows": rows})
    assert raised(state("before", "after", "both", 1)) == []

    reply = relink("both", 2)
    assert Counter(raised(reply)) == {
        ("relinked", "2"): 1,
        ("rescaled", "65536"): 500,
        ("rescaled", "2"): 10_000,
        ("threshold", "2"): 20_000,
    }
    assert not any("suggested" in flag for flag in reply["flags"])
