#!/usr/bin/env python3
"""The largest stated factors are checked, and the largest relinks away from one are flagged."""
import os
import sys
from collections import Counter

sys.path.insert(0, os.path.join(os.path.dirname(__file__), "support"))
from server import add_formula, add_series, months, ok, raised, relink, running, splice


with running():
    # The shared periods are all of time.
    all_time = months(1000, 9999)
    add_series("old", dict.fromkeys(all_time, 10**39))
    add_series("new", dict.fromkeys(all_time, 2 * 10**39))
    assert raised(splice("old", "new", "joined", factor=4)) == [("doubtful_factor", "joined", "0.5")]
    assert raised(relink("joined", factor=2)) == [("relinked", "joined", "0.5")]

    # The joined series is too large to work out whole. That only matters if its ends are shared.
    add_series("ends", {"1000-01": 1, "9999-12": 1})
    assert raised(splice("joined", "ends", "wide", factor=3)) == [("doubtful_factor", "wide", None)]
    assert raised(relink("wide", factor=3)) == [("doubtful_factor", "wide", None)]
    add_series("empty", {})
    assert raised(splice("wide", "empty", "wider", factor=3)) == []
    add_series("last", {"9999-12": 6})
    assert raised(splice("wider", "last", "widest", factor=1)) == [("doubtful_factor", "widest", "2")]

    # Many formulas of the greatest length, and the largest drafts, are behind a factor of one.
    for code in ["before", "after"]:
        add_series(code, {})
    longest = "*".join(["before"] * 16).ljust(1999, "#").replace("##", "*1")
    for n in range(500):
        add_formula(f"many{n}", longest)
    rows = [{"label": "x" * 200, "series": "before", "alert_above": 1, "alert_below": 1}] * 500
    for _ in range(20):
        ok("POST", "/drafts", {"title": "Large", "periods": {"from": "1000-01", "to": "1000-12"}, "rows": rows})
    assert raised(splice("before", "after", "both", factor=1)) == []

    reply = relink("both", factor=2)
    assert Counter(raised(reply)) == {
        ("relinked", "both", "2"): 1,
        ("rescaled", "both", "65536"): 500,
        ("rescaled", "both", "2"): 10_000,
        ("threshold", "both", "2"): 20_000,
    }
    assert not any("suggested" in flag for flag in reply["flags"])
