#!/usr/bin/env python3
"""The largest withdrawals get an answer, and so do the reads of what they leave."""
import os
import sys

sys.path.insert(0, os.path.join(os.path.dirname(__file__), "support"))
from server import (
    add_formula, add_series, call, months, ok, raised, relink, revise_in_batches, running, splice, try_relink,
)

# About as many periods as fit in a request of 1 MiB, beside a short reason.
MOST = 104_800


def withdraw(code, periods):
    return ok("POST", f"/series/{code}/revisions", {"reason": "r", "withdraw": periods})


def vintages_after(code, skipped):
    """The page that starts after so many vintages. A page ends early once it's full of changes, so it
    may take several requests to get there."""
    after = ""
    while skipped > 0:
        page = ok("GET", f"/series/{code}/vintages?limit={skipped}&after={after}")
        skipped -= len(page["items"])
        after = page["next"]
    return ok("GET", f"/series/{code}/vintages?after={after}")["items"]


with running():
    all_time = months(1000, 9999)

    # The longest code and figures, all revised.
    long = "o" * 64
    add_series(long, {})
    earlier = revise_in_batches(long, all_time, f"{10**37}.25", 14_000)
    earlier += revise_in_batches(long, all_time[49_999:], f"{10**37}.5", 14_000)
    revise_in_batches(long, all_time[:49_999], f"{10**37}.75", 14_000)
    assert withdraw(long, all_time[:MOST])["withdrawn"] == MOST
    assert len(ok("GET", f"/series/{long}/values")["values"]) == len(all_time) - MOST

    # This is the largest page of vintages. The last revisions leave it one change short of full, so it
    # takes the withdrawal too.
    page = vintages_after(long, len(earlier))
    assert sum(len(each["changes"]) for each in page) == 49_999 + MOST
    assert page[-1]["changes"][0] == {"period": "1000-01", "from": f"{10**37}.75"}

    old_file = {"observations": [{"period": period, "value": 1} for period in all_time[-33_700:]]}
    assert call("POST", f"/series/{long}/observations", old_file)[1]["code"] == "observation_withdrawn"

    # The overlap is all of time, and each side loses nearly all of it.
    add_series("old", dict.fromkeys(all_time, 1))
    add_series("new", dict.fromkeys(all_time, 2))
    splice("old", "new", "joined")
    for code in ["new", "old"]:
        assert raised(withdraw(code, all_time[:MOST])) == [("stale_factor", "joined", None)]
    assert try_relink("joined")[1]["code"] == "overlap_missing"
    relinked = relink("joined", factor=3)
    assert raised(relinked) == [("relinked", "joined", "1.5"), ("doubtful_factor", "joined", "2/3")]

    revise_in_batches("old", all_time[:33_700], 5, 33_700)
    add_formula("sum", f"joined + {long}")
    assert len(ok("GET", "/series/sum/values")["values"]) == len(all_time) - MOST
    values = ok("GET", "/series/joined/values")["values"]
    assert len(values) == 33_700 + len(all_time) - MOST
    assert values[0]["value"] == "15" and values[0]["origin"]["first_value"] == "1"
