#!/usr/bin/env python3
"""The largest withdrawals get an answer, and so do the reads of what they leave."""
import os
import sys

sys.path.insert(0, os.path.join(os.path.dirname(__file__), "support"))
from server import add_formula, add_series, call, months, ok, running, splice

# About as many periods as fit in a request of 1 MiB.
MOST = 104_800


def withdraw(code, periods):
    return ok("POST", f"/series/{code}/revisions", {"reason": "r", "withdraw": periods})


def give(code, periods, value, batch):
    for at in range(0, len(periods), batch):
        observations = [{"period": period, "value": value} for period in periods[at : at + batch]]
        ok("POST", f"/series/{code}/revisions", {"reason": "r", "observations": observations})


def raised(reply):
    return [(flag["kind"], flag["splice"], flag.get("multiply_by")) for flag in reply["flags"]]


with running():
    all_time = months(1000, 9999)

    # The longest code and figures, all revised. A page of vintages that's just short of full then
    # ends with the largest one.
    long = "o" * 64
    add_series(long, {})
    give(long, all_time, f"{10**37}.25", 14_000)
    give(long, all_time[49_999:], f"{10**37}.5", 14_000)
    give(long, all_time[:49_999], f"{10**37}.75", 14_000)
    assert withdraw(long, all_time[:MOST])["withdrawn"] == MOST
    assert len(ok("GET", f"/series/{long}/values")["values"]) == len(all_time) - MOST

    after = ok("GET", f"/series/{long}/vintages?limit=4")["next"]
    after = ok("GET", f"/series/{long}/vintages?limit=4&after={after}")["next"]
    after = ok("GET", f"/series/{long}/vintages?limit=4&after={after}")["next"]
    after = ok("GET", f"/series/{long}/vintages?limit=1&after={after}")["next"]
    page = ok("GET", f"/series/{long}/vintages?after={after}")["items"]
    assert sum(len(each["changes"]) for each in page) == 49_999 + MOST
    assert page[-1]["changes"][0] == {"period": "1000-01", "from": f"{10**37}.75"}

    old_file = {"observations": [{"period": period, "value": 1} for period in all_time[-33_700:]]}
    assert call("POST", f"/series/{long}/observations", old_file)[1]["code"] == "observation_withdrawn"

    # The overlap is all of time, and each side loses nearly all of it.
    add_series("old", dict.fromkeys(all_time, 1))
    add_series("new", dict.fromkeys(all_time, 2))
    assert splice("old", "new", "joined")[0] == 201
    for code in ["new", "old"]:
        assert raised(withdraw(code, all_time[:MOST])) == [("stale_factor", "joined", None)]
    assert call("POST", "/splices/joined/relink", {"reason": "r"})[1]["code"] == "overlap_missing"
    relinked = ok("POST", "/splices/joined/relink", {"reason": "r", "factor": 3})
    assert raised(relinked) == [("relinked", "joined", "1.5"), ("doubtful_factor", "joined", "2/3")]

    give("old", all_time[:33_700], 5, 33_700)
    add_formula("sum", f"joined + {long}")
    assert len(ok("GET", "/series/sum/values")["values"]) == len(all_time) - MOST
    values = ok("GET", "/series/joined/values")["values"]
    assert len(values) == 33_700 + len(all_time) - MOST
    assert values[0]["value"] == "15" and values[0]["origin"]["first_value"] == "1"
