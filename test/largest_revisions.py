#!/usr/bin/env python3
"""The largest revisions and relinks get an answer, and so do the reads of what they leave."""
import os
import sys
from concurrent.futures import ThreadPoolExecutor

sys.path.insert(0, os.path.join(os.path.dirname(__file__), "support"))
from server import (
    add_formula, add_series, call, months, ok, raised, relink, revise, revise_in_batches, running, splice,
    try_relink,
)


def largest_table(code):
    """Publishes 500 rows for as many years as the budget allows, and returns the last value."""
    for last_year in range(1024, 1000, -1):
        periods = {"from": "1000-01", "to": f"{last_year}-12"}
        rows = [{"label": "x" * 200, "series": code, "alert_above": 1}] * 500
        draft = ok("POST", "/drafts", {"title": "Large", "periods": periods, "rows": rows})["id"]
        status, reply = call("POST", f"/drafts/{draft}/publish")
        if status == 201:
            return ok("GET", f"/publications/{reply['id']}")["rows"][499]["values"][-1]
        assert (status, reply["code"]) == (422, "too_large"), (status, reply)


with running():
    # Every period is revised, in requests of nearly 1 MiB.
    all_time = months(1000, 9999)
    add_series("old", dict.fromkeys(all_time, 1))
    add_series("new", dict.fromkeys(all_time, 1))
    assert sum(reply["revised"] for reply in revise_in_batches("new", all_time, 2, 33_700)) == len(all_time)
    values = ok("GET", "/series/new/values")["values"]
    assert len(values) == len(all_time) and values[-1]["origin"]["first_value"] == "1"
    assert largest_table("new")["origin"]["first_value"] == "1"

    pages = [ok("GET", "/series/new/vintages")]
    while pages[-1].get("next"):
        pages.append(ok("GET", f"/series/new/vintages?after={pages[-1]['next']}"))
    listed = [vintage for page in pages for vintage in page["items"]]
    assert len(pages) > 1 and sum(len(each["changes"]) for each in listed) == 2 * len(all_time)

    # The overlap is all of time.
    splice("old", "new", "joined")
    assert raised(revise("new", all_time[:27_000], 6)) == [("stale_factor", "joined", "1.5")]
    assert raised(relink("joined")) == [("relinked", "joined", "1.5")]

    # The longest code and figures.
    long = "o" * 64
    add_series(long, dict.fromkeys(months(1000, 1024), f"{10**37}.25"))
    revise(long, months(1000, 1024), f"{10**37}.75")
    assert largest_table(long)["value"] == f"{10**37}.75"

    # Revised figures use up the budget before they use up a request's memory.
    names = [letter * 64 for letter in "abcde"]
    for code in names:
        add_series(code, dict.fromkeys(all_time, 1))
        revise_in_batches(code, all_time, 2, 33_700)
    add_formula("sum", "+".join(names))
    assert call("GET", "/series/sum/values")[1]["code"] == "too_large"

    # A figure is accepted even if a later splice's totals have become too large to work out.
    add_series("wide", dict.fromkeys(all_time, 1))
    add_series("narrow", {"1000-01": 1})
    add_series("last", {"1000-01": 1, "9999-12": 1})
    splice("wide", "narrow", "inner")
    splice("inner", "last", "outer")
    revise_in_batches("narrow", all_time[1:-1], 1, 33_700)
    assert raised(revise("narrow", ["9999-12"], 3)) == [("stale_factor", "outer", None)]
    assert try_relink("outer")[1]["code"] == "too_large"

    # A series is extended back 55 times, and the first splice's factor reaches every overlap.
    add_series("chain0", {"2030-01": 1})
    for n in range(1, 56):
        add_series(f"base{n}", dict.fromkeys(months(2025 - n, 2024) + ["2030-01"], 1))
        splice(f"base{n}", f"chain{n - 1}", f"chain{n}")
    assert len(revise("chain0", ["2030-01"], 2)["flags"]) == 55
    assert len(relink("chain1")["flags"]) == 55

    # Loads of different series at the same time all get through the one counter.
    def load(n):
        add_series(f"busy{n}", {})
        return [revise(f"busy{n}", months(2020, 2020), value)["vintage"] for value in range(10)]

    with ThreadPoolExecutor(16) as pool:
        given = [vintage for each in pool.map(load, range(16)) for vintage in each]
    assert len(set(given)) == 160
