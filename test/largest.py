#!/usr/bin/env python3
"""The largest inputs get an answer or an honest refusal, and never run the server out of room."""
import os
import sys
from collections import Counter

sys.path.insert(0, os.path.join(os.path.dirname(__file__), "support"))
from server import add_formula, add_series, call, months, ok, running, splice


def is_too_large(answer):
    status, reply = answer
    return status == 422 and reply["code"] == "too_large"


def formulas_flagged(outcome, kind):
    return [flag["formula"] for flag in outcome["flags"] if flag["kind"] == kind and "formula" in flag]


def add_draft(code, last_year):
    row = {"label": "x" * 200, "series": code, "alert_above": 1, "alert_below": 1}
    periods = {"from": "1000-01", "to": f"{last_year}-12"}
    return ok("POST", "/drafts", {"title": "Large", "periods": periods, "rows": [row] * 500})["id"]


with running():
    all_time = months(1000, 9999)
    old = "o" * 64
    add_series(old, {month: f"{10**37 + at}.25" for at, month in enumerate(all_time)})
    add_series("new", {month: f"{100 + at}.5" for at, month in enumerate(all_time)})
    assert len(ok("GET", "/series/new/values")["values"]) == len(all_time)

    add_formula("long", "+".join(["new"] * 500))
    assert ok("GET", "/series/long/values?to=1099-12")["values"][0]["value"] == "50250"
    assert is_too_large(call("GET", "/series/long/values"))

    add_formula("square0", f"{old} / new")
    for n in range(1, 200):
        add_formula(f"square{n}", f"square{n - 1} * square{n - 1} + 1")
    assert is_too_large(call("GET", "/series/square199/values?to=1000-01"))

    # These are just within the budget, and just past it.
    for code, last_year in [("new", 1023), (old, 1022)]:
        published = ok("POST", f"/drafts/{add_draft(code, last_year)}/publish")
        table = ok("GET", f"/publications/{published['id']}")
        assert len(table["rows"][499]["values"]) == len(months(1000, last_year))
        assert is_too_large(call("POST", f"/drafts/{add_draft(code, last_year + 2)}/publish"))

    outcome = splice(old, "new", "joined")
    assert len(outcome["splice"]["overlap"]["periods"]) == len(all_time)
    assert len(outcome["redirected"]["draft_rows"]) == 2000
    on_drafts = Counter(flag["kind"] for flag in outcome["flags"] if "draft" in flag)
    assert on_drafts == {"threshold": 2000, "rescaled": 1000}
    # The factor is just under 5.41e-33. Rounded down, that has too many digits to be suggested.
    suggested = Counter(flag.get("suggested") for flag in outcome["flags"] if "draft" in flag)
    assert suggested == {"0." + "0" * 32 + "541": 1000, None: 2000}
    rescaled = formulas_flagged(outcome, "rescaled")
    assert len(rescaled) == 200 and rescaled == outcome["rescaled_formulas"]
    assert formulas_flagged(outcome, "both_sides") == rescaled
    assert ok("GET", "/series/joined/values?from=9999-12")["values"][0]["value"] == "108099.5"

    # Many formulas of the greatest length, each moved by the highest power that's followed.
    add_series("before", {"2020-01": 10**39 + 1})
    add_series("after", {"2020-01": 10**39 + 7})
    longest = "*".join(["before"] * 16).ljust(1999, "#").replace("##", "*1")
    for n in range(500):
        add_formula(f"many{n}", longest)
    outcome = splice("before", "after", "both")
    assert len(outcome["flags"]) == 500
    multiple = f"{(10**39 + 7) ** 16}/{(10**39 + 1) ** 16}"
    assert all(flag["multiply_by"] == multiple for flag in outcome["flags"])

    # Every alert of the largest drafts gets a suggestion, and loses it to the next splice.
    for code, value in [("first", 3), ("second", 1), ("third", 7)]:
        add_series(code, {"2020-01": value})
    drafts = [add_draft("first", 1000) for _ in range(20)]
    outcome = splice("first", "second", "once")
    suggested = Counter(flag.get("suggested") for flag in outcome["flags"])
    assert suggested == {"0.333333333334": 10_000, "0.333333333333": 10_000, None: 10_000}
    splice("once", "third", "twice")
    for draft in drafts:
        open_flags = ok("GET", f"/drafts/{draft}/flags")["open_flags"]
        assert len(open_flags) == 3000 and not any("suggested" in flag for flag in open_flags)
