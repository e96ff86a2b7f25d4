#!/usr/bin/env python3
# Opens a galaxy that was saved when voyages had numbers, but there was no list of ships. In year
# 400, Ann sent one to Naos and one to Ankaa. Both are empty, so they'll be home in 430 and 436.
import sys, time

sys.dont_write_bytecode = True
from playing import Server, resume, unpack_galaxy

KEY = "ff4b3f1e769cefcff6d54d914f350d4a"


def ask(client, line):
    *lines, ok = [row.rstrip() for row in client.ask(line) if not row.startswith("#")]
    return lines, int(ok.removeprefix("ok, year "))


def expected(year, left):
    stages = [(left + 15, f"outbound, due {left + 15}"), (left + 20, "awaiting an answer"),
              (left + 30, f"homebound with 1 ice, due {left + 30}")]
    lines = [f"Naos 1 ice for 9 ore, left {left}: {stage}" for end, stage in stages if year < end]
    unlisted = (year < 430) + (year < 436)
    last = [f"Not listed: {unlisted}"] if unlisted else []
    return lines[:1] + last or ["All your ships are at home."]


unpack_galaxy("galaxy_from_before_ship_list.tar.xz")
with Server("24h") as server:
    ann = resume(KEY)
    assert "1 of 3 at home" in ann.welcome, ann.welcome
    assert ask(ann, "ships")[0] == ["Not listed: 2"]

    # This one has the same terms as her first.
    _, left = ask(ann, "ship naos 1 ice for 9 ore")
    server.crash_and_restart("50ms")

    ann, year = resume(KEY), left
    while year < 436:
        lines, year = ask(ann, "ships")
        assert lines == expected(year, left), (year, lines)
        time.sleep(0.01)

    assert "3 of 3 at home" in "".join(ann.ask("status"))
