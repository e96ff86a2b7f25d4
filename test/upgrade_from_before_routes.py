#!/usr/bin/env python3
# Opens a galaxy that was saved before there were routes, when voyages had no numbers. It's year 426
# there, and Ann's three ships are waiting at an old colony, coming home, and still going out.
import sys

sys.dont_write_bytecode = True
from playing import Server, resume, unpack_galaxy

unpack_galaxy("galaxy_from_before_routes.tar.xz")
with Server("50ms") as server:
    ann = resume("f003a8952565eae7e4261f0be3ba12c7")
    assert "Welcome back to Sabik" in ann.welcome and "autobuild" not in ann.welcome, ann.welcome
    *lines, ok = ann.ask("ships")
    away = sum(int(ok.split()[-1]) < home for home in [448, 466, 478])
    assert (f"Not listed: {away}\n" if away else "All your ships are at home.\n") in lines, lines
    while sum("your ship is home" in line for line in ann.pushed) < 3:
        ann.read()

    journal = ann.ask("journal")[:-1]
    assert journal == [
        "#1 year 400, to Alkaid (due 424): your ship will offer 1 spice for 999 ore\n",
        "#2 year 400, to Albireo (due 424): your ship will offer 2 spice for 999 spice\n",
        "#3 year 400, to Shaula (due 433): your ship will offer 3 spice for 999 spice\n",
        "#4 year 432, from Albireo (sent 424): your offer of 2 spice for 999 spice found nobody there\n",
        "#5 year 444, from Shaula (sent 433): your offer of 3 spice for 999 spice found nobody there\n",
        "#6 year 448, from Albireo (sent 424): your ship is home with 2 spice\n",
        "#7 year 462, from Alkaid (sent 454): your offer of 1 spice for 999 ore has lapsed\n",
        "#8 year 466, from Shaula (sent 433): your ship is home with 3 spice\n",
        "#9 year 478, from Alkaid (sent 454): your ship is home with 1 spice\n",
    ], journal
    assert "3 of 3 at home" in "".join(ann.ask("status"))
    assert ann.ask("ships")[:-1] == ["All your ships are at home.\n"]
