#!/usr/bin/env python3
"""Works on the sample game with the built program."""
from driver import Cardfit

with Cardfit("--sample", "game") as program:
    program.wait_for("2 don't fit")
    program.press("----\t\t\t\t--", then="all fit")
    program.quit()

with Cardfit("game") as program:
    program.wait_for("all fit")
    program.quit()
