#!/usr/bin/env python3
# The archive was saved by the last version that had no leaving times. Ann, Bo and Cy were on duty,
# Ann had ticket 1 (Wages), and ticket 2 (Pension) was waiting.
import pathlib, shutil
from built_server import call, running

shutil.unpack_archive(pathlib.Path(__file__).with_name("before_leaving_times.tar.gz"))
with running():
    assert call("shifts/lengths") == {"preparing": 50, "reviewing": 15}
    board = call("board/show")
    on_duty = [(person["name"], person.get("leaving")) for person in board["on_duty"]]
    assert on_duty == [("Ann", None), ("Bo", None), ("Cy", None)]

    held, waiting = board["cards"]
    assert held["holder"]["name"] == "Ann" and waiting["suggestion"]["name"] == "Bo"
    call("work/give", seen=waiting["version"], to=waiting["suggestion"]["id"])

    # These two were saved before a return could take another's place.
    first, second = call("board/show")["cards"]
    call("intake/check_in", slip={"ticket": 3, "topics": first["topic_ids"]})
    call("combining/combine", seen_kept=second["version"], seen_other=first["version"])
    cards = [(card["ticket"], card["preparers"]) for card in call("board/show")["cards"]]
    assert cards == [(2, ["Ann", "Bo"]), (3, [])]
