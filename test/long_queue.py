#!/usr/bin/env python3
# Any volunteer can check in thousands of tickets in a few seconds, and the clinic has to be able to
# go on. Each call here takes under a second, unless its work grows with the square of the queue.
from concurrent.futures import ThreadPoolExecutor
from datetime import datetime, timedelta, timezone
from built_server import call, running

TICKETS, VOLUNTEERS = 20_000, 40


def fill_the_clinic():
    call("topics/add_usual")
    topics = [topic["id"] for topic in call("topics/list")]
    for number in range(VOLUNTEERS):
        call("roster/add", profile={"name": f"V{number}", "training": topics[: 1 + number % 9]})
    for volunteer in call("roster/list"):
        call("shifts/set_duty", id=volunteer["id"], duty="working")

    # Nobody is trained in the last topic, so the queue begins with returns that use nobody up.
    def check_in(ticket):
        ticked = topics[-1:] if ticket <= TICKETS // 4 else topics[:1]
        return call("intake/check_in", slip={"ticket": ticket, "topics": ticked})

    # Each check-in waits for the disk, so one at a time they'd take a minute.
    with ThreadPoolExecutor(16) as desks:
        list(desks.map(check_in, range(1, TICKETS // 4 + 1)))
        list(desks.map(check_in, range(TICKETS // 4 + 1, TICKETS)))
    return topics, check_in(TICKETS)


# Add any new call that reads the queue.
def use_the_clinic(topics, id):
    def seen():
        return call("details/show", id=id)["card"]["version"]

    volunteers = [volunteer["id"] for volunteer in call("roster/list")]
    preparer, reviewer = volunteers[2:4]
    for previewed in [None, id]:
        assert "saved_as" in call("intake/preview", id=previewed, ticks={"ticked": topics[:2]})
    assert len(call("board/show")["cards"]) == TICKETS
    assert len(call("waiting_room/tickets")) == TICKETS
    search = {"search": "wages", "filter": "", "sort": "ticket", "page": 1, "page_size": 25}
    assert call("logbook/list", query=search)["total"] == TICKETS * 3 // 4
    call("topics/list")
    call("topics/set_retired", id=topics[5], is_retired=True)

    # Everyone has time to prepare and nobody stays to review, so each card names them all.
    longer = {"preparing": 5, "reviewing": 240}
    call("shifts/set_lengths", change={"was": call("shifts/lengths"), "now": longer})
    leaves_at = (datetime.now(timezone.utc) + timedelta(hours=1)).isoformat(timespec="seconds")
    for volunteer in volunteers:
        call("shifts/set_leaving", id=volunteer, seen=None, leaves_at=leaves_at)
    assert len(call("board/show")["cards"][-1]["too_soon"]) == VOLUNTEERS
    assert call("intake/preview", id=None, ticks={"ticked": topics[:1]})["saved_as"]["too_soon"]
    call("work/give_anyway", seen=seen(), to=volunteers[4])
    call("shifts/set_lengths", change={"was": longer, "now": longer | {"reviewing": 15}})

    call("work/give", seen=seen(), to=preparer)
    call("work/finish", seen=seen())
    call("work/give", seen=seen(), to=reviewer)
    call("work/send_back", seen=seen())

    # The last in the queue is kept as it awaits review, and goes back to its preparer.
    call("work/finish", seen=seen())
    assert len(call("combining/pairings", id=id, typed="")) == 100
    other = call("combining/pairings", id=id, typed=str(TICKETS // 4 + 1))[0]["other"]
    call("combining/combine", seen_kept=seen(), seen_other=other["version"])
    assert len(call("waiting_room/tickets")) == TICKETS - 1

    number = {"was": TICKETS, "now": TICKETS}
    call("intake/amend", id=id, ticks={"ticked": topics[1:2]}, number=number)
    assert call("shifts/warnings", id=preparer) == [f"Ticket {TICKETS} will go back in the queue."]
    assert call("shifts/account_warning", id=preparer) is None
    call("shifts/set_duty", id=preparer, duty="former")
    call("shifts/end_day", on_duty=[each for each in volunteers if each != preparer])
    call("work/withdraw", seen=seen())
    assert call("intake/earlier", ticket=other["ticket"])["ticket"] == TICKETS
    earlier = call("intake/earlier", ticket=TICKETS)
    slip = {"ticket": TICKETS, "topics": topics[:1]}
    assert call("intake/check_in_again", seen=earlier["version"], client="same", slip=slip) == id


with running():
    use_the_clinic(*fill_the_clinic())
