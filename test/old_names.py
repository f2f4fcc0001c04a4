#!/usr/bin/env python3
# The archive was saved by the last version that told apostrophes apart, and let a name have a line
# break. It has the volunteers and topics below, and each volunteer is off duty and knows Wages.
import os, pathlib, shutil
from built_server import call, refusal, running

VOLUNTEERS = ["Pat O'Neil", "Pat O’Neil", "Ed\nLee"]
TOPICS = ["Wages", "Child's credit", "Child’s credit", "Farm\nincome"]


def places():
    return call("roster/list")[1:]


def edit(was, now):
    return {"was": was, "now": now}


shutil.unpack_archive(pathlib.Path(__file__).with_name("before_apostrophes.tar.gz"))
os.environ["SMTP"] = "log"
with running():
    assert [place["profile"]["name"] for place in places()] == VOLUNTEERS
    assert [topic["name"] for topic in call("topics/list")] == TOPICS
    people = dict(zip(VOLUNTEERS, (place["id"] for place in places())))
    topics = [topic["id"] for topic in call("topics/list")]

    for id, name in zip(topics, TOPICS):
        call("topics/rename", id=id, name=edit(name, name))
        for is_retired in [True, False]:
            call("topics/set_retired", id=id, is_retired=is_retired)

    for name, id in people.items():
        call("shifts/set_duty", id=id, duty="working")
        call("roster/update", id=id, ticks={"ticked": topics}, renaming=edit(name, name))

    # Each is given a return, and an invitation in their name goes to their own place.
    for number, (name, id) in enumerate(reversed(people.items()), 1):
        work = call("intake/check_in", slip={"ticket": number, "topics": topics})
        call("work/give", seen=call("details/show", id=work)["card"]["version"], to=id)
        call("people/invite", name=name, email=f"{number}@example.com", role="volunteer")
        assert [place["id"] for place in places() if place["has_account"]][0] == id
    assert [place["profile"]["name"] for place in places()] == VOLUNTEERS

    # Neither of two that match can be made more like the other, but either can be set apart.
    straight, curly = VOLUNTEERS[:2]
    for was, now in [(straight, curly), (curly, straight)]:
        said = refusal("roster/update", id=people[was], ticks={}, renaming=edit(was, now))
        assert "already on the roster" in said
    assert "already a topic" in refusal("topics/rename", id=topics[1], name=edit(*TOPICS[1:3]))
    said = refusal("people/invite", name=curly.lower(), email="pat@example.com", role="volunteer")
    assert "More than one" in said
    call("roster/update", id=people[curly], ticks={}, renaming=edit(curly, "Pat K O’Neil"))
