#!/usr/bin/env python3
"""Runs a large club's day through the built server, restarts it, and compares every diary with a
minute-by-minute model, as its own guardian reads it and as the supervisor does. The moments are of
the greatest length that's allowed, and a third are only for the tagged children's families."""
import pathlib
import random
import re
import time

from built_server import clock, invite_guardian, server, wait_for

CHILDREN, GROUPS, GUARDIANS, MOMENTS, MAX_CHARACTERS = 300, 30, 10, 450, 1000
DATE, UNRELEASED_DATE = "2020-02-01", "2020-02-02"
OPENS, CLOSES = 9 * 60, 15 * 60


def answering(child, from_group, left, answer):
    """An arrival from a form that asked about that group's leaving."""
    question = {"leaving": {"group_id": from_group, "at": clock(left)}, "answer": answer}
    return {"child_id": child, "from_group_id": from_group, "question": question}


def note_day(staff, child, groups):
    """Returns the child's group at each minute. The switches are noted in no particular order."""
    chart = {}
    switches = []
    for minute in random.sample(range(OPENS, CLOSES), 3):
        group = random.choice([other for other in groups if other not in chart.values()])
        arrival = {"child_id": child, "from_group_id": chart.get(minute)}
        staff.call("attendance/join", date=DATE, group_id=group, at=clock(minute), arrivals=[arrival])
        until = min([later for later in switches if later > minute], default=CLOSES)
        chart.update({each: group for each in range(minute, until)})
        switches.append(minute)

    # They leave one of those groups early, and are in none until their next switch.
    minute = random.choice([each for each in chart if each not in switches])
    group = chart[minute]
    staff.call("attendance/leave", date=DATE, group_id=group, at=clock(minute), child_ids=[child])
    planned = [each for each, where in chart.items() if where == group]
    chart = {each: where for each, where in chart.items() if where != group or each < minute}

    # Another group may then note that the child came to them before that leaving.
    if answer := random.choice([None, "left_then", "stayed_on"]):
        at = random.randrange(min(planned), minute)
        other = random.choice([each for each in groups if each not in chart.values()])
        arrivals = [answering(child, group, minute, answer)]
        staff.call("attendance/join", date=DATE, group_id=other, at=clock(at), arrivals=arrivals)
        until = minute if answer == "left_then" else max(planned) + 1
        chart.update({each: other for each in range(at, until)})
    return chart


def write_moment(staff, serial, charts, groups):
    """Tags a child who was there, if anyone was, and another who may have been anywhere."""
    group, minute = random.choice(groups), random.randrange(OPENS, CLOSES, 5)
    present = [number for number, chart in enumerate(charts) if chart.get(minute) == group]
    tagged = [random.choice(present or range(CHILDREN)), random.randrange(CHILDREN)]
    opening = f"@Kid{tagged[0]} met @Kid{tagged[1]}"
    ending = f" in moment {serial} ".ljust(MAX_CHARACTERS - len(opening), "é")
    is_ticked = serial % 3 == 0
    writing = {"at": clock(minute), "kind": "skiing", "text": opening + ending}
    writing["is_only_for_tagged"] = is_ticked
    staff.call("moments/add", date=DATE, group_id=group, writing=writing)
    return minute, group, tagged, ending, is_ticked


def note_unreleased_day(staff, children, groups):
    """Has everyone in one group, and gives every group a moment that no family may read yet."""
    arrivals = [{"child_id": child} for child in children]
    day = {"date": UNRELEASED_DATE}
    staff.call("attendance/join", **day, group_id=groups[0], at=clock(OPENS), arrivals=arrivals)
    for group in groups:
        writing = {"at": clock(12 * 60), "kind": "rest", "text": "Not released."}
        staff.call("moments/add", **day, group_id=group, writing=writing)


def switch_everyone(staff, children, groups):
    """Moves the whole club on the unreleased day, in one join that has a question for each child."""
    day = {"date": UNRELEASED_DATE}
    staff.call("attendance/leave", **day, group_id=groups[0], at=clock(CLOSES), child_ids=children)
    answers = {child: random.choice(["left_then", "stayed_on"]) for child in children}
    arrivals = [answering(child, groups[0], CLOSES, answers[child]) for child in children]
    join = day | {"group_id": groups[1], "at": clock(13 * 60)}
    unanswered = answering(children[-1], groups[0], CLOSES, None)
    status, body = staff.post("attendance/join", **join, arrivals=arrivals[:-1] + [unanswered])
    assert status == 400 and f"Kid{CHILDREN - 1} Frei" in body, (status, body)

    started = time.monotonic()
    staff.call("attendance/join", **join, arrivals=arrivals)
    print(f"The whole club's switch took {(time.monotonic() - started) * 1000:.0f} ms.")
    for row in staff.call("days/sheet", **day)["children"]:
        last_left = clock(CLOSES) if answers[row["id"]] == "left_then" else None
        assert [stay.get("left") for stay in row["itinerary"]["stays"]] == [join["at"], last_left]


def expected_story(number, chart, moments):
    def phrase(tagged):
        return "own_name" if tagged == number else "friend"

    story = []
    for minute, group, tagged, ending, is_ticked in sorted(moments, key=lambda moment: moment[0]):
        if chart.get(minute) == group and number in (tagged if is_ticked else range(CHILDREN)):
            phrases = [phrase(tagged[0]), {"words": " met "}, phrase(tagged[1]), {"words": ending}]
            story.append((clock(minute), group, phrases, is_ticked))
    return story


def expected_quote(story):
    """The first moment about the child, or else the first of all, among those that are shared."""
    shared = [phrases for _, _, phrases, is_ticked in story if not is_ticked]
    return next(iter([phrases for phrases in shared if "own_name" in phrases] + shared), None)


def check_diary(reader, child, story):
    diary = reader.call("diaries/read", child_id=child, date=DATE)
    found = [
        (entry["at"], chapter["group"]["id"], entry["phrases"], entry["is_only_for_tagged"])
        for chapter in diary["chapters"]
        for entry in chapter["entries"]
    ]
    assert found == story, (found, story)


def check_counts(sheet, stories):
    found = {row["id"]: (row["moment_count"], row["mention_count"]) for row in sheet["children"]}
    expected = {
        child: (len(story), sum("own_name" in phrases for _, _, phrases, _ in story))
        for child, story in stories.items()
    }
    assert found == expected
    assert {mentions > 0 for _, mentions in expected.values()} == {True, False}


def check_family(guardian, own, stories):
    """They read their own children's released day. Any other child might as well not exist."""
    shelves = guardian.call("diaries/mine")
    covers = {
        shelf["child_id"]: [(cover["date"], cover["moment_count"]) for cover in shelf["covers"]]
        for shelf in shelves
    }
    assert covers == {child: [(DATE, len(stories[child]))] for child in own}
    for shelf in shelves:
        quoted = shelf["covers"][0].get("highlight")
        assert (quoted and quoted["phrases"]) == expected_quote(stories[shelf["child_id"]])
    for child in own:
        check_diary(guardian, child, stories[child])
        assert guardian.post("diaries/read", child_id=child, date=UNRELEASED_DATE)[0] == 404

    for_nobody = guardian.post("diaries/read", child_id="nobody", date=DATE)
    assert for_nobody[0] == 404
    for child in random.sample([other for other in stories if other not in own], 20):
        assert guardian.post("diaries/read", child_id=child, date=DATE) == for_nobody


def mailed_parents():
    log = pathlib.Path("server.log").read_text()
    return sorted(int(n) for n in re.findall(r'parent(\d+)@example.com": "Your diary', log))


def release_by_stages(supervisor, guardians, groups, groups_of):
    """Releases groups and takes some back, until all are released. `groups_of` has each child's."""
    released, were_open, due_mails = set(), set(), []
    parent_of = {child: n % GUARDIANS for n, child in enumerate(groups_of)}
    stages = [
        ("release", groups[:15], {"sends_mail": True}),
        ("release", groups[15:16], {"sends_mail": True}),
        ("take_back", groups[:1], {}),
        ("release", groups[16:], {"sends_mail": False}),
        ("take_back", groups[1:], {}),
        ("release", groups, {"sends_mail": True}),
    ]
    for call, chosen, options in stages:
        released ^= set(chosen)
        now_open = {child for child, needed in groups_of.items() if needed <= released}
        revisions = supervisor.call("days/sheet", date=DATE)["revisions"]
        seen = {
            "groups": [{"id": group, "revision": revisions[group]} for group in chosen],
            "child_ids": list(now_open ^ were_open),
        }
        started = time.monotonic()
        supervisor.call(f"releases/{call}", date=DATE, seen=seen, **options)
        print(f"A {call} of {len(chosen)} groups took {(time.monotonic() - started) * 1000:.0f} ms.")

        shelves = [shelf for _, guardian in guardians for shelf in guardian.call("diaries/mine")]
        assert {shelf["child_id"] for shelf in shelves if shelf["covers"]} == now_open
        if options.get("sends_mail"):
            due_mails += {parent_of[child] for child in now_open - were_open}
        wait_for("just the mails that are due", lambda: mailed_parents() == sorted(due_mails))
        were_open = now_open


def main():
    random.seed(1)
    with server() as supervisor:
        guardians = [invite_guardian(supervisor, n) for n in range(GUARDIANS)]
        groups = [
            supervisor.call("groups/add", details={"name": f"Group {n}", "color": "red"})
            for n in range(GROUPS)
        ]
        children = []
        for n in range(CHILDREN):
            guardian_id, _ = guardians[n % GUARDIANS]
            details = {"first_name": f"Kid{n}", "last_name": "Frei", "guardian_ids": [guardian_id]}
            children.append(supervisor.call("children/add", details=details))
        charts = [note_day(supervisor, child, groups) for child in children]
        moments = [write_moment(supervisor, n, charts, groups) for n in range(MOMENTS)]
        note_unreleased_day(supervisor, children, groups)
        switch_everyone(supervisor, children, groups)

    stories = {child: expected_story(n, charts[n], moments) for n, child in enumerate(children)}
    with server() as supervisor:
        started = time.monotonic()
        sheet = supervisor.call("days/sheet", date=DATE)
        print(f"The day's sheet took {(time.monotonic() - started) * 1000:.0f} ms.")
        check_counts(sheet, stories)
        for (_, guardian), child in zip(guardians, children):
            assert guardian.post("diaries/read", child_id=child, date=DATE)[0] == 404

        groups_of = {child: set(chart.values()) for child, chart in zip(children, charts)}
        release_by_stages(supervisor, guardians, groups, groups_of)
        for n, (_, guardian) in enumerate(guardians):
            check_family(guardian, children[n::GUARDIANS], stories)
        for child in children:
            check_diary(supervisor, child, stories[child])


main()
