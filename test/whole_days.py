#!/usr/bin/env python3
"""Starts the built server on data that was saved by the last build that released only whole days.
Nor could its moments be only for the tagged children's families.

On the released day, Mia is in Foxes 09:00–13:00 and Owls 13:00–15:00, Leo in Foxes, Zoe in Owls and
Ida in Bears. Racers had no child. Each group has a moment at 11:00 and at 14:00. On the day before,
which isn't released, Mia is in Foxes. The three guardians have Mia, Leo and Zoe, and Ida."""
import pathlib
import tarfile
import time

from built_server import clock, server, signed_in

DATE, DAY_BEFORE = "2020-02-02", "2020-02-01"
DIARIES = {
    ("Mia", DATE): "Foxes at 11. Owls at 14.",
    ("Leo", DATE): "Foxes at 11. Foxes at 14.",
    ("Zoe", DATE): "Owls at 11. Owls at 14.",
    ("Ida", DATE): "Bears at 11. Bears at 14.",
}


def open_diaries(guardians):
    found = {}
    for guardian in guardians:
        for shelf in guardian.call("diaries/mine"):
            for cover in shelf["covers"]:
                diary = guardian.call("diaries/read", child_id=shelf["child_id"], date=cover["date"])
                entries = [entry for chapter in diary["chapters"] for entry in chapter["entries"]]
                words = " ".join(entry["phrases"][0]["words"] for entry in entries)
                assert not any(entry["is_only_for_tagged"] for entry in entries)
                assert (cover["moment_count"], cover["highlight"]) == (len(entries), entries[0])
                found[shelf["first_name"], cover["date"]] = words
    return found


def main():
    with tarfile.open(pathlib.Path(__file__).with_suffix(".tar.gz")) as saved:
        saved.extractall()

    with server() as supervisor:
        guardians = [signed_in(f"parent{n}@example.com") for n in range(3)]
        assert open_diaries(guardians) == DIARIES
        sheet = supervisor.call("days/sheet", date=DATE)
        foxes, owls, bears, racers = [group["id"] for group in sheet["groups"]]
        assert sheet["released_by"] == dict.fromkeys([foxes, owls, bears], "Supervisor")
        assert {moment["writing"]["is_only_for_tagged"] for moment in sheet["moments"]} == {False}
        assert sheet["waiting_days"] == [DAY_BEFORE]
        writing = {"at": clock(15 * 60), "text": "Nobody came."}
        supervisor.call("moments/add", date=DATE, group_id=racers, writing=writing)

        [ida] = [row["id"] for row in sheet["children"] if row["name"]["first_name"] == "Ida"]
        seen = {"groups": [{"id": bears, "revision": sheet["revisions"][bears]}], "child_ids": [ida]}
        [parent] = [each for each in supervisor.call("people/list") if each["name"] == "Parent 0"]
        supervisor.call("people/set_role", id=parent["id"], role="instructor")
        instructor = guardians[0] = signed_in(parent["email"])
        status, body = instructor.post("releases/take_back", date=DATE, seen=seen)
        assert status == 403 and "Only a supervisor" in body, (status, body)
        supervisor.call("releases/take_back", date=DATE, seen=seen)

    # A second start doesn't release Bears again.
    with server():
        assert open_diaries(guardians) == {key: DIARIES[key] for key in DIARIES if key[0] != "Ida"}
        time.sleep(1)
    assert "Your diary for" not in pathlib.Path("server.log").read_text()


main()
