#!/usr/bin/env python3
"""Runs a large club's day through the built server, restarts it, and compares every diary with a
minute-by-minute model. The moments are of the greatest length that's allowed."""
import http.client
import json
import os
import random
import subprocess
import time
import uuid

CHILDREN, GROUPS, MOMENTS, MAX_CHARACTERS = 300, 25, 300, 1000
DATE = "2020-02-01"
OPENS, CLOSES = 9 * 60, 15 * 60
LOGIN = {"email": "sue@example.com", "password": "a-password"}


class Server:
    """The built program, with a supervisor signed in."""

    def __enter__(self):
        settings = {"ADMIN_EMAIL": LOGIN["email"], "ADMIN_PASSWORD": LOGIN["password"]}
        self.process = subprocess.Popen(
            [os.environ["PROGRAM"]], env=os.environ | settings, stderr=open("server.log", "a")
        )
        self.cookie = ""
        for _ in range(300):
            self.connection = http.client.HTTPConnection("127.0.0.1", os.environ["PORT"])
            try:
                self.call("account/sign_in", **LOGIN)
                return self
            except ConnectionRefusedError:
                time.sleep(0.1)
        self.__exit__()
        raise TimeoutError("the server didn't start")

    def __exit__(self, *_):
        self.process.kill()
        self.process.wait()

    def call(self, path, **arguments):
        headers = {
            "content-type": "application/json",
            "origin": os.environ["URL"].rstrip("/"),
            "cookie": self.cookie,
            "idempotency-key": str(uuid.uuid4()),
        }
        self.connection.request("POST", f"/_calls/{path}", json.dumps(arguments), headers)
        reply = self.connection.getresponse()
        body = reply.read()
        assert reply.status == 200, (path, reply.status, body)
        if cookies := reply.headers.get_all("set-cookie"):
            self.cookie = "; ".join(cookie.split(";")[0] for cookie in cookies)
        return json.loads(body)


def clock(minute):
    return f"{minute // 60:02}:{minute % 60:02}:00"


def note_switches(server, child, groups):
    """Returns the child's group at each minute. The switches are noted in no particular order."""
    chart = {}
    switches = []
    for minute in random.sample(range(OPENS, CLOSES), 3):
        group = random.choice([other for other in groups if other not in chart.values()])
        arrival = {"child_id": child, "from_group_id": chart.get(minute)}
        server.call("attendance/join", date=DATE, group_id=group, at=clock(minute), arrivals=[arrival])
        until = min([later for later in switches if later > minute], default=CLOSES)
        chart.update({each: group for each in range(minute, until)})
        switches.append(minute)
    return chart


def write_moment(server, children, groups):
    group, minute = random.choice(groups), random.randrange(OPENS, CLOSES)
    number = random.randrange(CHILDREN)
    text = f"@Kid{number} ".ljust(MAX_CHARACTERS, "é")
    writing = {"at": clock(minute), "kind": "skiing", "text": text}
    server.call("moments/add", date=DATE, group_id=group, writing=writing)
    return minute, group, children[number]


def check_diary(server, child, chart, moments):
    expected = [
        (clock(minute), group, "own_name" if tagged == child else "friend")
        for minute, group, tagged in moments
        if chart.get(minute) == group
    ]
    diary = server.call("diaries/read", child_id=child, date=DATE)
    found = [
        (entry["at"], chapter["group"]["id"], entry["phrases"][0])
        for chapter in diary["chapters"]
        for entry in chapter["entries"]
    ]
    assert found == expected, (found, expected)


def main():
    random.seed(1)
    with Server() as server:
        groups = [
            server.call("groups/add", details={"name": f"Group {n}", "color": "red"})
            for n in range(GROUPS)
        ]
        children = [
            server.call("children/add", details={"first_name": f"Kid{n}", "last_name": "Frei"})
            for n in range(CHILDREN)
        ]
        charts = {child: note_switches(server, child, groups) for child in children}
        moments = [write_moment(server, children, groups) for _ in range(MOMENTS)]

    moments.sort(key=lambda moment: moment[0])
    with Server() as server:
        started = time.monotonic()
        sheet = server.call("days/sheet", date=DATE)
        print(f"The day's sheet took {(time.monotonic() - started) * 1000:.0f} ms.")
        server.call("releases/release", date=DATE, seen_revision=sheet["revision"])
        for child in children:
            check_diary(server, child, charts[child], moments)


main()
