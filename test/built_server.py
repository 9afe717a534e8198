"""What the scripts share: starting the built server, and calling it as a page would."""
import contextlib
import http.client
import json
import os
import re
import subprocess
import time
import uuid

SUPERVISOR, PASSWORD = "sue@example.com", "a-password"


class Client:
    """One person's browser, which keeps its cookie when the server restarts."""

    cookie = ""

    def post(self, path, **arguments):
        headers = {
            "content-type": "application/json",
            "origin": os.environ["URL"].rstrip("/"),
            "cookie": self.cookie,
            "idempotency-key": str(uuid.uuid4()),
        }
        connection = http.client.HTTPConnection("127.0.0.1", os.environ["PORT"])
        with contextlib.closing(connection):
            connection.request("POST", f"/_calls/{path}", json.dumps(arguments), headers)
            reply = connection.getresponse()
            if cookies := reply.headers.get_all("set-cookie"):
                self.cookie = "; ".join(cookie.split(";")[0] for cookie in cookies)
            return reply.status, reply.read().decode()

    def call(self, path, **arguments):
        status, body = self.post(path, **arguments)
        assert status == 200, (path, status, body)
        return json.loads(body)


def signed_in(email):
    client = Client()
    client.call("account/sign_in", email=email, password=PASSWORD)
    return client


def wait_for(what, attempt):
    for _ in range(300):
        with contextlib.suppress(ConnectionRefusedError):
            if found := attempt():
                return found
        time.sleep(0.1)
    raise TimeoutError(what)


@contextlib.contextmanager
def server():
    """Runs the built program, which prints its mail in server.log, and signs the supervisor in."""
    settings = {"ADMIN_EMAIL": SUPERVISOR, "ADMIN_PASSWORD": PASSWORD, "SMTP": "log"}
    with open("server.log", "a") as log:
        process = subprocess.Popen(
            [os.environ["PROGRAM"]], env=os.environ | settings, stdout=log, stderr=log
        )
    try:
        yield wait_for("the server to start", lambda: signed_in(SUPERVISOR))
    finally:
        process.kill()
        process.wait()


def mailed_codes():
    with open("server.log") as log:
        return re.findall(r"/reset#([\w.-]+)", log.read())


def invite_guardian(supervisor, number):
    """Returns the guardian's id, and their browser once they've followed the link and signed in."""
    email, sent = f"parent{number}@example.com", len(mailed_codes())
    supervisor.call("people/invite", name=f"Parent {number}", email=email, role="guardian")
    [code] = wait_for("an invitation", lambda: mailed_codes()[sent:])
    Client().call("reset/set_password", code=code, password=PASSWORD)
    [person] = [each for each in supervisor.call("people/list") if each["email"] == email]
    return person["id"], signed_in(email)


def clock(minute):
    return f"{minute // 60:02}:{minute % 60:02}:00"
