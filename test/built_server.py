"""What the scripts share: starting the built server, and counting its totals separately."""
import collections
import concurrent.futures
import contextlib
import datetime
import functools
import http.client
import json
import os
import random
import socket
import subprocess
import sys
import time

EMAIL, PASSWORD = "lead@example.com", "a-long-test-password"

# A read holds up the other callers on its core. This leaves room for a slow machine.
MOST_SECONDS = 3


class Lead:
    def __init__(self, port, email):
        self.port, self.cookie = port, ""
        self.call("account/sign_in", email=email, password=PASSWORD)

    def call(self, export, status=200, **arguments):
        with contextlib.closing(http.client.HTTPConnection("127.0.0.1", self.port, timeout=60)) as link:
            headers = {"content-type": "application/json", "cookie": self.cookie}
            link.request("POST", f"/_calls/{export}", json.dumps(arguments), headers)
            reply = link.getresponse()
            body = reply.read()
        assert reply.status == status, (export, reply.status, body)
        self.cookie = reply.getheader("set-cookie", self.cookie).split(";")[0]
        return json.loads(body or "null")

    def timed(self, export, **arguments):
        start = time.monotonic()
        result = self.call(export, **arguments)
        seconds = time.monotonic() - start
        print(f"{export} took {1000 * seconds:.0f} ms")
        assert seconds < MOST_SECONDS, f"{export} took {seconds:.1f} s"
        return result


@contextlib.contextmanager
def running_server(data, email=EMAIL):
    port = int(os.environ["PORT"])
    settings = {"DATA": data, "ADMIN_EMAIL": email, "ADMIN_PASSWORD": PASSWORD}
    server = subprocess.Popen([sys.argv[1]], env=os.environ | settings, stderr=subprocess.DEVNULL)
    try:
        wait_for(port)
        yield Lead(port, email)
    finally:
        server.kill()
        server.wait()


def wait_for(port):
    for _ in range(600):
        with contextlib.suppress(OSError), socket.create_connection(("127.0.0.1", port)):
            return
        time.sleep(0.1)
    sys.exit("the server didn't start")


def made_up_sessions(skills, count):
    rng = random.Random(1)
    topics = [skill["id"] for skill in skills if skill["details"]["strand"] == "calculus"]
    for _ in range(count):
        topic = rng.choice(topics)
        ticked = rng.sample([skill["id"] for skill in skills if skill["id"] != topic], rng.randrange(9))
        day = datetime.date.today() - datetime.timedelta(days=rng.randrange(1, 360))
        marks = [[skill, rng.choice(["shaky", "solid"])] for skill in ticked]
        yield {"topic": topic, "day": str(day), "marks": marks}


def file_each(lead, sessions):
    with concurrent.futures.ThreadPoolExecutor(8) as senders:
        list(senders.map(lambda held: lead.call("reports/file", held=held), sessions))


def file_reports(lead, skills, count):
    sessions = list(made_up_sessions(skills, count))
    file_each(lead, sessions)
    return sessions


def roots_of(skills, sessions):
    builds_on = {skill["id"]: skill["builds_on"] for skill in skills}

    @functools.cache
    def beneath(skill):
        return set(builds_on[skill]).union(*[beneath(lower) for lower in builds_on[skill]])

    for skill in builds_on:  # From the foundations up, so that the recursion stays shallow.
        beneath(skill)

    for session in sessions:
        shaky = {skill for skill, mark in session["marks"] if mark == "shaky"}
        yield {skill for skill in shaky if shaky.isdisjoint(beneath(skill))}


def expected_flows(skills, sessions):
    traced = zip(sessions, roots_of(skills, sessions))
    return collections.Counter((session["topic"], root) for session, roots in traced for root in roots)


def check_totals(lead, skills, sessions):
    """If one person filed them all, that person's figures are everyone's."""
    overview = lead.timed("gaps/overview", period="ever", topic=None)
    check_overview(overview, skills, sessions)
    [filer] = lead.timed("filers/list", chosen=None)
    assert overview_of(lead, filer) == overview


def overview_of(lead, filer):
    return lead.timed("gaps/of_person", period="ever", topic=None, filed_by=filer["id"])["overview"]


def check_overview(overview, skills, sessions):
    flows = expected_flows(skills, sessions)
    assert overview["sessions"] == len(sessions)
    assert flows == {
        (tally["topic"], root["skill"]): root["sessions"]
        for tally in overview["topics"]
        for root in tally["roots"]
    }

    helped = collections.Counter(root for _, root in flows.elements())
    ranking = sorted(helped.items(), key=lambda pair: (-pair[1], pair[0]))
    assert ranking == [(row["skill"], row["sessions"]) for row in overview["ranking"]]
