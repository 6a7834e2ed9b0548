"""One tutor's reports, however many skills they tick, mustn't stall everyone's screens."""
import concurrent.futures
import datetime
import tempfile
import time

from built_server import running_server

SKILLS, REPORTS = 500, 3_000
MOST_SECONDS = 3

with tempfile.TemporaryDirectory() as folder, running_server(f"{folder}/data") as lead:
    for number in range(1, SKILLS + 1):
        lead.call("skills/add", details={"name": f"Skill {number}", "strand": "calculus"})
        if number > 1:
            lead.call("skills/link", id=number, prerequisite=number - 1)

    marks = [[skill, "shaky"] for skill in range(1, SKILLS)]
    held = {"topic": SKILLS, "day": str(datetime.date.today()), "marks": marks}
    with concurrent.futures.ThreadPoolExecutor(8) as senders:
        list(senders.map(lambda _: lead.call("reports/file", held=held), range(REPORTS)))

    start = time.monotonic()
    lead.call("gaps/overview", period="term", topic=None)
    seconds = time.monotonic() - start
    assert seconds < MOST_SECONDS, f"the overview took {seconds:.1f} s"
