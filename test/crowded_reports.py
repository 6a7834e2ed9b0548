"""One tutor's reports, however many skills they tick, mustn't stall everyone's screens."""
import datetime
import tempfile

from built_server import check_totals, file_each, running_server
from plain_plan import check_plan, fill_calendar

SKILLS, REPORTS = 500, 3_000
TODAY = datetime.date.today()

# What each skill builds on. In the first map a report has one root, and in the others hundreds.
MAPS = {
    "a ladder": lambda skill: [skill - 1] if skill > 1 else [],
    "a broom": lambda skill: [min(skill - 1, 250)] if skill > 1 else [],
    "no links": lambda skill: [],
}


def crowded_session(number):
    """Ticks every skill but the topic as shaky, or else the upper half of them."""
    topic, lowest = number // 2 % SKILLS + 1, 1 if number % 2 else 251
    marks = [[skill, "shaky"] for skill in range(lowest, SKILLS + 1) if skill != topic]
    return {"topic": topic, "day": str(TODAY - datetime.timedelta(days=number % 3)), "marks": marks}


for name, builds_on in MAPS.items():
    print(f"With {name}:")
    with tempfile.TemporaryDirectory() as folder, running_server(f"{folder}/data") as lead:
        for skill in range(1, SKILLS + 1):
            lead.call("skills/add", details={"name": f"Skill {skill}", "strand": "calculus"})
            for lower in builds_on(skill):
                lead.call("skills/link", id=skill, prerequisite=lower)

        starts = {topic: topic % 366 + 1 for topic in range(1, SKILLS + 1)}
        refreshers = {1: [-1], 251: [100]}
        fill_calendar(lead, starts, refreshers)
        sessions = [crowded_session(number) for number in range(REPORTS)]
        file_each(lead, sessions)

        check_totals(lead, lead.call("skills/list"), sessions)
        assert lead.timed("report_list/page", query={})["total"] == REPORTS
        assert len(lead.timed("refreshers/effects", id=1)) == 1
        check_plan(lead, lead.call("skills/list"), sessions, starts, refreshers)
        lead.timed("evidence/about", id=1)
        lead.timed("missing_links/list")
