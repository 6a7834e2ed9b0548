"""Gives each of 500 skills all the days that it can have, and checks the plan against a plain count."""
import random
import tempfile

from built_server import file_reports, running_server
from plain_plan import check_effects, check_plan, fill_calendar

SKILLS, REPORTS = 500, 10_000
rng = random.Random(2)

# Most refreshers have passed, which leaves some sessions helped and some not.
starts = {topic: rng.randrange(-20, 367) for topic in range(1, SKILLS + 1)}
refreshers = {skill: rng.sample(range(-366, 0), 92) + rng.sample(range(367), 8) for skill in starts}

with tempfile.TemporaryDirectory() as folder:
    with running_server(f"{folder}/data") as lead:
        for number in starts:
            lead.call("skills/add", details={"name": f"Skill {number}", "strand": "calculus"})
            if number > 1:
                lead.call("skills/link", id=number, prerequisite=rng.randrange(1, number))

        sessions = file_reports(lead, lead.call("skills/list"), REPORTS)
        fill_calendar(lead, starts, refreshers)
        for number in rng.sample(sorted(starts), 50):
            lead.call("skills/set_retired", id=number, is_retired=True)

        skills = lead.timed("skills/list")
        plan = check_plan(lead, skills, sessions, starts, refreshers)
        assert 0 < plan["total"]["covered"] < plan["total"]["helped"] < plan["total"]["with_gap"]
        check_effects(lead, skills, sessions, 1, refreshers[1])

    with running_server(f"{folder}/data") as lead:
        assert lead.call("plan/whole") == plan
