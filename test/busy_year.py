"""Compares the built server's totals with a separate count, before and after a kill."""
import tempfile

from built_server import check_overview, check_totals, file_each, file_reports, overview_of, running_server
from plain_plan import check_effects, check_plan, fill_calendar

REPORTS = 10_000

with tempfile.TemporaryDirectory() as folder:
    with running_server(f"{folder}/data") as lead:
        lead.call("starter_map/load")
        skills = lead.call("skills/list")
        sessions = file_reports(lead, skills, REPORTS)
        check_totals(lead, skills, sessions)
        assert lead.timed("report_list/page", query={})["total"] == REPORTS
        by_tutor = {"sort": "tutor", "search": "lead@"}
        assert lead.timed("report_list/page", query=by_tutor)["total"] == REPORTS
        lead.timed("evidence/about", id=1)
        lead.timed("missing_links/list")

        starts = {topic: 14 * (topic - 21) for topic in range(20, 31)}
        refreshers = {1: range(-360, 40, 4), 2: [13, 70], 5: [-14], 6: [14, 100]}
        fill_calendar(lead, starts, refreshers)
        check_plan(lead, skills, sessions, starts, refreshers)
        assert any(effect["compared"] for effect in check_effects(lead, skills, sessions, 1, refreshers[1]))

    with running_server(f"{folder}/data") as lead:
        check_totals(lead, skills, sessions)

    # A second lead, who has the same name, files some of the same sessions.
    with running_server(f"{folder}/data", "another@example.com") as another:
        file_each(another, sessions[::5])
        second, first = another.timed("filers/list", chosen=None)
        check_overview(overview_of(another, first), skills, sessions)
        check_overview(overview_of(another, second), skills, sessions[::5])
        check_overview(another.timed("gaps/overview", period="ever", topic=None), skills, sessions + sessions[::5])
