"""Fills the built server's map as deep as it can go, and checks its refusals and its totals."""
import tempfile

from built_server import check_totals, file_reports, running_server

SKILLS, REPORTS = 500, 10_000


def details(number):
    return {"name": f"Skill {number}", "strand": "calculus" if number > SKILLS - 50 else "algebra"}


with tempfile.TemporaryDirectory() as folder:
    with running_server(f"{folder}/data") as lead:
        # Each skill builds on the second and third before it, so there are too many paths to try.
        for number in range(1, SKILLS + 1):
            assert lead.call("skills/add", details=details(number)) == number
            for lower in range(max(1, number - 3), number - 1):
                lead.call("skills/link", id=number, prerequisite=lower)

        refusal = lead.call("skills/add", status=400, details=details(SKILLS + 1))
        assert refusal["message"].startswith("The map is full."), refusal
        refusal = lead.call("skills/link", status=400, id=1, prerequisite=SKILLS)
        assert refusal["message"].startswith("That would make a circle"), refusal

        skills = lead.call("skills/list")
        assert len(skills) == SKILLS
        sessions = file_reports(lead, skills, REPORTS)
        check_totals(lead, skills, sessions)
        assert lead.timed("report_list/page", query={})["total"] == REPORTS
        lead.timed("evidence/about", id=1)
        lead.timed("missing_links/list")

    with running_server(f"{folder}/data") as lead:
        assert lead.call("skills/list") == skills
