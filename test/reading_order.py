"""No name changes how the words and the address beside it read."""
import datetime
import tempfile

from built_server import running_server
from chromium import open_tab

FRACTIONS, LIMITS = 1, 20


def rename(person, name):
    person.call("account/rename", change={"was": person.call("account/my_name"), "now": name})


def expect_drawn(tab, address, *wanted):
    drawn = [line for _, line in tab.lines(address)]
    for words in wanted:
        assert words.replace(" ", "") in "".join(drawn), (address, words, drawn)


def check_person(tab, b, report, name, drawn_as):
    rename(b, name)
    [filer] = b.call("filers/list", chosen=None)
    label = f"{drawn_as} (b@example.com)"
    subtitle = f"Every report filed by {label}, traced down to its deepest shaky skills."
    expect_drawn(tab, f"/?filed_by={filer['id']}", subtitle, f"Everyone {label}")
    expect_drawn(tab, f"/reports/{report}", f"reported by {label}")
    expect_drawn(tab, "/reports", drawn_as, "b@example.com")
    expect_drawn(tab, "/people", f"{drawn_as} Lead", "b@example.com")


with tempfile.TemporaryDirectory() as folder:
    with running_server(f"{folder}/data", "b@example.com") as b, open_tab(b) as tab:
        b.call("starter_map/load")
        session = {"topic": LIMITS, "day": str(datetime.date.today()), "marks": [[FRACTIONS, "shaky"]]}
        report = b.call("reports/file", held=session)

        check_person(tab, b, report, "ليلى حسن", drawn_as="ليلى حسن"[::-1])
        for ending in ["\u202e", "\u2069\u202e", "\u2067"]:
            check_person(tab, b, report, f"A (a@example.com){ending}", drawn_as="A (a@example.com)")
