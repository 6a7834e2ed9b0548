"""No name changes how the words and the address beside it read."""
import datetime
import random
import re
import tempfile

from built_server import running_server
from chromium import open_tab

FRACTIONS, LIMITS, UNLINKED = 1, 20, 31
TODAY = datetime.date.today()

# Digits take their direction from what comes before them, so this is the easiest kind to garble.
EMAIL = "1_2@example.com"

# A drawn name has none of the app's own characters, so the two can be told apart on a screen.
VISIBLE = "αβγאל\U0001e900٣（）"
MARKS, OPENERS, CLOSERS = "\u200e\u200f\u061c", "\u202a\u202b\u202d\u202e\u2066\u2067\u2068", "\u202c\u2069"
BREAKS = " \n\x1c\x85\u2029"


def rename(person, name):
    person.call("account/rename", change={"was": person.call("account/my_name"), "now": name})


def rename_skill(lead, skill, name):
    details = lead.call("skills/one", id=skill)["details"]
    lead.call("skills/update", id=skill, change={"was": details, "now": details | {"name": name}})


def expect_drawn(tab, address, *wanted):
    drawn = [line for _, line in tab.lines(address)]
    for words in wanted:
        assert words.replace(" ", "") in "".join(drawn), (address, words, drawn)


def check_person(tab, person, screens, name, drawn_as):
    rename(person, name)
    label = f"{drawn_as} ({EMAIL})"
    subtitle = f"Every report filed by {label}, traced down to its deepest shaky skills."
    expect_drawn(tab, screens["gaps"], subtitle, f"Everyone {label}")
    expect_drawn(tab, screens["report"], f"reported by {label}")
    expect_drawn(tab, screens["history"], f"{drawn_as} {EMAIL}")
    expect_drawn(tab, screens["people"], f"{drawn_as} Lead {EMAIL}")


def drawn_names():
    yield from ["ל", "\U0001e900", "\u200f", "\u202e", "\u2069\u202e", "\u2029\u202e", "\u2067\u202e\u202c"]
    yield from ["\u202e" * 39, "\u2067\u202e" * 19]
    rng = random.Random(1)
    for _ in range(12):
        kinds = rng.choices([VISIBLE, MARKS, OPENERS, CLOSERS, BREAKS], [4, 1, 4, 2, 1], k=rng.randrange(1, 12))
        yield "".join(rng.choice(kind) for kind in kinds)


def apart_from_order_in_names(line):
    return re.sub(f"[{VISIBLE}]+", lambda name: "".join(sorted(name[0])), line)


def check_every_line(tab, lead, screens, name):
    rename(lead, f"α{name}{name}")
    for letter, skill in zip("αβγ", [FRACTIONS, UNLINKED, LIMITS]):
        rename_skill(lead, skill, letter + name)

    refusals = [
        lead.call("skills/link", 400, id=FRACTIONS, prerequisite=LIMITS),
        lead.call("skills/add", 400, details={"name": f"α{name}", "strand": "algebra"}),
        lead.call("calendar/add_refresher", 400, id=FRACTIONS, day=str(TODAY)),
        lead.call("calendar/set_start", 400, id=FRACTIONS, day={"was": None, "now": str(TODAY)}),
        lead.call("reports/file", 400, held={"topic": FRACTIONS, "day": str(TODAY), "marks": []}),
    ]
    lines = [line for address in screens.values() for line in tab.lines(address)]
    lines += tab.lines("/account", also=[refusal["message"] for refusal in refusals])
    garbled = {
        drawn for written, drawn in lines if apart_from_order_in_names(drawn) != apart_from_order_in_names(written)
    }
    assert not garbled, (ascii(name), garbled)


with tempfile.TemporaryDirectory() as folder:
    with running_server(f"{folder}/data", EMAIL) as lead, open_tab(lead) as tab:
        lead.call("starter_map/load")
        assert lead.call("skills/add", details={"name": "Unlinked", "strand": "algebra"}) == UNLINKED
        session = {"topic": LIMITS, "day": str(TODAY), "marks": [[FRACTIONS, "shaky"], [UNLINKED, "shaky"]]}
        [report, *_] = [lead.call("reports/file", held=session) for _ in range(12)]
        lead.call("calendar/add_refresher", id=FRACTIONS, day=str(TODAY))
        lead.call("calendar/set_start", id=LIMITS, day={"was": None, "now": str(TODAY + datetime.timedelta(9))})
        [filer] = lead.call("filers/list", chosen=None)
        screens = {
            "gaps": f"/?filed_by={filer['id']}",
            "plan": "/plan",
            "history": "/reports",
            "report": f"/reports/{report}",
            "correction": f"/reports/{report}/correct",
            "map": "/skills",
            "skill": f"/skills/{FRACTIONS}",
            "people": "/people",
        }

        for name in drawn_names():
            check_every_line(tab, lead, screens, name)

        for ending in ["\u202e", "\u2069\u202e", "\u2067"]:
            check_person(tab, lead, screens, f"A (a@example.com){ending}", drawn_as="A (a@example.com)")

        # A name's own order is left as it is.
        check_person(tab, lead, screens, "ليلى حسن", drawn_as="ليلى حسن"[::-1])
        check_person(tab, lead, screens, "דוד לוי Levi", drawn_as="דוד לוי"[::-1] + " Levi")
        check_person(tab, lead, screens, "\u202bדוד לוי Levi\u202c", drawn_as="Levi " + "דוד לוי"[::-1])
