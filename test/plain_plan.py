"""The plan and each refresher's effect, counted plainly from the rules in README.md and NOTES.md."""
import collections
import concurrent.futures
import datetime
import fractions
import functools
import math
import time

from built_server import roots_of

# The scripts count days from today, so they mustn't begin just before midnight in UTC.
if (until_midnight := -time.time() % 86_400) < 120:
    time.sleep(until_midnight + 1)

TODAY = datetime.datetime.now(datetime.timezone.utc).date()


def day(number):
    return str(TODAY + datetime.timedelta(days=number))


@functools.cache
def number_of(text):
    return (datetime.date.fromisoformat(text) - TODAY).days


def fill_calendar(lead, starts, refreshers):
    for topic, start in starts.items():
        lead.call("calendar/set_start", id=topic, day={"was": None, "now": day(start)})
    bookings = [(skill, number) for skill, numbers in refreshers.items() for number in numbers]
    with concurrent.futures.ThreadPoolExecutor(8) as senders:
        list(senders.map(lambda it: lead.call("calendar/add_refresher", id=it[0], day=day(it[1])), bookings))


def in_time(refresher, start):
    return start - 28 <= refresher < start


def check_plan(lead, skills, sessions, starts, refreshers):
    retired = {skill["id"] for skill in skills if skill["is_retired"]}
    coming = {topic: start for topic, start in starts.items() if start > 0 and topic not in retired}
    traced = [it for it in zip((held["topic"] for held in sessions), roots_of(skills, sessions)) if it[0] in coming]

    @functools.cache
    def is_refreshed(skill, topic):
        return any(in_time(number, coming[topic]) for number in refreshers.get(skill, []))

    def figures(chosen):
        gaps = [[is_refreshed(root, topic) for root in roots] for topic, roots in chosen if roots]
        return {"sessions": len(chosen), "with_gap": len(gaps), "helped": sum(map(any, gaps)), "covered": sum(map(all, gaps))}

    rooted, lacking = collections.defaultdict(collections.Counter), collections.defaultdict(collections.Counter)
    for topic, roots in traced:
        for root in roots:
            rooted[root][coming[topic]] += 1
            if not is_refreshed(root, topic):
                lacking[root][coming[topic]] += 1

    def reach(by_start, number):
        return sum(by_start[start] for start in range(number + 1, number + 29))

    suggestions = []
    for skill in sorted(lacking.keys() - retired):
        best = max(sorted(start - 1 for start in lacking[skill]), key=lambda it: reach(lacking[skill], it))
        suggestions.append({"skill": skill, "day": day(best), "sessions": reach(lacking[skill], best)})

    plan = lead.timed("plan/whole")
    assert plan["starts"] == [{"topic": topic, "day": day(starts[topic])} for topic in sorted(starts)]
    assert plan["total"] == figures(traced)
    assert plan["topics"] == [
        {"topic": topic, "start": day(coming[topic]), "figures": figures([it for it in traced if it[0] == topic])}
        for topic in sorted(coming)
    ]
    assert plan["refreshers"] == [
        {"skill": skill, "day": day(number), "sessions": reach(rooted[skill], number)}
        for skill in sorted(refreshers)
        for number in sorted(refreshers[skill])
    ]
    assert plan["suggestions"] == sorted(suggestions, key=lambda it: -it["sessions"])
    return plan


def percent(share):
    return math.floor(100 * share + fractions.Fraction(1, 2))


def check_effects(lead, skills, sessions, skill, days):
    effects = lead.timed("refreshers/effects", id=skill)
    assert [effect["day"] for effect in effects] == [day(number) for number in sorted(days)]
    traced = [(held["topic"], number_of(held["day"]), skill in roots) for held, roots in zip(sessions, roots_of(skills, sessions))]
    for refresher, effect in zip(sorted(days), effects):
        earlier, later = collections.defaultdict(list), collections.defaultdict(list)
        for topic, number, has_root in traced:
            if refresher - 366 <= number < refresher:
                earlier[topic].append(has_root)
            if refresher < number <= refresher + 28:
                later[topic].append(has_root)

        topics = [topic for topic in later if len(earlier[topic]) >= 5 and len(later[topic]) >= 5]
        compared = sum(len(later[topic]) for topic in topics)
        assert (effect["compared"], effect["left_out"]) == (compared, sum(map(len, later.values())) - compared)
        if topics:
            after = fractions.Fraction(sum(sum(later[topic]) for topic in topics), compared)
            before = sum(fractions.Fraction(sum(earlier[it]), len(earlier[it])) * len(later[it]) for it in topics) / compared
            sent = {side: fractions.Fraction(effect[side]["rooted"], effect[side]["sessions"]) for side in ["before", "after"]}
            assert sent["after"] == after and 0 <= sent["before"] - before < fractions.Fraction(1, 5_000_000)
            assert percent(sent["before"]) == percent(before)
    return effects
