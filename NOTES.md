# Notes

## Rules that must always hold
Who may see and do what:
- A visitor sees only the sign-in form. Nobody joins without an invitation from a lead.
- Nobody joins by an invitation whose sender has since been disabled or made a tutor. README.md gives the exception for invitations that have no known sender.
- A tutor sees the skill map, the totals and the plan. They file reports, and see, correct and delete their own.
- A tutor is never shown who filed any other report, by the plan or by anything else.
- A lead can do all that a tutor can. A lead also sees every report and who filed it, and can delete one, but can't put words in a tutor's mouth by changing it.
- Only a lead changes skills, prerequisites and the plan, or invites and disables people.

The map:
- No skill builds on itself, directly or through any number of others. A link that would close a circle is refused.
- A skill is never removed, so no report or link loses its meaning.

Reports:
- A report can't name a student. It has a topic, a day and ticks, and nowhere to type.
- No skill is both shaky and solid in one report, or ticked twice.
- A shaky skill is a root only when that session has no shaky skill beneath it.
- A root counts once for a session, however many paths lead to it.
- A session with a shaky skill always has a root, so no trouble goes uncounted.
- No refresher is ranked above one that would help more sessions.
- With a person chosen under "Filed by", the figures count each of their reports on that topic and period once, and nobody else's. With Everyone chosen, they count everyone's.

The plan:
- No session is counted as helped or covered by a refresher that isn't in time for its topic, which means 1 to 28 days before its start.
- No session is counted twice in one figure.
- If no compared topic's share changed, Before equals After.

The screens:
- No name changes how the address or the words beside it read.
- An open first screen shows the same "Set for" as a new one, within a minute of midnight in UTC.
- A highlight in the flows, and its figures, belong to the topic or root that the keyboard or the pointer is on.
- No name, lesson or quick check that the app accepts makes a screen wider than a phone.

## Other rules that a user would notice
- A session's topic is a skill in the Calculus strand. Another calculus skill can be its root, but the topic itself can't be ticked. If a ticked skill is chosen as the topic, its tick comes back when another is chosen.
- Any skill but the topic may be ticked, even one that the map doesn't have beneath it, and it counts like any other. So a later skill can be a root of an earlier topic.
- A solid skill hides nothing. If a student is shaky on the chain rule, solid on the power rule and shaky on fractions, the root is fractions.
- Every report is traced by today's map, so changing a link can change an old figure.
- The ranking credits a refresher with every session that has its skill as a root, even one that has other roots too.
- A report with nothing shaky counts as a session with no gap.
- A new report's day starts as the tutor's own today when they begin it, however long the form has been open.
- A session's day can't be over 366 days ago, or later than today is anywhere on Earth.
- The totals cover the last 4 weeks, the last 12 or all time. A week is seven days, counted back from today in UTC. The skill map, a skill's screen and the suggested links use 12 weeks.
- "Filed by" offers a lead each person who has a saved report of any date, whatever their role and even if they're disabled, by name and then by address. It offers a tutor only themselves, once they have a report. Whoever is chosen stays in the list while they're chosen, even with no report.
- The choice is in the first screen's address, and a topic's link in the flows keeps it. The plan, the map and a skill's screen always use everyone's reports.
- A tutor who opens an address that chooses someone else is refused, in the same words whoever that is. So is a lead's open screen once they're made a tutor. A lead whose address chooses nobody who exists is told that there's no such person.
- Refreshers that would help as many sessions share a place, and are listed in the order that their skills were added.
- A retired skill keeps its place and its figures in the ranking. Its row says "Retired", and so does "Most common root" when it names that skill.
- A column of the flow diagram has up to 11 bars. If it needs more, the last stands for all the rest, and its ribbons count a session once for each of its roots there. Pointing at it lights its ribbons, and changes no figure. A highlight ends when its topic or root joins that bar or leaves the diagram.
- The map has up to 500 skills, including retired ones.
- A skill can't be added under another's name or renamed to it, even if that one is retired. Two names are the same if they match, ignoring case, once each run of white space is read as one space and the ends are trimmed. A name is saved as it was typed, and a skill may be renamed to another spacing of its own.
- A row of the map's drawing has up to 16 skills. If more are at one depth, they take several rows. A link goes between the boxes of the rows that it crosses.
- The page doesn't offer a retired skill for new reports or as a prerequisite, but it keeps its links and still counts, and its own prerequisites can be changed. A correction still offers what its report has. The server refuses a new report on a retired topic, and accepts a tick on a retired skill or a new link to one.
- The starter map can only be loaded into an empty map. It brings no reports.
- A link is suggested once a skill has been shaky in two sessions on a topic that it isn't beneath, unless that would close a circle. The six best supported are shown.
- The page asks before a link, Back or a reload drops an unsaved report, correction, skill or day in the plan, and before Escape or a click outside closes a dialog that has been changed.
- The history's search looks in topics and roots, and for a lead, in tutors' names and email addresses too.
- People may share a name, and change their own. So wherever a lead is shown who filed a report, that account's address is with the name, even if it's disabled. Sorting by tutor goes by name and then by address.
- A person's or a skill's name may be in any script, and is saved as it was typed. Its direction, and any invisible character that changes that, go no further than the name.
- A long word wraps. A closed choice and the flows' labels may cut a long name short, and the line under the first screen's heading still has the chosen person's whole name and address. A run that a browser can't break, such as one syllable of 100 letters, is cut off at the screen's edge.
- A disabled tutor's reports still count.
- There may be several leads. A lead can make someone else a lead, and can demote or disable another, but not themselves.
- An invitation belongs to the lead who sent it last. When a lead is disabled or made a tutor, each of theirs that hasn't been accepted is withdrawn in the same step, whatever its role, and even if it has expired or is disabled. Enabling or promoting them brings none back.
- The lead who does that is shown the withdrawn addresses, if any, beneath that person's row until they leave People.
- When a lead is made a tutor or disabled, their open screens drop what was only for leads.

The calendar:
- A calculus topic has one start day or none, and a skill has up to 100 refresher days, including those that have passed. It can't have one day twice.
- A new day is within 366 days of today, in UTC, and a retired skill gets none. Moving a day makes a new one. A day that's already saved stays, however old, and can always be cleared or cancelled.
- A topic that's retired or moved to another strand keeps its start day, which the calendar marks. It's coming again if it's brought back in time.
- A lead who changes a start day or a refresher that another has since changed is told, and nothing is saved. Changes to two different refreshers of one skill don't clash.
- The calendar lists today and the days to come, and folds the past away, so that it's only printed if it's open. On one day, starts come before refreshers, each in the order that their skills were added.
- A link at the top of the Plan screen leads to the calendar, and isn't printed.
- A printout has up to 10,000 of the calendar's rows.
- A lead can also add a refresher day on a skill's screen, but moves or cancels one only in the plan. Clearing a start or cancelling a refresher asks first.
- The ranking's "Set for" has a skill's next refresher day, counting today, or else its last.

The forecast:
- A topic is coming if it starts after today and is an unretired calculus skill. The forecast uses every report on those, however old.
- A session with a gap is helped if any of its roots has a refresher in time for its topic, and covered if all do. It lacks each root that has none. A refresher counts even if it has passed, or its skill is retired.
- A refresher shows the sessions that have its skill as a root and a coming topic that it's in time for, even if another refresher is in time for them too.
- Each unretired skill that a session lacks is suggested once. Of the days just before those sessions' topics start, it gets the one that's in time for the most of them, or the earliest on a tie. Suggestions are ranked by that number, which is headed "Sessions it would reach", with ties as in the ranking.
- A skill that has 100 refresher days is still suggested, and booking it is refused until one is cancelled.

Did it help?
- Each refresher day is judged by the 366 days before it and the 28 after, without the day itself, and whatever other refreshers fall in those.
- Only the topics with at least five sessions on each side are compared, whether or not they're retired. If there's none, it can't tell yet.
- After is the share of their later sessions that have the root. Before averages each topic's earlier share, weighted by its number of later sessions.

Limits that the owner has accepted:
- A map that was saved with two skills of one name keeps both. Either keeps its exact name or takes a free one, so neither can take another spacing or case of the name that they share.
- Tutors see exact totals at once. One who compares them before and after a session can tell what its report said, and may know whose session it was.
- Reports aren't limited. One account can file enough to skew the ranking and slow the totals. A lead can disable it, and has to delete its reports one at a time.
- Unsaved ticks aren't kept on the device, so a phone that discards the tab, or reloads without asking, loses them.
- A removed lead's screen isn't wiped while it's offline or hidden. It keeps what it was showing, which may have names and addresses, until it's back.
- The plan's today is UTC's, wherever the user is.
- A removed lead's accepted invitations and their promotions stand, so whoever removes one should look over the leads in People.
- People doesn't say that an invitation's mail was refused, or that disabling an invitee ended their link. Inviting again sends a new one.
- Skill names that differ by an invisible character can count as different.
- Signing out in one tab drops an unsaved report in another.
- A lead who is made a tutor keeps an open "New skill" dialog, whose save is refused.
- The history's search doesn't find "No gap".
