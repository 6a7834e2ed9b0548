# Notes

## Rules that must always hold
Who may see and do what:
- A visitor sees only the sign-in form, and nobody joins without a lead's invitation. Nobody joins by one whose sender has since been disabled or made a tutor, unless it has no known sender (see README.md).
- A tutor sees the skill map, the totals and the plan. They file reports, and see, correct and delete their own. They're never shown who filed any other.
- A lead can do all that a tutor can. A lead also sees every report and who filed it, and can delete one, but can't change another person's.
- Only a lead changes skills, prerequisites and the plan, or invites and disables people.

The map:
- No skill builds on itself, directly or through others. A link that would close a circle is refused.
- A skill is never removed, so no report or link loses its meaning.

Reports and totals:
- A report can't name a student. It has a topic, a day and ticks, and nowhere to type.
- No skill is both shaky and solid in one report, or ticked twice.
- A shaky skill is a root only when that session has no shaky skill beneath it, and it counts once however many paths lead to it.
- A session with a shaky skill always has a root, so no trouble goes uncounted.
- The first screen counts each report of the chosen topic and period once. With a person chosen under "Filed by", it counts theirs and nobody else's.
- No refresher is ranked above one that would help more sessions.

The plan:
- No session is counted as helped or covered by a refresher that isn't in time for its topic, which means 1 to 28 days before its start.
- No session is counted twice in one figure.
- If no compared topic's share changed, Before equals After.

The screens:
- No name, in any script or with any invisible character, changes how the address or the words beside it read.
- No name, lesson or quick check that the app accepts makes a screen wider than a phone. A long word wraps, and a run that a browser can't break is cut off at the screen's edge. A closed choice and the flows' labels may cut a name short, but the line under the first screen's heading has the chosen person's whole name and address.
- An open first screen shows the same "Set for" as a new one, within a minute of midnight in UTC.
- A highlight in the flows, and its figures, belong to the topic or root that the keyboard or the pointer is on.

## Other rules that a user would notice
Skills:
- The map has up to 500 skills. The starter map can only be loaded into an empty one, and brings no reports.
- Two skills' names are the same if they match, ignoring case, once each run of white space is read as one space and the ends are trimmed. A name is saved as it was typed, and a skill may be renamed to another spacing of its own.
- A retired skill keeps its name, which no other can take, and its links, its days and its figures, and counts toward the 500. Its own prerequisites can still be changed.
  - It's marked "Retired" in the ranking, in "Most common root" and in the calendar.
  - The page doesn't offer it for a new report, a link or a day, or under Topic unless it's chosen there. A correction still offers what its report has.
  - The server refuses a new report on it or a new day for it, and accepts a tick on it or a new link to it.
- A link is suggested once a skill has been shaky in two sessions on a topic that it isn't beneath, unless that would close a circle. The six best supported are shown.
- A row of the map's drawing has up to 16 skills, so those at one depth may take several rows. A link goes between the boxes of the rows that it crosses.

Reports:
- A session's topic is a skill in the Calculus strand. Any other skill may be ticked, and counts even if the map doesn't have it beneath the topic. If a ticked skill is chosen as the topic, its tick comes back when another is chosen.
- A solid skill hides nothing. If a student is shaky on the chain rule, solid on the power rule and shaky on fractions, the root is fractions.
- Every report is traced by today's map, so changing a link can change an old figure.
- A new report's day starts as the tutor's own today when they begin it, however long the form has been open. It can't be over 366 days ago, or later than today is anywhere on Earth.
- The history's search looks in topics and roots, and for a lead, in tutors' names and email addresses too.
- The page asks before a link, Back or a reload drops an unsaved report, correction, skill or day in the plan, and before Escape or a click outside closes a dialog that has been changed.

The first screen:
- Its periods are counted back from today in UTC. The skill map, a skill's screen and the suggested links use the last 12 weeks.
- The ranking credits a refresher with every session that has its skill as a root, even one that has other roots too. Refreshers that would help as many sessions share a place. "Set for" has a skill's next refresher day, counting today, or else its last.
- "Filed by" narrows only this screen. The choice is in the address, and a topic's link in the flows keeps it.
  - It offers a lead everyone who has a report of any date, whatever their role and even if they're disabled, and a tutor themselves once they have one. Whoever is chosen stays in the list, even with no report.
  - A tutor whose address chooses someone else is refused, in the same words whoever that is, and a lead whose address chooses nobody who exists is told so.
- A column of the flows has up to 11 bars. If it needs more, the last stands for all the rest, and its ribbons count a session once for each of its roots there. Pointing at it lights its ribbons, and changes no figure. A highlight ends when its topic or root joins that bar or leaves the diagram.

People:
- People may share a name, and change their own, which is saved as it was typed. So wherever a lead is shown who filed a report, that account's address is with the name. The history's sort by tutor and "Filed by" go by name and then by address.
- There may be several leads. A lead can make someone else a lead, and can demote or disable another, but not themselves. That person's open screens drop what was only for leads, and a disabled person's reports still count.
- An invitation belongs to the lead who sent it last. If they're disabled or made a tutor before it's accepted, it's withdrawn in the same step, whatever its role and even if it has expired or is disabled. Enabling or promoting them brings none back. The lead who removed them sees the withdrawn addresses beneath their row, until leaving People.

The calendar:
- A calculus topic has one start day or none. A skill's 100 refresher days include those that have passed. With 100 it's still suggested, and booking it is refused until one is cancelled.
- A new day is within 366 days of today, and moving a day makes a new one. A saved day stays, however old, and can always be cleared or cancelled, which asks first. A lead can add a refresher on a skill's screen too, but moves or cancels one only in the plan.
- A topic that's retired or moved to another strand keeps its start day, which the calendar marks. It's coming again if it's brought back in time.
- A lead who changes a start day or a refresher that another has since changed is told, and nothing is saved. Changes to two different refreshers of one skill don't clash.
- The calendar lists today and the days to come, and folds the past away. On one day, starts come before refreshers, each in the order that their skills were added.
- A printout has up to 10,000 of the calendar's rows. It has the past only if that's open, and leaves out the link to the calendar at the top of the Plan screen.

The forecast, and "Did it help?":
- The forecast uses every report on the coming topics, however old. A refresher counts even if it has passed or its skill is retired, and its own number has sessions that another is in time for too. Suggestions that would reach as many sessions share a place.
- "Did it help?" judges each refresher day by the 366 days before it and the 28 after, without the day itself, and whatever other refreshers fall in those.
- It compares only the topics with at least five sessions on each side, whether or not they're retired. If there's none, it can't tell yet.
- After is the share of their later sessions that have the root. Before averages each topic's earlier share, weighted by its number of later sessions.

## Limits that the owner has accepted
- A map that was saved with two skills of one name keeps both. Either keeps its exact name or takes a free one, so neither can take another spacing or case of the name that they share.
- Tutors see exact totals at once. One who compares them before and after a session can tell what its report said, and may know whose session it was.
- Reports aren't limited. One account can file enough to skew the ranking and slow the totals. A lead can disable it, and has to delete its reports one at a time.
- Unsaved ticks aren't kept on the device, so a phone that discards the tab, or reloads without asking, loses them.
- A removed lead's screen isn't wiped while it's offline or hidden. It keeps what it was showing, which may have names and addresses, until it's back.
- The plan's today is UTC's, wherever the user is.
- A removed lead's accepted invitations and their promotions stand, so whoever removes one should look over the leads in People.
- People doesn't say that an invitation's mail was refused, or that disabling an invitee ended their link. Inviting again sends a new one.
- Skill names that differ by an invisible character can count as different.
- Signing out in one tab drops an unsaved report in another.
- A lead who is made a tutor keeps an open "New skill" dialog, whose save is refused.
- The history's search doesn't find "No gap".
- Picking a prerequisite with Enter, if it would close a circle, shows a needless notice about unsaved text beside the refusal.
