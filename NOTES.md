# Notes

## Open questions about the spec
- **Should tutors see exact totals at once?** They do, so one who compares them before and after a session can tell what its report said, however many there are. If they know whose session just ended, they know the tutor and perhaps the student. The alternative is to show tutors only the weeks that have ended.
- **Should a tutor's reports be limited?** They aren't. One account can file thousands a minute, which skews the ranking and in the end slows the totals. A lead can disable it, but has to delete its reports one at a time. The alternatives are a daily limit, or leaving a chosen tutor's reports out.
- **Is it enough to ask before an unsaved report is dropped?** It isn't kept on the device, so a phone that discards the tab, or reloads without asking, loses its ticks. Keeping them means that the form and the exports take the ticks as a list.
- **Should a removed lead's screen be wiped while it's offline or hidden?** It isn't. It keeps what it was showing, which may have emails and tutors' names, until it's back.
- **Does a solid skill hide a shaky one beneath it?** Here it doesn't. If a student is shaky on the chain rule, solid on the power rule and shaky on fractions, the root is fractions. The brief says "no shaky skill beneath it", and makes no exception.
- **Which map is a report traced by?** Today's. When the lead changes a link, every report is traced again, so the ranking improves as the map does, and an old figure can change.
- **May a tutor tick a skill that the map doesn't have beneath the topic?** Yes. It counts like any other, and the lead is shown it as a link that may be missing. That even goes for a later skill, so the chain rule can be ranked as a root of limits, and then no link is suggested. The alternative is to refuse a tick on a skill that builds on the topic.
- **May a new link lead to a retired skill?** Yes. The page doesn't offer one, but the server accepts it, as when another lead has just retired the skill. Linking and then retiring gives the same map, and old reports that tick the skill are still traced through it.
- **Is there just one lead?** A lead can make someone else a lead, so that the job can be handed over. Leads can demote or disable each other, but not themselves.
- **Does a refresher "help" a session that has other roots too?** Yes. It's credited with every session that has its skill as a root.

## Rules that must always hold
Who may see and do what:
- A visitor sees only the sign-in form. Nobody joins without an invitation from a lead.
- Nobody joins by an invitation whose sender has since been disabled or made a tutor. README.md gives the exception for invitations that have no known sender.
- A tutor sees the skill map and the totals. They file reports, and see, correct and delete their own.
- A tutor is never shown who filed any other report.
- A lead can do all that a tutor can. A lead also sees every report and who filed it, and can delete one, but can't put words in a tutor's mouth by changing it.
- Only a lead changes skills, prerequisites and the dates of refreshers, or invites and disables people.

The map:
- No skill builds on itself, directly or through any number of others. A link that would close a circle is refused.
- A skill is never removed, so no report or link loses its meaning.

Reports:
- A report can't name a student. It has a topic, a day and ticks, and nowhere to type.
- No skill is both shaky and solid in one report, or ticked twice.
- A shaky skill is a root only when that session has no shaky skill beneath it.
- A root counts once for a session, however many paths lead to it.
- A session with a shaky skill always has a root, so no trouble goes uncounted.
- No refresher is ranked above one that would help more sessions.

## Other rules that a user would notice
- A session's topic is a skill in the Calculus strand. Another calculus skill can be its root, but the topic itself can't be ticked. If a ticked skill is chosen as the topic, its tick comes back when another is chosen.
- A report with nothing shaky counts as a session with no gap.
- A new report's day starts as the tutor's own today when they begin it, however long the form has been open.
- A session's day can't be over 366 days ago, or later than today is anywhere on Earth.
- The totals cover the last 4 weeks, the last 12 or all time. A week is seven days, counted back from today in UTC. The skill map, a skill's screen and the suggested links use 12 weeks.
- Refreshers that would help as many sessions share a place, and are listed in the order that their skills were added.
- A retired skill keeps its place and its figures in the ranking. Its row says "Retired", and so does "Most common root" when it names that skill.
- A column of the flow diagram has up to 11 bars. If it needs more, the last stands for all the rest, and its ribbons count a session once for each of its roots there. Pointing at it lights its ribbons, and changes no figure.
- The map has up to 500 skills, including retired ones.
- A skill can't be added under another's name or renamed to it, even if that one is retired. Two names are the same if they match, ignoring case, once each run of white space is read as one space and the ends are trimmed. A name is saved as it was typed, and a skill may be renamed to another spacing of its own.
- A map that was saved with two skills of one name keeps both. Either can be changed while its name stays exactly as it is. A new name has to be free, so neither can take another spacing or case of the name that they share.
- A row of the map's drawing has up to 16 skills. If more are at one depth, they take several rows.
- The page doesn't offer a retired skill for new reports or as a prerequisite, but it keeps its links and still counts, and its own prerequisites can be changed. A correction still offers what its report has. The server refuses a new report on a retired topic, and accepts a tick on a retired skill or a link to one.
- The starter map can only be loaded into an empty map. It brings no reports.
- A link is suggested once a skill has been shaky in two sessions on a topic that it isn't beneath, unless that would close a circle. The six best supported are shown.
- A skill has one refresher day, within 366 days of today. It's judged by the 28 days on each side, once both have sessions.
- The page asks before a link, Back or a reload drops an unsaved report, correction or skill, and before Escape or a click outside closes a skill's dialog that has been changed.
- The history's search looks in topics and roots, and for a lead, in tutors' names and email addresses too.
- People may share a name, and change their own. So wherever a lead is shown who filed a report, that account's address is with the name, even if it's disabled. Sorting by tutor goes by name and then by address.
- A disabled tutor's reports still count.
- An invitation belongs to the lead who sent it last. When a lead is disabled or made a tutor, each of theirs that hasn't been accepted is withdrawn in the same step, whatever its role, and even if it has expired or is disabled. Enabling or promoting them brings none back.
- The lead who does that is shown the withdrawn addresses, if any, beneath that person's row until they leave People.
- When a lead is made a tutor or disabled, their open screens drop what was only for leads.
