# Notes

## Open questions about the spec
- **Does a solid skill hide a shaky one beneath it?** Here it doesn't. If a student is shaky on the chain rule, solid on the power rule and shaky on fractions, the root is fractions. The brief says "no shaky skill beneath it", and makes no exception.
- **Which map is a report traced by?** Today's. When the lead changes a link, every report is traced again, so the ranking improves as the map does, and an old figure can change.
- **May a tutor tick a skill that the map doesn't have beneath the topic?** Yes. It counts like any other, and the lead is shown it as a link that may be missing.
- **Is there just one lead?** A lead can make someone else a lead, so that the job can be handed over.

## Rules that must always hold
Who may see and do what:
- A visitor sees only the sign-in form. Nobody joins without an invitation from a lead.
- A tutor sees the skill map and the totals. They file reports, and see, correct and delete their own.
- A tutor never learns who filed any other report.
- A lead can do all that a tutor can. A lead also sees every report and who filed it, and can delete one, but can't put words in a tutor's mouth by changing it.
- Only a lead changes skills, prerequisites and the dates of refreshers, or invites and disables people.

The map:
- No skill builds on itself, directly or through any number of others. A link that would close a circle is refused.
- A skill is never removed, so no report or link loses its meaning.

Reports:
- A report can't name a student. It has a topic, a day and ticks, and nowhere to type.
- No skill is both shaky and solid in one report, or ticked twice.
- A shaky skill is a root only when that session has no shaky skill beneath it.
- A root counts once for a session, however many paths lead to it.
- A session with a shaky skill always has a root, so no trouble goes uncounted.
- No refresher is ranked above one that would help more sessions.
