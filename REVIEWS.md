# Reviews

## 2027-01-09, of commit 6cf5a0c
Two small bugs, both in the page. I found no wrong count, lost report or leak to a tutor.

### Bugs
**1. A tutor's name can garble their address under "Filed by", so that their figures pass for a colleague's.**
- Input: with the ticket's tutors and reports, B renames themselves to `A (a@example.com)` followed by the invisible character U+202E. The lead chooses B on the first screen.
- Right answer: the choice and the line under the heading show b@example.com. The ticket gives each choice its address, and NOTES.md has one beside every name because people may take each other's. The history and a report's screen do show it for this name.
- What it did: in Chromium the choice reads `A (a@example.com)(moc.elpmaxe@b)`. The line above B's figures reads `Every report filed by A (a@example.com)nwod decart ,(moc.elpmaxe@b) .slliks ykahs tsepeed sti ot`. The only readable address is A's. It takes a picture to see this, since the page's text is in the right order.

**2. On a first screen that's left open overnight, "Set for" shows a refresher that has passed in place of the next one.**
- Input: file a report on Limits with Fractions shaky, and give Fractions refreshers on March 1 and 8. Open the first screen at 09:00 UTC on March 1, as a scene does, and wait 16 hours. File another such report, and change Period.
- Right answer: Mar 8, 2027. NOTES.md says that "Set for" has the next refresher day, counting today, and a new tab shows that.
- What it did: the row's count went up to 2, but it still said Mar 1, 2027, as if no other refresher were booked.

### For the owner to decide
I saw each of these, and none breaks a stated rule.
- **A tutor can't choose a colleague under "Filed by",** though the ticket lists everyone who has a report. NOTES.md has the question.
- **The plan's "today" is UTC's, and the screen doesn't say so.** At 17:00 on March 1 in Los Angeles, that evening's refresher is folded under Past, and a topic that starts on March 2 has left the forecast. At 10:00 on March 2 in Sydney, that topic is still coming, and the plan offers to book March 1 for it.
- **A removed lead keeps a second account that they've already accepted.** One invited another address as a lead and accepted. After they were disabled, that account still had a lead's rights. People doesn't show who invited whom. An open invitation with no known sender also still works, as README.md says.
- **An invisible character lets a skill be added twice.** "Unit circle" is accepted again with a zero-width space or a soft hyphen in it, as pasted text can have. Reports on the two would be counted apart.
- **Limits that are already accepted:** a tutor read a colleague's topic and root from the totals before and after one report. One account filed 10,000 reports. A reload lost a report's ticks, after the browser asked. A disabled lead's offline screen kept a tutor's address and figures until it was back.

### What I tried
I used the built server with Chromium, and scenes for the clock and lost replies.
- "Filed by" through a rename, a reload, Back, bad addresses, an outage, a restart and signing out, with Arabic and padded names, and on a phone. The link to the calendar, in a short plan and a long one.
- The page against a separate count, on a random map of 500 skills: 40 reports' roots, and the top ten for 60 choices of person, topic and period, with reports on each period's edge.
- 500 skills with 10,000 reports, where each of five screens opened in under half a second.
- A visitor and a tutor calling what isn't theirs, extreme dates and pages, an address invited twice, a disabled person's reset link, and two leads each adding half of a circle.
- Double clicks on Book, Unlink and Disable, a correction that clashes or whose report is deleted, and filing again after a lost reply.
