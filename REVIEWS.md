# Reviews

## 2027-01-09, of commit 6cf5a0c
Two small bugs, both in the page. I found no wrong count, lost report or leak to a tutor.

### Bugs
**1. A tutor's name can garble their address under "Filed by", so that their figures pass for a colleague's.**
- Input: with the ticket's tutors and reports, B renames themselves to `A (a@example.com)` followed by the invisible character U+202E. The lead chooses B on the first screen.
- Right answer: the choice and the line under the heading show b@example.com. The ticket gives each choice its address, and NOTES.md has one beside every name because people may take each other's. The history and a report's screen do show it for this name.
- What it did: in Chromium the choice reads `A (a@example.com)(moc.elpmaxe@b)`. The line above B's figures reads `Every report filed by A (a@example.com)nwod decart ,(moc.elpmaxe@b) .slliks ykahs tsepeed sti ot`. The only readable address is A's. It takes a picture to see this, since the page's text is in the right order.

**2. On a first screen that's left open overnight, "Set for" shows a refresher that has passed in place of the next one.**
- Input: file a report on Limits with Fractions shaky, and give Fractions refreshers on March 1 and 8. Open the first screen at 09:00 UTC on March 1, as a scene does, and wait 16 hours. File another such report, and change Period.
- Right answer: Mar 8, 2027. NOTES.md says that "Set for" has the next refresher day, counting today, and a new tab shows that.
- What it did: the row's count went up to 2, but it still said Mar 1, 2027, as if no other refresher were booked.

### For the owner to decide
I saw each of these, and none breaks a stated rule.
- **A tutor can't choose a colleague under "Filed by",** though the ticket lists everyone who has a report. NOTES.md has the question.
- **The plan's "today" is UTC's, and the screen doesn't say so.** At 17:00 on March 1 in Los Angeles, that evening's refresher is folded under Past, and a topic that starts on March 2 has left the forecast. At 10:00 on March 2 in Sydney, that topic is still coming, and the plan offers to book March 1 for it.
- **A removed lead keeps a second account that they've already accepted.** One invited another address as a lead and accepted. After they were disabled, that account still had a lead's rights. People doesn't show who invited whom. An open invitation with no known sender also still works, as README.md says.
- **An invisible character lets a skill be added twice.** "Unit circle" is accepted again with a zero-width space or a soft hyphen in it, as pasted text can have. Reports on the two would be counted apart.
- **Limits that are already accepted:** a tutor read a colleague's topic and root from the totals before and after one report. One account filed 10,000 reports. A reload lost a report's ticks, after the browser asked. A disabled lead's offline screen kept a tutor's address and figures until it was back.

### What I tried
I used the built server with Chromium, and scenes for the clock and lost replies.
- "Filed by" through a rename, a reload, Back, bad addresses, an outage, a restart and signing out, with Arabic and padded names, and on a phone. The link to the calendar, in a short plan and a long one.
- The page against a separate count, on a random map of 500 skills: 40 reports' roots, and the top ten for 60 choices of person, topic and period, with reports on each period's edge.
- 500 skills with 10,000 reports, where each of five screens opened in under half a second.
- A visitor and a tutor calling what isn't theirs, extreme dates and pages, an address invited twice, a disabled person's reset link, and two leads each adding half of a circle.
- Double clicks on Book, Unlink and Disable, a correction that clashes or whose report is deleted, and filing again after a lost reply.

## 2027-01-09, of commit 757af79
A second review, of what the first didn't try. Four small bugs, all in the page. I found no wrong count, lost saved report or leak to a tutor. No code has changed since the first review, so its two bugs stand too.

### Bugs
Each starts from the starter map. The phone is Chromium's, at 390 by 800.

**1. A web address in a lesson pushes a phone's navigation bar off the screen.**
- Input: give Fractions the lesson `Worksheet: https://docs.example.com/document/d/1BxiMVs0XRA5nFMdKvBdBZjgmUUqptlbs74OgvE2upms/edit`, and open its screen on a phone.
- Right answer: the text wraps, and the bar stays at the bottom, as it does with the starter's lesson. A link to a worksheet is ordinary content, and the report form wraps the same address in a quick check.
- What it did: the page became 642 pixels wide, and opened with no bar in sight, since that had moved from 745 pixels down to 1,262. With the address in the quick check too, the skill's screen scrolled sideways even in a window 1,280 wide.

**2. A long topic name makes the Topic choice wider than a phone.**
- Input: add the calculus skill `FUNDAMENTAL THEOREM OF CALCULUS PART TWO`, which has the 40 characters allowed, and open the first screen on a phone. It needn't be chosen, or have a report.
- Right answer: the ticket says that the three choices fit a phone.
- What it did: Topic ended 413 pixels across, and only the top 7 pixels of the navigation bar were left on the screen. Two names of 39 characters in mixed case did fit.

**3. When the flows change order, the highlight moves to a topic that the keyboard isn't on.**
- Input: file three reports on Limits with Fractions shaky, and two on Chain rule with Composition shaky. Put the keyboard's focus on Limits in the flows. From elsewhere, file two more of those on Chain rule.
- Right answer: Limits stays lit, with "3 on this topic" under Fractions, since it still has the focus.
- What it did: Chain rule was lit in its place, and Composition said "4 on this topic", though no session on Limits has that root.

**4. A lead who is made a tutor keeps an open "New skill" dialog.**
- Input: a lead opens Skills, presses "New skill" and fills it in. Another lead makes them a tutor.
- Right answer: it closes. NOTES.md says that their open screens drop what was only for leads.
- What it did: People left the navigation, but the dialog stayed, with "Add skill". The server refused that, so nothing was saved.

### For the owner to decide
I saw each of these, and none breaks a stated rule.
- **A lead isn't told that an invitation can't be used.** When the mail relay refused an address for good, the invitation still succeeded, and only the server's log said otherwise. And disabling an invitee and then enabling them ends their link and sends no other, while People shows them as Invited.
- **A removed lead's promotion of an invitee stays.** One pressed "Make lead" on a tutor's open invitation that another lead had sent, and was then disabled. The invitation wasn't withdrawn or mentioned, and whoever accepted it was a lead.
- **Signing out in one tab drops a half-ticked report in another, without asking.** After signing in again, its form is empty, with a notice that the last change may not have been saved. The ticks do survive a session that's ended by a change of password.
- **Searching the history for "no gap" finds nothing,** though the Roots column shows those words.

### What I tried
I used the built server with Chromium, and scenes for lost replies.
- Eleven screens left open through 250 random steps on reports, skills, links and the calendar. Each matched a fresh load at ten points along the way.
- With 1,500 random reports, each starter skill's headline and weekly figures and "Did it help?", and the suggested links, against a separate count. The history's pages had every report, in four orders.
- A deploy from 25c0c2a, before the plan, with a report and a skill half written in open tabs. Both could still be saved.
- A relay that refuses, defers or hangs among good addresses, and a killed server with mail waiting. Odd addresses, inviting again, and ADMIN_EMAIL set to a tutor's or an invitee's. Two servers on one folder, a data file cut short, plain HTTP on a local name, and a call from another site.
- Sessions that end in the middle of a form, Back after signing out, nine tabs at once, and five time zones. Ticking or leaving during a slow save, and changing a report whose reply was lost. Double clicks on Withdraw, Make lead, Retire, "Put it beneath" and "File report".
- The map's drawing with 500 skills, in 500 rows and with nearly 4,000 links, where each opened in under half a second. Scrolling through a calendar of 215 rows, and names in other scripts.

I didn't try `out/backup` or a restore, or any browser but Chromium.
