# The Gap Beneath the Calculus

A web app for a tutoring service, written in Stet. The curriculum lead keeps a map of which math skills build on which. After a session, a tutor picks the calculus topic and ticks the earlier skills that were shaky or solid. The app traces each report to its *roots*, the deepest shaky skills, draws the flows from topics to roots, and ranks the refreshers that would help the most sessions. "Filed by" narrows those to one person's reports. A lead can choose anyone who has filed one, and a tutor only themselves.

Under Plan, the lead sets the day that each topic starts and the days of each skill's refreshers. From past reports, the app forecasts how many sessions those would help, and suggests the refreshers that are missing. The plan's today is UTC's, wherever the user is. A skill's screen says whether each of its refreshers helped, comparing each topic with itself. The lead is also shown links that the reports suggest and the map lacks. NOTES.md has the rules, and the limits that the owner has accepted.

## Starting it
    ADMIN_EMAIL=you@example.com ADMIN_PASSWORD=a-long-password stet run --watch

Open http://127.0.0.1:8081 and sign in with those, as the lead. Load the starter map or add your own skills, and invite tutors under People. `stet run` prints each invitation's link in place of mailing it. It and the tests need Node 22.15 or later, and the tests also use Chromium and Python 3.

Disabling a lead, or making them a tutor, withdraws the invitations of theirs that haven't been accepted. Their accepted invitations and their promotions stand, so whoever removes one should look over the leads in People. **An invitation that was saved before the app recorded senders has no known sender, and is left alone.** Withdraw it under People, or send it again, which makes it yours.

**Back up before deploying the version that added the plan.** It keeps each saved refresher day, but an earlier version can't open the data afterward.

    stet prove             # proves the claims
    stet test --scripts    # runs the tests, and tries the built server
    stet accept            # records the stored types, after they change

## What's proved, and what's tested
The proofs are about the server. They take on trust Stet's store, and that each call comes with its real caller and the right time. Everything in the page is only tested, including its percentages, the ranking's "Set for", and the roots that it shows for a single report.

**Proved of the map** (src/state.stet, src/skills.stet):
- The saved map never has a circle. No change can make one, and a release doesn't start on data that has one.
- The server checks new links and traces reports by exactly the saved links.
- The code that adds a link refuses just when it would close a circle or a skill doesn't exist. Adding or removing a link changes no other.
- Only a lead changes a skill, a prerequisite, a topic's start or a refresher's day, and no skill is removed.
- No change gives a skill a name that another has. Which names count as the same, and that a free one is accepted, are only tested. A pair that an earlier version saved stays until a lead renames one.

**Proved of the totals on the first screen** (src/gaps.stet, src/true_counts.stet):
- They count each saved report of the chosen period and topic once, and no others. With a person chosen, they count just that person's. The periods reach back 28 days, 84 days or without end.
- A session's roots are exactly its shaky skills that have no shaky skill beneath them. Every shaky skill is a root or has one beneath it, so a session has a gap just when something was shaky.
- Each topic has one flow to each of its roots, with the number of its sessions that have that root.
- The ranking lists each root once, with its number of sessions. The highest comes first, and a tie goes to the skill that was added first. A running total counts a session once, however many of its roots are listed by then.

**Proved of the plan** (src/plan.stet, src/true_plan.stet, src/refreshers.stet):
- The forecast has just the *coming* topics, which are the unretired calculus skills that start after today, in UTC.
- A refresher only counts for a topic if it's *in time*, which is 1 to 28 days before the start.
- For each coming topic and in total, the forecast counts the sessions that have a gap, those with a refresher in time for some root (helped), and those with one for every root (covered). No session is counted twice in one figure.
- The number beside a refresher counts the sessions that have its skill as a root, on the coming topics that it's in time for. That the plan shows every saved refresher and each topic's right start day is only tested.
- An unretired skill is suggested, once, just when a session on a coming topic has it as a root with no refresher in time. The suggested day is the day before one of those topics starts: the one that reaches the most such sessions, or the earliest on a tie. Suggestions show that number, and are ranked by it as above.
- "Did it help?" never shows a change that only comes from which topics were taught. If each compared topic has the root as often after the refresher as before it, Before equals After. The figures themselves are only tested.

**Proved of reports** (src/state.stet, src/reports.stet):
- A saved report holds a topic, a day and ticks, so it has no place for a student's name. Filing, correcting or deleting one changes nothing else in the app's tables.
- Only its own tutor writes or changes a report, and only they or a lead can delete it.

**Proved of who sees what** (src/access.stet, src/privacy.stet):
- One person's totals are given to just that person and the leads.
- A tutor gets the same answers whichever colleague filed a report. That's proved of the totals, "Filed by", the plan, a skill's figures and trying to open the report. It's only tested of their history and of the replies to their changes, and how long a reply takes isn't checked at all. The totals are exact, so comparing them before and after a report is filed shows its topic and roots.

Three more rules are proved of the functions that decide them. That each screen's query asks those functions, and sends just what they allow, is only tested.
- A report is opened, as it was saved, for just its tutor and the leads. A person's history is drawn from just the reports that they may open.
- Only a lead is given the email address of a report's tutor. That it's the right address is only tested.
- "Filed by" offers a tutor nobody but themselves. It offers a lead just those who have a report, and whoever is chosen. That needs every account to have a saved name, which is only tested, as are the list's names, addresses and order.

**Checked on every change,** which isn't saved if it fails: links and reports only mention skills that exist, a report doesn't tick its own topic, a skill has up to 100 refresher days and none twice, only a lead sets someone else's name, an open invitation keeps its sender, and that sender is still a lead who isn't disabled. The proved rules about who may change what, and about circles and skills' names, are checked then too.

**Checked by the compiler:** no change skips its proof, and only three functions look inside a saved report. One opens it for its tutor or a lead, one gives every report, without its tutor, to the code that counts them, and one is the check above. In the page, only site/src/today.stet reads the clock.

**Only tested:** everything else. That includes which reports are accepted, that a correction saves what was entered, the rows of the history, its order and its search, the limits on dates and on 500 skills, which changes to the calendar are accepted and what they save, a skill's weekly figures, the suggested links, the wording of a refused circle, signing in, invitations and roles. The tests have stale screens, lost replies, a killed server, two leads acting at once, a reload or Back in each form, a lead who is made a tutor with a screen open, an invitation that's sent or accepted as its sender is removed, and data that an earlier version saved. test/busy_year.sh files 10,000 reports with the built server, and compares its flows and ranking with a separate count, for everyone and by person. test/full_map.sh does the same on a map of 500 skills, and test/crowded_reports.sh with reports that tick hundreds of them. Each fails if a read takes 3 seconds. The first and the last also compare the plan with a separate count, and the first does each refresher's effect too. slow/full_plan.sh, which takes over a minute and is run by hand, does both with 500 starts and 50,000 refreshers. test/many_invitations.sh disables a lead who has 10,000 open invitations. test/reading_order.sh gives a person and three skills names that change the direction of text, and checks the order in which Chromium draws each line. The screens are also measured from 320 to 1,280 pixels wide with the longest names, lessons and quick checks, and compared with new ones after midnight. The flows' highlight is checked against a separate count as reports come and go. The map's layout is tested with up to 500 skills, and its drawing with 67. That no link touches another box is tested on the starter map's drawing, and on the layout of generated maps of 40 skills.

## The code
- share/ has the map, the tracing and how a name is written among other words, which the server and the page both use. Start with session.stet.
- src/ is the server. state.stet has the saved data and its rules, and access.stet says who may see what. gaps.stet has the first screen's totals, and filers.stet its list of people. calendar.stet changes the plan, and plan.stet reads it. saved_links.stet, privacy.stet and the files that begin with true_ are only for the proofs.
- site/ is the page, which starts in site/src/app.stet.
- dev/chromium.sh starts Chromium for test/play.sh and test/reading_order.sh, so that cleaning up after them doesn't fail on a busy machine.

The page uses Stet's look, data table, zoomable frame, combobox, dialogs, toasts, tooltips and icons. It leaves out `tree_view`, since a skill can be beneath several others, `MultiSelect`, since each link is saved or refused by itself, and `drafts.Autosave`, which can't keep a report's ticks. "Filed by" is a plain select and not a combobox, to match Topic and Period beside it. Stet has no part for charts, so the flows and the map are drawn here. The plan's calendar is the look's list and not a data table, since it's always in the order of its days, and shows each date once.

## Putting it online
Stet's pages are experimental, and `stet doc KNOWN.pages` lists their known bugs.

For a hosting service, run `stet release --verify --target x86_64-linux-gnu` and then `stet deploy docker`, which adds a Dockerfile and out/backup. Ship everything in out/, and give it these settings. `stet doc DEPLOY BACKUPS` has the rest.
- HOST=0.0.0.0 serves other machines, and PORT is 8080 by default. HOSTS lists the names that people call it by, separated by commas, such as gaps.example.com or a router's nas.lan or nas.fritz.box. The server refuses any other, apart from an address or a local name such as localhost.
- STET_BEHIND_PROXY=https says that a proxy in front of it handles TLS. With no proxy, as on a local network, set it to `none`. Passwords and cookies then travel unencrypted.
- DATA is the folder that it saves in, which has to be on a disk that lasts. After the first start, set DATA_THERE=1, so that it won't start empty if that disk is missing. Back it up with `out/backup --from FOLDER --to NEW_FOLDER`, and never with cp.
- ADMIN_EMAIL and ADMIN_PASSWORD add the first lead. Use an address that's yours, since its mail can reset the password. If no lead can sign in, a new address adds another.
- SMTP is the mail relay's HOST:PORT, and SMTP_LOGIN is user:password@HOST if it needs a login. MAIL_FROM is the sender's address, and SITE_URL is where a mail's links lead. Without mail, no tutor can be invited.
