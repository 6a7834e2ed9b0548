# The Gap Beneath the Calculus

This web app shows a tutoring service which earlier skills are behind its students' trouble with calculus, and so which refresher lessons would help the most. It's written in Stet.

The curriculum lead keeps a map of which math skills build on which. After a session, a tutor picks the calculus topic and ticks the earlier skills that were shaky or solid, without naming the student. The app traces each report to its *roots*, which are the shaky skills that have nothing shaky beneath them.

- **Gaps,** the first screen, draws the flows from topics to roots and ranks the refreshers. It can be narrowed to a topic, a period or one person's reports.
- **Plan** has the day that each topic starts and the days of each skill's refreshers. It forecasts how many sessions those would help, and suggests the refreshers that are missing.
- **Skills** has the map, and shows a lead the links that the reports suggest. A skill's own screen says whether each of its refreshers helped.
- **Report** files a report, **History** lists them, and **People** is where a lead invites tutors.

NOTES.md has the rest of the rules, and the limits that the owner has accepted.

## Try it
You need Stet, and Node 22.15 or later. Start the app from this folder:

    ADMIN_EMAIL=you@example.com ADMIN_PASSWORD=a-long-password stet run --watch

1. Open http://127.0.0.1:8081, and sign in with that address and password. You're the lead.
2. Press "Load the starter map".
3. File these three reports. For each, go to Report, choose the topic, press "Shaky" beside each of the skills, and press "File report".

   | Topic | Shaky skills |
   |-|-|
   | Limits | Rational expressions, Fractions |
   | Limits | Factoring |
   | Chain rule | Power rule, Composition, Fractions |

4. Go to Gaps, and read the ranking beneath the flows.

   | Refresher | Sessions helped | With those above | Most often beneath |
   |-|-|-|-|
   | 1 Fractions | 2 | 67% of those with a gap | Limits, Chain rule |
   | 2 Factoring | 1 | 100% of those with a gap | Limits |
   | 2 Composition | 1 | 100% of those with a gap | Chain rule |

Rational expressions and Power rule aren't ranked, since Fractions is beneath each and was shaky in the same session. Factoring and Composition are tied, so they share a place.

To add a tutor, invite them under People. `stet run` prints the invitation's link in place of mailing it. What you enter is saved in the folder data/.

## Before you rely on it
- **The plan's today is UTC's,** wherever the user is.
- **Look over the leads in People when you remove one.** Disabling a lead, or making them a tutor, withdraws their invitations that haven't been accepted. Their accepted invitations and their promotions stand.
- **An invitation that was saved before the app recorded senders has no known sender, and is left alone.** Withdraw it under People, or send it again, which makes it yours.
- **Back up before deploying the version that added the plan.** It keeps each saved refresher day, but an earlier version can't open the data afterward.

## What's proved, and what's tested
    stet prove             # proves the claims
    stet test --scripts    # runs the tests, which need Chromium and Python 3, and tries the built server

The proofs are about the server. They take on trust Stet's store, and that each call comes with its real caller and the right time.

### Proved
**The map** (src/state.stet, src/skills.stet)
- The saved map never has a circle, and reports are traced by exactly the saved links.
- The code that adds a link refuses just when it would close a circle or a skill doesn't exist. Adding or removing a link changes no other.
- Only a lead changes a skill, a link or a day in the plan.
- No skill is removed, or given a name that another has.

**The totals on the first screen** (src/gaps.stet, src/true_counts.stet)
- They count each report of the chosen topic, person and period once, and no others. A period is 28 days, 84 days or all time.
- A session's roots are exactly its shaky skills with nothing shaky beneath them. It has a gap just when something was shaky.
- Each topic has one flow to each of its roots, with the right number of sessions.
- The ranking has each root once, with the most sessions first. A tie goes to the skill that was added first, and a running total counts each session once.

**The plan** (src/plan.stet, src/true_plan.stet, src/refreshers.stet)
- The forecast has just the *coming* topics, which are the unretired calculus skills that start after today.
- It counts, once each, the sessions that have a gap, those that are *helped* by a refresher in time for some root, and those that are *covered* by one for every root. *In time* is 1 to 28 days before the topic starts.
- A refresher's number counts the sessions with that root, on the coming topics that it's in time for.
- An unretired skill is suggested, once, just when a session on a coming topic has it as a root with no refresher in time. Of the days just before those topics start, it gets the one that reaches the most such sessions, or the earliest on a tie. Suggestions are ranked by that number, with ties as above.
- In "Did it help?", Before equals After if each compared topic has the root in the same share of its sessions on both sides.

**Reports, and who sees them** (src/reports.stet, src/access.stet, src/privacy.stet)
- A saved report has no place for a student's name. Filing, correcting or deleting one changes nothing else in the app's tables.
- Only its tutor writes or changes a report, and only they or a lead can delete it.
- One person's totals are given only to that person and the leads.
- A tutor gets the same totals, "Filed by" list, plan, skill's figures and refusal to open a report, whichever colleague filed it. The totals are exact, so comparing them before and after a report still shows its topic and roots.
- The functions that decide access open a report only for its tutor and the leads, and give its tutor's address only to a lead. Under "Filed by", they offer a tutor nobody else.

### Checked
- **On every change,** which isn't saved if it fails: links and reports mention only skills that exist, and a report doesn't tick its own topic. A skill has up to 100 refresher days, and none twice. Only a lead sets someone else's name. An open invitation keeps its sender, who is still a lead and isn't disabled.
- **At a release's first start:** the saved map has no circle.
- **By the compiler:** no change skips its proof, only three functions look inside a saved report, and only site/src/today.stet reads the page's clock.

### Only tested
Everything else is only tested. That includes these:

- **The whole page,** with its percentages, "Set for", the drawings and the roots that it shows for one report.
- **Skills:** which names count as the same, that a free one is accepted, the limit of 500, the wording of a refused circle, the weekly figures and the suggested links.
- **Reports:** which are accepted, that a correction saves what was entered, and the history's rows, order and search.
- **The plan:** which changes are accepted and what they save, that it shows every saved day, and the figures in "Did it help?".
- **People:** signing in, invitations and roles, and the names, addresses and order of the people whom a lead is shown.
- **Privacy:** that each screen's query asks the functions that decide access and sends just what they allow, and that a tutor's history and the replies to their changes don't tell who filed a report. How long a reply takes isn't checked at all.

Most tests are *scenes*, which run the real page against the real server on a simulated network and clock. They include stale screens, lost replies, a killed server, two leads acting at once, midnight, data that an earlier version saved, and the longest names on screens from 320 to 1,280 pixels wide. These scripts try the built server:

| Script | What it does |
|-|-|
| test/busy_year.sh | It files 10,000 reports, and compares the totals, the plan and "Did it help?" with a separate count. |
| test/full_map.sh | It compares the totals on a map of 500 skills. |
| test/crowded_reports.sh | It compares the totals and the plan when reports tick hundreds of skills. |
| test/many_invitations.sh | It disables a lead who has 10,000 open invitations. |
| test/reading_order.sh | It checks the order in which Chromium draws each line, with names that change the direction of text. |
| test/play.sh | It opens the first screen in Chromium. |
| slow/full_plan.sh | It compares the plan and "Did it help?" with 500 starts and 50,000 refreshers. It takes over a minute, so it's run by hand. |

Those that compare with a separate count also fail if a read takes 3 seconds.

## The code
- share/ has the map and the tracing, which the server and the page both use. Start with session.stet.
- src/ is the server. state.stet has the saved data and its rules, and access.stet says who may see what. gaps.stet has the first screen's totals, calendar.stet changes the plan, and plan.stet reads it. saved_links.stet, privacy.stet and the files that begin with true_ are only for the proofs.
- site/ is the page, which starts in site/src/app.stet.
- AGENTS.md says how to make a change, and where the tests' helpers are.

The page uses Stet's look, data table, zoomable frame, combobox, dialogs, toasts, tooltips and icons. Stet has no part for charts, so the flows and the map are drawn here. These parts are left out:
- `tree_view` doesn't fit, since a skill can be beneath several others.
- `MultiSelect` doesn't fit, since each link is saved or refused by itself.
- `drafts.Autosave` can't keep a report's ticks.
- "Filed by" is a plain select and not a combobox, to match Topic and Period beside it.
- The plan's calendar is a list and not a data table, since it's always in the order of its days, and shows each date once.

## Putting it online
Stet's pages are experimental, and this one has only been tried in Chromium. It needs at least Safari 16.4, Chrome 109 or Firefox 121.

For a hosting service, run `stet release --verify --target x86_64-linux-gnu` and then `stet deploy docker`, which adds a Dockerfile and out/backup. That second command needs the whole of Stet, and fails in a copy that leaves out its deploy tools. Ship everything in out/, and give it these settings.
- HOST=0.0.0.0 serves other machines, and PORT is 8080 by default. HOSTS lists the names that people call it by, separated by commas, such as gaps.example.com or a router's nas.lan or nas.fritz.box. The server refuses any other, apart from an address or a local name such as localhost.
- STET_BEHIND_PROXY=https says that a proxy in front of it handles TLS. With no proxy, as on a local network, set it to `none`. Passwords and cookies then travel unencrypted.
- DATA is the folder that it saves in, which has to be on a disk that lasts. After the first start, set DATA_THERE=1, so that it won't start empty if that disk is missing.
- ADMIN_EMAIL and ADMIN_PASSWORD add the first lead. Use an address that's yours, since its mail can reset the password. If no lead can sign in, a new address adds another.
- SMTP is the mail relay's HOST:PORT, and SMTP_LOGIN is user:password@HOST if it needs a login. MAIL_FROM is the sender's address, and SITE_URL is where a mail's links lead. Without mail, no tutor can be invited.

**Back up DATA with `out/backup --from FOLDER --to NEW_FOLDER`, and never with cp.** The server keeps no other copy, so do that every day and before each deploy, and keep the backups on another machine. Going back to one loses whatever was saved after it, including changes to passwords, roles and who is disabled, so look over People afterward.
