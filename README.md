# The Gap Beneath the Calculus

A web app for a tutoring service, written in Stet. The curriculum lead keeps a map of which math skills build on which. After a session, a tutor picks the calculus topic and ticks the earlier skills that were shaky or solid. The app traces each report to its *roots*, the deepest shaky skills, draws the flows from topics to roots, and ranks the refreshers that would help the most sessions.

The lead can also set a day for a refresher and compare the weeks before and after it, and is shown links that the reports suggest and the map lacks. NOTES.md has the rules, and the questions that the brief left open.

## Starting it
    ADMIN_EMAIL=you@example.com ADMIN_PASSWORD=a-long-password stet run --watch

Open http://127.0.0.1:8081 and sign in with those, as the lead. Load the starter map or add your own skills, and invite tutors under People. `stet run` prints each invitation's link in place of mailing it. It and the tests need Node 22.15 or later, and the tests also use Chromium and Python 3.

    stet prove             # proves the claims
    stet test --scripts    # runs the tests, and tries the built server
    stet accept            # records the stored types, after they change

## What's proved, and what's tested
Proved, for every map and every session:
- The function that adds a link refuses exactly those that would close a circle, so a map that has no circle never gets one from it (share/prerequisites.stet).
- A session's roots are exactly its shaky skills that have no shaky skill beneath them. In a map with no circle, every shaky skill is a root or has one beneath it (share/session.stet).
- The ranking lists each root once, with the number of sessions that have it as a root, and never puts one above another that has more (src/tally.stet).

Reading the map and the reports from the store, choosing them by period and topic, and drawing the answers are only tested.

Proved, for every mutation, taking the store's own code on trust (src/state.stet):
- Only a lead changes a skill, a prerequisite or a refresher's day, and no skill is removed.
- A report is only written or changed by its own tutor, and only they or a lead can delete it.

Checked on every change, which isn't saved if it fails: the saved map has no circle, and links and reports only mention skills that exist.

The compiler checks that only three functions look inside a saved report. One is that last check, one feeds the totals, and it's proved that the third opens a report for just its tutor and the leads. That a tutor can't find out who filed another report is only tested. The totals aren't blurred, so when there are few reports they can show what one said.

Everything else is only tested, including the running totals, the weekly figures, the suggested links, the limits on dates and all of the page. The tests have stale screens, lost replies, two leads acting at once and a killed server. test/busy_year.sh files 10,000 reports with the built server, and compares its flows and ranking with a separate count.

## The code
- share/ has the map and the tracing, which the server and the page both use. Start with session.stet.
- src/ is the server. state.stet has the saved data and its rules, and access.stet says who may see what.
- site/ is the page, which starts in site/src/app.stet.

The page uses Stet's look, data table, zoomable frame, combobox, dialogs, toasts, tooltips and icons. It leaves out `tree_view`, since a skill can be beneath several others, and `MultiSelect`, since each link is saved or refused by itself. Stet has no part for charts, so the flows and the map are drawn here.

## Putting it online
Stet's pages are experimental, and `stet doc KNOWN.pages` lists their known bugs.

For a hosting service, run `stet release --verify --target x86_64-linux-gnu` and then `stet deploy docker`, which adds a Dockerfile and out/backup. Ship everything in out/, and give it these settings. `stet doc DEPLOY BACKUPS` has the rest.
- HOST=0.0.0.0 serves other machines, and PORT is 8080 by default. HOSTS lists the names that people call it by, separated by commas, such as gaps.example.com or a router's nas.lan or nas.fritz.box. The server refuses any other, apart from an address or a local name such as localhost.
- STET_BEHIND_PROXY=https says that a proxy in front of it handles TLS. With no proxy, as on a local network, set it to `none`. Passwords and cookies then travel unencrypted.
- DATA is the folder that it saves in, which has to be on a disk that lasts. After the first start, set DATA_THERE=1, so that it won't start empty if that disk is missing. Back it up with `out/backup --from FOLDER --to NEW_FOLDER`, and never with cp.
- ADMIN_EMAIL and ADMIN_PASSWORD add the first lead. Use an address that's yours, since its mail can reset the password. If no lead can sign in, a new address adds another.
- SMTP is the mail relay's HOST:PORT, and SMTP_LOGIN is user:password@HOST if it needs a login. MAIL_FROM is the sender's address, and SITE_URL is where a mail's links lead. Without mail, no tutor can be invited.
