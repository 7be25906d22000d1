# Has It Happened Again

A follow-up survey for rare laptop glitches, which waits for enough trouble-free use before it believes a fix.

Testers say how often a glitch strikes, such as 4 times in 200 hours. An engineer announces a fix, and the same testers are asked again. At that rate, 150 quiet hours would have held 3 failures. When the expected failures reach the team's threshold with none observed, the fix is confirmed, and one recurrence reopens it. Until then, the app says whose reply would add the most, and an engineer can ask them.

[NOTES.md](NOTES.md) has the rules, and the questions that the brief left open.

## Starting it

    ADMIN_EMAIL=you@example.com ADMIN_PASSWORD=a-long-password stet run --watch

Open http://127.0.0.1:8081 and sign in. That account is a lead, who can add a glitch and give out roles under People. Leads can demote or disable each other. Anyone else who joins is a tester, and `stet run` prints the mail with their code. It needs Node 22.15 or later.

Quiet hours are only accepted once they've passed. So to see a fix confirmed soon, report 3 failures in 1 hour, announce a fix, and reply an hour later.

## What's proved
`stet prove` shows these for every input. They trust Stet's store to work as it says.

Given a glitch's reports (src/evidence.stet and src/tally.stet):
- A fix is confirmed exactly when the expected failures reach the threshold and none was reported on it. It's reopened exactly when one was.
- The expected failures are each tester's hours on that fix times their earlier rate, summed exactly and then rounded down. Earlier reports only go into the rate.
- No fix is confirmed unless someone had the glitch before it, and someone has replied since.
- Setting a tester aside never hides a recurrence.

Whichever mutation is called (src/rules.stet):
- Only a tester can add, change or withdraw a report, and only their own.
- A report's period begins no earlier than its fix or that tester's last report, and its quiet hours fit in that period.
- Reports from before the latest fix can't be added, changed or withdrawn, and a recurrence can't be taken back.
- Only engineers and leads manage glitches, announce fixes, set hours aside and ask for replies. Nobody is asked about a glitch twice in 24 hours.
- Only a lead changes the threshold. Neither that record nor an announced fix is ever edited or removed.

A saved note can only be opened for its owner, an engineer or a lead (src/access.stet).

## What's only tested
`stet test` runs the real page against the real server, for several people at once.
- Fetching the right reports and threshold for a verdict, leaving out the hours that are set aside, and that a valid report is accepted.
- That a tester can't learn who else has reported, or read their notes. In a very small group, the totals and the chart may let them guess who.
- The estimate of whose reply would add the most, the warnings about thin evidence, and the mail.
- Everything on the page, along with stale screens, races, lost replies and restarts.

Nothing can check that a tester's hours are true, or that they were running the fixed build.

## The code
src/ is the server, site/ is the page, and share/ has what both use. Start with src/state.stet and src/evidence.stet.

The page uses Stet's look, data tables, dialogs, menus, tabs, toasts and tooltips. Stet has no part for charts, so the chart and the meter are drawn here. Reports, people and the ranking of testers are short lists with a note or buttons on each row, so they aren't data tables.

## Putting it online
Stet's pages are experimental.

For a hosting service, run `stet release --verify --target x86_64-linux-gnu` and then `stet deploy docker`, which adds a Dockerfile and out/backup. Ship everything in out/, and give it these settings. `stet doc DEPLOY BACKUPS` has the rest.
- HOST=0.0.0.0 serves other machines, and PORT is 8080 by default. HOSTS lists the names that people call it by, separated by commas, such as notes.example.com or a router's nas.lan or nas.fritz.box. The server refuses any other, apart from an address or a local name such as localhost.
- STET_BEHIND_PROXY=https says that a proxy in front of it handles TLS. With no proxy, as on a local network, set it to `none`. Passwords and cookies then travel unencrypted.
- DATA is the folder that it saves in, which has to be on a disk that lasts. After the first start, set DATA_THERE=1, so that it won't start empty if that disk is missing. Back it up with `out/backup --from FOLDER --to NEW_FOLDER`, and never with cp.
- ADMIN_EMAIL and ADMIN_PASSWORD add a lead. Use an address that's yours, since its mail can reset the password. If no lead can sign in, a new address adds another.
- SMTP is the mail relay's HOST:PORT, and SMTP_LOGIN is user:password@HOST if it needs a login. MAIL_FROM is the sender's address, and SITE_URL is where a mail's links lead.
