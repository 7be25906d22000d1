# Has It Happened Again

This is a follow-up survey for laptop glitches that strike so rarely that a quiet week proves nothing. It waits for enough trouble-free use before it believes a fix.

Suppose that a tester's laptop failed to wake 4 times in 200 hours. At that rate, 150 quiet hours on a fix would have held 3 failures. A fix is confirmed when those expected failures, added up over all the testers, reach the team's threshold with none observed. The threshold starts at 3, and a single recurrence reopens the fix.

- **Testers** report how many times a glitch happened in how many hours of use. After a fix is announced, they say when they installed it, and report again.
- **Engineers** add glitches and announce fixes. While a fix is being watched, they see whose reply would add the most and can ask for it. They can set aside hours that they doubt, and are mailed when a report confirms or reopens their fix.
- **Leads** do what engineers do. They also set the threshold, and give out roles under People.

[NOTES.md](NOTES.md) has the full rules.

## From starting it to a confirmed fix
You need Stet, and Node 22.15 or later. Quiet hours are only accepted once they've passed, so this example uses a very frequent glitch, and takes just over an hour. Start the server from this folder:

    ADMIN_EMAIL=you@example.com ADMIN_PASSWORD=a-long-password stet run --watch

1. Open http://127.0.0.1:8081 and sign in with that address and password. This account is a lead. Press **Add a glitch**, give it the title "No wake", and press **Add**.
2. Open the same address in a private window, where you'll be the tester. Press **Create an account**, enter ann@example.com, a name and a password, and press **Join**. The server prints its mail in the terminal, so copy the code from there and press **Join** again.
3. As the tester, open "No wake". Enter 150 under **Times it happened** and 50 under **Hours of use**, and press **Send report**. The page asks "Is it really 150 failures in 50 hours?", so press **Yes, report it**.
4. As the lead, press **Announce a fix**, enter 24.1 as the build, and press **Announce**.
5. As the tester, answer "Have you installed 24.1?" with **Yes, I have**. Choose **Just now**, and press **Save my install**.
6. Wait for an hour. As the tester, choose **No, all quiet**, enter 1 under **Hours of use**, and press **Send report**.

That hour would have held 3 failures, so both windows now say "Fixed. It would have happened by now." The terminal shows the lead's mail, "Your fix is confirmed: No wake".

## What's proved and what's tested
`stet prove` shows the following for every call that doesn't panic. It trusts Stet's store and sign-in, and its rules on changes say nothing of data that another release saved.
- A fix is confirmed exactly when its expected failures reach the threshold and no failure was reported on it, and reopened exactly when one was. That the threshold is the last one saved is only tested.
- The expected failures are each tester's hours on the fix times their earlier rate, taken over at least 50 hours. Earlier reports only give that rate, and neither time on an old build nor the quiet hours of a tester who is set aside count toward the fix.
- Only a tester can change their own reports or say which build they're on. No two of their reports on a glitch overlap, and none spans a change of build.
- Reports from before the latest fix can't be changed, a recurrence can't be taken back, and nobody saves quiet hours during their own fix.
- A new report, a change of build and a correction of an install are each accepted exactly when they meet their conditions. The size of the daily limit on reports is only tested.
- Only engineers and leads manage glitches, announce fixes, set hours aside and ask for replies. Only leads change the threshold.
- A saved note can be opened only for its tester, an engineer or a lead. That each query passes on who is really asking is only tested.

That a saved report's hours fit its period, and the limits on numbers and texts, are also checked as the server runs.

Everything that the page shows, all of the mail, the ranking and its forecast, and the rest of what testers can't learn about each other are only tested. So are races, restarts, data from earlier releases, and that other valid requests are accepted. `stet test` runs the real page against the real server, and compares the server with a plain model of the rules over long random histories.

## Its limits
Nothing can check that a tester's hours are true, that they were on the build that they say, or that two accounts aren't one person. **So a made-up rate can confirm a fix, and so can an engineer with a second account.** One tester is enough, and anyone with an email address can join, or reopen a fix. A tester who has installed a fix and says that they haven't can hide a recurrence.

There are two defences. You can make the app invitation only, by setting `anyone_may_join` to false in share/joining.stet, and you can set aside the hours of any tester whom you doubt. Neither stops an engineer, who can invite testers and put their hours back. Leads can demote or disable each other.

Testers aren't told who else has reported. But the totals, the chart and their own place in the ranking may let them guess, in a very small group or if they know when someone replied. In such a group they can also work out when another installed the fix, by correcting their own time and watching their place.

## The code
The server is in src/, the page is in site/, and share/ has what both use. Start with src/state.stet and src/evidence.stet, and read [AGENTS.md](AGENTS.md) before you change anything.

The page uses Stet's look, data tables, dialogs, menus, tabs, toasts and tooltips. Stet has no part for charts, so the chart and the meter are drawn here. Reports, people, the ranking of testers and those who aren't running a fix are short lists with a note or buttons on each row, so they aren't data tables.

## Putting it online
Stet's pages are experimental.

For a hosting service, run `stet release --verify --target x86_64-linux-gnu` and then `stet deploy docker`, which adds a Dockerfile and out/backup. Ship everything in out/, and give it these settings. `stet doc DEPLOY BACKUPS` has the rest.
- HOST=0.0.0.0 serves other machines, and PORT is 8080 by default. HOSTS lists the names that people call it by, separated by commas, such as notes.example.com or a router's nas.lan or nas.fritz.box. The server refuses any other, apart from an address or a local name such as localhost.
- STET_BEHIND_PROXY=https says that a proxy in front of it handles TLS. With no proxy, as on a local network, set it to `none`. Passwords and cookies then travel unencrypted.
- DATA is the folder that it saves in, which has to be on a disk that lasts. After the first start, set DATA_THERE=1, so that it won't start empty if that disk is missing. Back it up with `out/backup --from FOLDER --to NEW_FOLDER`, and never with cp.
- ADMIN_EMAIL and ADMIN_PASSWORD add a lead. Use an address that's yours, since its mail can reset the password. If no lead can sign in, a new address adds another.
- SMTP is the mail relay's HOST:PORT, and SMTP_LOGIN is user:password@HOST if it needs a login. MAIL_FROM is the sender's address, and SITE_URL is where a mail's links lead.
