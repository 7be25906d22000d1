# Has It Happened Again

A follow-up survey for rare laptop glitches, which waits for enough trouble-free use before it believes a fix.

Testers say how often a glitch strikes, such as 4 times in 200 hours. An engineer announces a fix, and the same testers are asked again. At that rate, 150 quiet hours would have held 3 failures. When the expected failures reach the team's threshold with none observed, the fix is confirmed, and one recurrence reopens it. Until then, the app says whose reply would add the most, and an engineer can ask them. A fix's engineer is mailed when a report confirms or reopens it, and again if a mailed confirmation goes back to Watching.

Testers take days to install a fix, and some go back, so each says when they change build. Only their time on the fix can confirm or reopen it. What they report from an old build has totals of its own, and joins their rate for the next fix. **The app takes a tester's word for which build they're on.**

A tester who gave the wrong time for an install can put it right, with "Correct this time" beside "You've been running 24.1 since…". It can move earlier or later, but not to before the announcement or when they last went back, and not into one of their reports. Their next report and the ranking then go by the new time.

A rate is taken over at least 50 hours. So 1 failure in 1 hour counts as once every 50 hours, and takes 150 quiet hours to confirm a fix.

[NOTES.md](NOTES.md) has the rules.

## Starting it

    ADMIN_EMAIL=you@example.com ADMIN_PASSWORD=a-long-password stet run --watch

Open http://127.0.0.1:8081 and sign in. That account is a lead, who can add a glitch and give out roles under People. Leads can demote or disable each other. Anyone else who joins is a tester, and `stet run` prints the mail with their code. It needs Node 22.15 or later.

Quiet hours are only accepted once they've passed. So to see a fix confirmed soon, report 150 failures in 50 hours as a tester, announce a fix, say that you've installed it, and reply with 1 quiet hour an hour later.

## What's proved
`stet prove` shows these for every input, of calls that don't panic. They trust Stet's store to work as it says, and its sign-in to say who is calling and in which role.

For every fix of every glitch, even one that has been replaced (src/survey.stet, src/evidence.stet and src/tally.stet):
- Its verdict is worked out from that glitch's saved reports, each taken once, and the team's threshold. The summary on a glitch's screen is sent that verdict. That the threshold is the last one saved is only tested.
- It's confirmed exactly when the expected failures reach the threshold and no failure was reported on it. It's reopened exactly when one was, even by a tester who is set aside.
- A report from an old build during that fix adds nothing to the fix's failures, hours or rates. It goes into the rates for later fixes.
- The expected failures are each tester's hours on that fix times their earlier rate, summed exactly and then rounded down. Earlier reports only go into the rate.
- Given the testers' totals, the hours that one of them still needs are the fewest that would reach the threshold. That it's given the right totals is only tested.
- That rate is their earlier failures over their earlier hours, or over 50 if they reported fewer. So no quiet hour counts for more than a fiftieth of its tester's earlier failures.
- A tester who is set aside on that glitch has no rate, and only their recurrences count. Nobody else's figures change, and nor do theirs on another glitch.
- It isn't confirmed unless someone who had the glitch before it, and isn't set aside, has replied from running it.

Whatever anyone asks the server to change (src/rules.stet):
- Only a tester can add, change or withdraw a report, and only their own. Its note belongs to them too.
- A report's period begins no earlier than its fix, and a correction can't move it. No two of a tester's periods on a glitch overlap.
- Only a tester says which build they're on, and only for the latest fix. A new change is no earlier than the fix, their last report or their last change.
- Only that tester can correct a change, and only the time of the install that they're running, of the latest fix. It can't be moved to before the fix or their previous change. Afterwards, each of their replies still covers only time when they say that they were running the fix.
- A new report is filed under the build that its tester was on, and never moves to another. No report spans a change of build.
- Whoever announced a fix can't save quiet hours during it, by a report or a correction, on either build, whatever their role has become.
- A fix is added only while someone who has had the glitch isn't set aside, isn't disabled and is still a tester.
- Reports from before the latest fix can't be added, changed or withdrawn, and a recurrence on a fix can't be taken back.
- Only engineers and leads manage glitches, announce fixes, set hours aside, ask for replies and set someone else's name. Nobody is asked about a glitch twice in 24 hours, and a glitch that has reports or fixes isn't deleted.
- Only a lead changes the threshold. Neither that record nor an announced fix is ever edited or removed.
- No signed-in user's request changes the record of which confirmations were mailed.

Those are about the changes that this release of the app makes. They say nothing of data that another release saved.

Of particular changes (src/reports.stet, src/builds.stet, src/fixes.stet and src/set_aside.stet):
- A new report is accepted exactly when it's from a tester who has had the glitch or is reporting it, was begun on the latest fix and their present build, isn't quiet hours during their own fix, isn't a failure past the daily limit, and has hours that fit its period. Its hours and failures are saved as they were sent.
- A change of build is accepted exactly when it's from a tester, was begun on the latest fix and their present build, is to the other build, isn't too early, and comes with an acceptable report or none. It's saved at the time that they gave, unless the server's clock has been set back, and its report ends there, on the build that they left.
- A correction of an install is accepted exactly when it's from a tester who is running the latest fix, was begun on that fix and their present build, and isn't too early or too late.
  - The earliest is the announcement, when they last went back, or the end of a report from before the install, whichever came last. If an earlier release didn't keep when they went back, the time that they first gave is used, which is only tested.
  - The latest is the start of their first reply on this install. A time less than an hour past that is saved as that start.
  - Any other time is saved as they gave it, unless the server's clock has been set back.
  - It changes no report, ask or other tester's build, and sends none of the survey's mail.
- A tester is running the latest fix exactly when that's the last thing that they said about it. If they've said nothing, as in older data, they count as running it if they've replied to it.
- The daily limit on reporting failures only stops a tester who has already reported one on that build since the fix. So it never keeps a fix from being reopened. That it's 24 reports in 24 hours is only tested.
- A new or corrected report whose hours don't fit its period is refused with a message, and never by a panic.
- No fix is announced while the last one stands confirmed.
- Correcting or withdrawing a report changes no other report. Setting a tester aside, or putting them back, does so for no other tester or glitch.

Of what a tester is sent (src/access.stet, src/reports.stet and src/testers.stet):
- A saved note can only be opened for its owner, an engineer or a lead.
- Their list of reports has only their own, and the function that lists each tester's figures and build gives them only theirs. Neither has an email address in it. That the queries pass those functions the real caller, and that no other route sends a tester an address, is only tested.

## What's checked as it runs
That a saved report's hours fit in its period, or are a failure's one hour, rests on a `where` on `Report`. It's checked whenever a report is made or read from the disk. So a new mutation that forgot to test it would panic and save nothing, and `stet prove` wouldn't object. The limits on hours, failures, the threshold and texts are checked in the same way, as a request is read.

## What's only tested
`stet test` runs the real page against the real server, for several people at once. src/model.tests also compares the server with a plain model of the rules, over long random histories.
- That a valid correction, withdrawal, announcement, ask, set-aside or new threshold is accepted, and that each rule in src/rules.stet refuses a change that breaks it.
- That the first screen and the mail use the latest fix's verdict, and the baseline, the chart, the count of who is running it and the old builds' totals that go with a verdict.
- That a tester can't learn from any route who else has reported, is running a fix and since when, has corrected that, or has been asked or set aside, or what their notes say. The totals, the chart and their own place in the ranking may still let them guess who, in a very small group or if they know when someone replied. In such a group they can also work out when another installed the fix, by correcting their own time and watching their place.
- That someone who is signed out or disabled is refused, and that only a lead gives out roles.
- That a mailed confirmation that goes back to Watching is taken back once, through outages, restarts and a slow relay.
- That the forecast is just what the listed replies would give. It comes from the same proved function as the verdict, but making up those replies isn't proved.
- That the rates on the page, and the hours that a first fix will need, keep to the 50 hours too.
- That the ranking and the time on the page follow a corrected install, and that an engineer's ask still stands after one.
- That data from before testers gave their build keeps its verdicts, and that a refused change saves no report.
- The estimate of whose reply would add the most, who is asked to install a fix, that it stays quick with many testers, the warnings about thin evidence, and the mail, including who gets it.
- Everything on the page, along with stale screens, races, lost replies and restarts.

## What nothing checks
Nothing can check that a tester's hours are true, that they were on the build that they say, or that two accounts aren't one person. **So a made-up rate can confirm a fix, and so can an engineer with a second account.** One tester is enough, and anyone with an email address can join, or reopen a fix. A tester who has installed a fix and says that they haven't can hide a recurrence.

There are two defences. Make the app invitation only, by setting `anyone_may_join` to false in share/joining.stet. And set aside the hours of any tester whom you doubt. Neither stops an engineer, who can invite testers and put their hours back.

## The code
src/ is the server, site/ is the page, and share/ has what both use. Start with src/state.stet and src/evidence.stet.

The page uses Stet's look, data tables, dialogs, menus, tabs, toasts and tooltips. Stet has no part for charts, so the chart and the meter are drawn here. Reports, people, the ranking of testers and those who aren't running a fix are short lists with a note or buttons on each row, so they aren't data tables.

## Putting it online
Stet's pages are experimental.

For a hosting service, run `stet release --verify --target x86_64-linux-gnu` and then `stet deploy docker`, which adds a Dockerfile and out/backup. Ship everything in out/, and give it these settings. `stet doc DEPLOY BACKUPS` has the rest.
- HOST=0.0.0.0 serves other machines, and PORT is 8080 by default. HOSTS lists the names that people call it by, separated by commas, such as notes.example.com or a router's nas.lan or nas.fritz.box. The server refuses any other, apart from an address or a local name such as localhost.
- STET_BEHIND_PROXY=https says that a proxy in front of it handles TLS. With no proxy, as on a local network, set it to `none`. Passwords and cookies then travel unencrypted.
- DATA is the folder that it saves in, which has to be on a disk that lasts. After the first start, set DATA_THERE=1, so that it won't start empty if that disk is missing. Back it up with `out/backup --from FOLDER --to NEW_FOLDER`, and never with cp.
- ADMIN_EMAIL and ADMIN_PASSWORD add a lead. Use an address that's yours, since its mail can reset the password. If no lead can sign in, a new address adds another.
- SMTP is the mail relay's HOST:PORT, and SMTP_LOGIN is user:password@HOST if it needs a login. MAIL_FROM is the sender's address, and SITE_URL is where a mail's links lead.
