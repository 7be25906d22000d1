# Reviews

## 2027-01-09, at 71c4037
Three bugs were found, and none of them changes the verdict on the fix that's being watched. The threshold is 3 throughout.

### Bugs, worst first
1. **The forecast tells an engineer that a fix needs more time, when the replies that it lists would confirm it.**
   - Input: 200 testers each report 1 failure in 1,000 hours. Eve announces 24.1, they all install it at once, and she opens the glitch 72 hours later. Each is ranked "from about 18 hours".
   - Right answer: about 3.60, "which is enough", since 200 × 18 ÷ 1,000 is 3.6, and NOTES.md has expected failures added up exactly. When each of them then sent 18 quiet hours, the fix was confirmed at 3.60.
   - What it did: "If everyone here replied now, all quiet, that would make about 2.00, so it needs more time too."
   - With two testers: Ann reports 1 in 75 and Bo 1 in 60, and both install at the announcement. At hour 400 each is ranked from about 100 hours, and it says "about 2.99, so it needs more time too". Those two replies confirm it at 3.00.
2. **Whoever announced a fix can save quiet hours on an old build, by correcting a report.**
   - Input: Ann reports 4 in 200 and Bo 3 in 300. Ann is made an engineer, announces 24.1, and is made a tester again. At hour 100 her 100 quiet hours on the old build are refused. She reports 1 failure in 100 hours instead, opens "Correct", sets Failures to 0 and saves.
   - Right answer: a refusal, as for the first report. TICKET.md says "A fix's announcer can't report quiet hours on either build", and that's among the rules in NOTES.md that must always hold.
   - What it did: saved it. Her list has "No failures in 100 hours", the old builds' total has those hours, and her rate for 24.2 is 4 in 300.
3. **A glitch's screen says that nobody has reported it, above a list of its reports.**
   - Input: before any fix, Ann reports 4 in 200, and Eve sets her aside.
   - Right answer: that no report counts, or that everyone who reported it is set aside.
   - What it did: its headline is "Nobody has reported it yet."

### For the owner to decide
Each of these was tried. The first three are gaps that README.md or NOTES.md names.
- **In a small group, a tester can work out when another installed the fix.** In the ticket's case 4, Ann corrects her own time and looks at whether she's first. In six tries she finds that she's first from 48 hours ago on. The totals give her Bo's rate, which is half of hers, so he installed it about 96 hours ago. That also found 72, 48 and 24 hours. Nothing that she's sent has the time in it, but corrections are unlimited and let her ask at will.
- **Neither of README.md's defences stops an engineer.** With the app invitation only, Eve invited a second address of her own as a tester, and confirmed her fix with it in an hour. When a lead set that account aside, she put it back, and the fix was confirmed again.
- **Hours before a saved reply can be lost for good.** At hour 100 Ann says that she installed it just now, reports a recurrence, and corrects her install to 100 hours ago. That's accepted, but those 100 hours can't be reported, since a recurrence can't be withdrawn. They're missing from her rate for the next fix.
- **An engineer can disable any tester,** who then can't report a recurrence of that engineer's fix. NOTES.md doesn't list disabling or inviting among what engineers do.
- **Mail is given up after three days.** With the relay down for two days, the engineer still got the mail that their fix was reopened. After four days they never did. Neither README.md nor NOTES.md says so.

### What else was tried, with nothing wrong
- On the built server: a stranger, a lead and another tester correcting an install; eight installs at once; a repeated report, before and after a kill; the largest report; a second server on the same data; and a data file cut short, which it refuses to open.
- In scenes of the real page: reloading a half-written install or recurrence; moving to another glitch with a form half filled; a new fix while a recurrence was being confirmed; joining with an invited address; numbers such as "1,000", "1.5", "1e3" and "１２"; and a 60-character build at 360 px, in pictures.
- In scenes of the server: the largest number of days ago; control characters and emoji in mailed titles; and twelve mailboxes that keep putting mail off, beside one that works.

Not tried: data from an earlier release, other languages' number formats, a real mail relay, and more than 200 testers.

## 2027-01-09, a second review, at d4995ff
This one looked where the first didn't, and didn't try its findings again. One small bug was found, in the wording of a screen. No wrong verdict, lost data or leak was found. The threshold is 3 throughout.

### The bug
1. **A fix's screen says that nothing has been reported, above a list of those reports.** It's like bug 3 above, but in two other sentences, and it takes just one tester who is set aside.
   - Input: Ann reports 4 in 200 and Bo 3 in 300. Eve announces 24.1, and both install it. At hour 200 Ann reports 100 quiet hours and goes back. At hour 210 she reports 2 failures in 10 hours on the old build. Eve sets her aside, and opens the glitch.
   - Right answer: that no use counts yet, or that the only reports are set aside. The totals rightly leave Ann out, but she did report.
   - What it did: it says "Nobody has reported any use on the fix." and "Nothing has been reported on an old build." Below those are her "No failures in 100 hours", on fix 1, and "2 failures in 10 hours", on an old build.

### For the owner to decide
Each of these was tried.
- **A false alarm gives its tester a rate, which can confirm the fix alone.** Cy, who has never had the glitch, reports 1 failure in 1 hour on 24.1 by mistake. Eve announces 24.1 again, as NOTES.md says to. Cy now counts as once every 50 hours, and his 150 quiet hours confirm it, with both warnings about thin evidence. Nothing tells Eve to set him aside. Ann, who has run 24.1 all along, is told to install it, and her true "14 days ago" is refused.
- **An engineer isn't told when a confirmation is taken back.** Ann reports 150 quiet hours, and Eve is mailed "Your fix is confirmed". Ann corrects that to 15 hours. The fix is back to Watching at 0.30, and Eve gets no more mail.
- **Hours that count for nothing are stated as evidence.** Only Ann had the glitch before 24.1, at 4 in 200. Cy first has it afterwards, on the old build, and then reports 400 quiet hours on the fix. The screen says "At the testers' earlier rates, 400 hours would have brought 0.00 failures", with 0 of 1 replied. Once Ann adds 150, the mail says "Testers have had 550 quiet hours on 24.1, in which 3.00 failures would have been expected". The 3.00 is right, but nothing says that it comes from 150 of those hours, and Cy isn't told that his add nothing.
- **Two engineers can announce the same build, which starts the count again for good.** A lead has "24.1" typed when Eve announces 24.1, and Ann installs it. The lead's "Announce" is refused with "this has changed since you opened it. Please check it and try again", which doesn't mention a fix. A second click announces 24.1 as fix 2. Ann is mailed again, and no longer counts as running it.
- **Swapped numbers aren't questioned in a correction.** A new report of 200 failures in 4 hours is met with "Is it really…?". Correcting a report to those numbers is saved at once, and 1 quiet hour then confirmed the next fix at 4.00.
- **The hours that a tester still needs can be overstated near the threshold.** Ann had 10 in 501 and has replied with 150 quiet hours. Bo, at 1 in 1,000, is told "About 10 hours more", and 6 confirmed it.

A slip of wording: 49 failures in 50 hours is shown as "once every 1 hours".

### What else was tried, with nothing wrong
- Earlier releases: data saved by the build of da2c119, added to by 1ac670f, and then opened by this one. The verdict, sessions, an install that only a reply shows, a second install and waiting mail all came through. Going back to da2c119 is refused, rather than losing data.
- Size, on the built server: 2,000 testers with a report on each of 20 glitches, and then 16,000 replies to one fix. Each query that was timed took under 0.1 s, the announcement's 2,000 mails went out in 4 s, and Chromium opened that glitch in 1 s.
- Mail, over SMTP to a small local relay: a relay that puts mail off across restarts; addresses with accents, capitals or an apostrophe; and a SITE_URL that ends in a slash.
- Accounts: two leads demoting each other at once, 60 times; an engineer inviting again or deleting an invited lead; deleting an account that's in use; joining after an invitation has expired; and ADMIN_EMAIL set to a tester's address.
- In Chromium: an engineer demoted with a glitch open; signing in after someone who left a note half written; going back in the history with a correction open; going back to an old build at 360 px; and random steps in three people's tabs.
- In scenes of the page: numbers typed in German, French and Arabic; a recurrence sent offline or to a full disk; a report that changes while it's being corrected; a set-aside dialog that's open as a reply arrives; a screen left open for a day; and paging and searching 31 glitches.

Not tried: backing up and restoring, since `stet deploy docker` doesn't run where this review was done; a relay with TLS or a login; and many open screens at once on a large survey.
