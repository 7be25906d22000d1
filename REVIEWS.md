# Reviews

## 2027-01-09, at 71c4037
Three bugs were found, and none of them changes the verdict on the fix that's being watched. The threshold is 3 throughout.

### Bugs, worst first
1. **The forecast tells an engineer that a fix needs more time, when the replies that it lists would confirm it.**
   - Input: 200 testers each report 1 failure in 1,000 hours. Eve announces 24.1, they all install it at once, and she opens the glitch 72 hours later. Each is ranked "from about 18 hours".
   - Right answer: about 3.60, "which is enough", since 200 × 18 ÷ 1,000 is 3.6, and NOTES.md has expected failures added up exactly. When each of them then sent 18 quiet hours, the fix was confirmed at 3.60.
   - What it did: "If everyone here replied now, all quiet, that would make about 2.00, so it needs more time too."
   - With two testers: Ann reports 1 in 75 and Bo 1 in 60, and both install at the announcement. At hour 400 each is ranked from about 100 hours, and it says "about 2.99, so it needs more time too". Those two replies confirm it at 3.00.
2. **Whoever announced a fix can save quiet hours on an old build, by correcting a report.**
   - Input: Ann reports 4 in 200 and Bo 3 in 300. Ann is made an engineer, announces 24.1, and is made a tester again. At hour 100 her 100 quiet hours on the old build are refused. She reports 1 failure in 100 hours instead, opens "Correct", sets Failures to 0 and saves.
   - Right answer: a refusal, as for the first report. TICKET.md says "A fix's announcer can't report quiet hours on either build", and that's among the rules in NOTES.md that must always hold.
   - What it did: saved it. Her list has "No failures in 100 hours", the old builds' total has those hours, and her rate for 24.2 is 4 in 300.
3. **A glitch's screen says that nobody has reported it, above a list of its reports.**
   - Input: before any fix, Ann reports 4 in 200, and Eve sets her aside.
   - Right answer: that no report counts, or that everyone who reported it is set aside.
   - What it did: its headline is "Nobody has reported it yet."

### For the owner to decide
Each of these was tried. The first three are gaps that README.md or NOTES.md names.
- **In a small group, a tester can work out when another installed the fix.** In the ticket's case 4, Ann corrects her own time and looks at whether she's first. In six tries she finds that she's first from 48 hours ago on. The totals give her Bo's rate, which is half of hers, so he installed it about 96 hours ago. That also found 72, 48 and 24 hours. Nothing that she's sent has the time in it, but corrections are unlimited and let her ask at will.
- **Neither of README.md's defences stops an engineer.** With the app invitation only, Eve invited a second address of her own as a tester, and confirmed her fix with it in an hour. When a lead set that account aside, she put it back, and the fix was confirmed again.
- **Hours before a saved reply can be lost for good.** At hour 100 Ann says that she installed it just now, reports a recurrence, and corrects her install to 100 hours ago. That's accepted, but those 100 hours can't be reported, since a recurrence can't be withdrawn. They're missing from her rate for the next fix.
- **An engineer can disable any tester,** who then can't report a recurrence of that engineer's fix. NOTES.md doesn't list disabling or inviting among what engineers do.
- **Mail is given up after three days.** With the relay down for two days, the engineer still got the mail that their fix was reopened. After four days they never did. Neither README.md nor NOTES.md says so.

### What else was tried, with nothing wrong
- On the built server: a stranger, a lead and another tester correcting an install; eight installs at once; a repeated report, before and after a kill; the largest report; a second server on the same data; and a data file cut short, which it refuses to open.
- In scenes of the real page: reloading a half-written install or recurrence; moving to another glitch with a form half filled; a new fix while a recurrence was being confirmed; joining with an invited address; numbers such as "1,000", "1.5", "1e3" and "１２"; and a 60-character build at 360 px, in pictures.
- In scenes of the server: the largest number of days ago; control characters and emoji in mailed titles; and twelve mailboxes that keep putting mail off, beside one that works.

Not tried: data from an earlier release, other languages' number formats, a real mail relay, and more than 200 testers.
