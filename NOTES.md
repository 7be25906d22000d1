# Notes

## Open questions
- **Should leads who were mailed a confirmation also hear that it's taken back, if the fix's engineer has returned by then?** For now that goes to the engineer alone, as the other verdicts do.
- **Should "No longer confirmed" be dropped if a new fix is announced while it's held up?** Other mail is. For now this still goes, and names the old build, since that could still be shipped.

## Rules that must always hold
Who does what:
- **Testers** enter their own hours, and nobody else can enter, change or withdraw them. Anyone may join, unless share/joining.stet makes it invitation only, and everyone who joins is a tester.
- Only a tester says which build they're on. Only they can correct the time of their own install, and only for the latest fix.
- **Engineers** add and describe glitches, announce fixes, ask testers for a reply, and set a tester's hours aside. They can also invite and disable testers. They can't enter hours. An account has one role at a time, so an engineer who sees the glitch can't reopen a fix with theirs.
- **Leads** do what engineers do. Only they change the team's threshold and give out roles.

Who sees what:
- Everyone who is signed in sees every glitch, its fixes, its totals, how many are running each fix, and a chart of each reply's figures and time, with no names on it. A visitor sees none of it.
- Who reported what, and the note that came with it, is seen only by that tester, engineers and leads.
- Who is running a fix, and since when, is seen only by that tester, engineers and leads. That goes for a corrected time too.
- A tester is never sent another tester's address.

The evidence:
- A fix is confirmed only when the failures that would have been expected reach the team's threshold, and none has been observed.
- A fix is confirmed or reopened only by reports on time when their tester was running it. No report spans a change of build, and a saved report never moves to another build.
- No quiet hour counts for more than a fiftieth of its tester's earlier failures. A tester with 50 earlier hours or more counts at just the rate that they reported.
- Whoever announced a fix can't save quiet hours during it, by a report or a correction, on either build, even after becoming a tester. They can report a failure, correct it to other numbers with a failure, and withdraw it unless it's a recurrence.
- A single recurrence, which is a failure on the fix, reopens it, even if it was confirmed. It stays reopened, even if that tester goes back to an old build. A recurrence can't be taken back, so after a false alarm an engineer announces the fix again.
- Reports from before a fix never count toward it. They only give each tester's earlier rate.
- Once a fix is announced, nobody can add to, change or withdraw the reports from before it.
- Nobody reports more hours than have passed since the fix was announced, since their own last report, or since their last change of build. The one exception is that a failure can be reported as 1 hour, however soon it comes.
- A fix is announced only while someone whose quiet hours would count can reply: they've had the glitch, aren't set aside or disabled, and are still a tester. Once it's announced it stands, whoever leaves.
- The forecast says "enough" exactly when the replies that it lists would confirm the fix.
- A fix can't be backdated, so its hours count from the announcement.
- An announced fix is never changed or removed, and nor is the record of who changed the threshold.

The mail:
- A mailed confirmation that goes back to Watching is taken back by mail.

## Other rules that a user would notice
Changing build:
- Each fix starts with nobody running it. Any tester can say that they've installed the latest fix, then that they've gone back to an old build, and so on, whatever its verdict.
- They say when: now, or a whole number of hours or days ago. A time before the announcement, the end of their last report or their last change is refused, giving the earliest that's allowed. "Now" is always allowed, even if the server's clock has been set back.
- A change can come with a report on the build that they left, which ends at the change. Both are saved or neither is. Time before a change can't be reported later, even if that report is withdrawn, unless an install is corrected to take it in.
- A report, a change or a correction of an install is refused if a fix was announced, or their build changed, while it was being written. That includes a change there and back.
- In data from before testers gave their build, whoever had reported on a fix counts as having installed it at its announcement, even if they then withdraw that report. Nobody else does.

Correcting an install:
- A tester who is running the latest fix can correct when they installed it, whatever its verdict, and as often as they like. They give the time as for an install. The time of going back can't be corrected.
- It can't be before the announcement, when they last went back, or the end of a report from before this install. The refusal gives the earliest that's allowed. If an earlier release didn't keep when they went back, it can't be before the time that they first gave.
- It can't be after the start of their first reply on this install. The refusal gives the latest that's allowed, in whole hours ago, and giving that many hours saves that start.
- From then on, their next report, the ranking and the time that's shown go by the corrected time. Saved reports stay as they are, and so does their pace in the ranking.
- To count hours from before a saved reply, the tester withdraws their replies and reports again. A recurrence can't be withdrawn, so hours before a saved recurrence can't be reported later. The dialog says which applies.
- It comes with no report and sends no mail. It's neither a reply nor a change of build, so an engineer's ask still stands, and a report that was begun before it can still be sent.

Reports on an old build:
- A tester who isn't running the latest fix has to say whether they've installed it before each report, with no answer preselected.
- Such a report isn't a reply or a recurrence, and sends no mail. The fix's figures and chart leave it out, and show its failures and hours as totals of their own, which leave out testers who are set aside. Lists of reports mark it.
- It changes nobody's rate for this fix, and gives a newcomer none. It joins their earlier rate for later fixes.
- A newcomer who has only had the glitch on an old build isn't in the fix's counts, and isn't asked to install it. The first screen's count of affected testers does include them.
- Until the next fix it can be corrected or withdrawn, failures too, but a newcomer's first report can't be corrected to have none.

Rates, reports and fixes:
- A tester's earlier rate is all their failures over all their hours before the fix, including those during earlier fixes, on either build. If those hours total fewer than 50, it's their failures over 50.
- Every figure uses the rate that counts, for old fixes too, and the screen says why where it isn't the one that was reported. Reports and totals of hours show what was reported.
- The expected failures are each tester's hours on the fix times their own rate, added up exactly, and shown rounded down to two decimals.
- One earlier failure is enough for a rate, and one tester may confirm a fix alone. The page warns when most of the evidence comes from one tester, or from those who had it only once.
- The threshold starts at 3, and can be from 1 to 20. A new one applies to every fix, even one that was confirmed or replaced. The lead is first shown which glitches' latest fixes it would change.
- The page asks "Is it really…?" before it sends a report with more failures than hours, or a correction that changes the numbers to such. A new recurrence gets just its own question, which gives its numbers.
- Hours are whole, from 1 to 50,000 in a report, with up to 1,000 failures.
- A tester can send 24 reports with failures on a glitch in any 24 hours on the fix, and as many on an old build. Each fix starts both counts afresh. A report counts from when it was sent, even if it ends at an earlier change. After that, they add failures by correcting a report.
- A tester's first report on a glitch needs at least one failure. Each later one covers just the time since their last.
- A tester who first reports after a fix can report a recurrence. They have no earlier rate for that fix, so their quiet hours add nothing to it, and are refused until they've had the glitch.
- The hours of a tester with no earlier rate are in the totals, on the screen and in the mail, but add no evidence.
- A false alarm gives its tester a rate for the next fix, so an engineer should set them aside.
- A tester can correct or withdraw a report until the next fix is announced. Withdrawing frees its hours only if it's their latest, so one who withdraws their first and keeps a later one can't look back again.
- A fix can't be announced while the last one stands confirmed. The page offers the button only when a fix would be accepted.
- Names may repeat. So on a glitch's screen, in its dialogs and under "Best to ask", engineers and leads always see a tester's email address with their name.
- A tester who is set aside sees why. Their quiet hours stop counting for all of that glitch's fixes, but their recurrences still count.
- An empty total is said to have nothing that counts, in the same words whether or not anyone is set aside.
- A fix's count of who is running it is out of the same affected testers as its count of replies. For a fix that was replaced, it's as things stood then. Engineers see the build of each tester who has reported the glitch.
- Only testers who are running the fix are ranked by whose reply would add the most. That's an estimate: their rate times the hours that they've probably used since their install or last report, whichever is later. It goes at the pace of their earlier reports on either build, or 6 hours a day until those span a day.
- The engineers' forecast is the verdict that those hours would give if they were all reported as quiet. It's rounded down once, so it can be more than its rows add up to.
- The hours that a tester is told are still needed are the fewest with which they alone would confirm the fix.
- While a fix is being watched, engineers see the others who could reply listed apart, highest rate first, and can ask them to install it. Their first screens ask them to install it and say so, as the announcement's mail does.
- A tester who is disabled or promoted isn't asked any more, and the hours that they reported still count.
- Affected testers who aren't set aside are mailed when a fix is announced, and its engineer when a report confirms or reopens it.
- If a fix's engineer is disabled or has become a tester by the time that mail goes out, each lead who can sign in gets it instead. A lead who hasn't accepted their invitation doesn't.
- Nobody gets the same confirmation or reopening more than once a day, unless the server restarts. So a fix that's confirmed again within that day isn't mailed, even after "No longer confirmed".
- Mail is given up after three days of trying. One that the relay took without saying so can arrive twice.
- A confirmation's mail has the same warnings as the page.
- If a correction, a withdrawal, a set-aside or a new threshold sends a fix back to Watching after its confirmation was mailed, its engineer is mailed "No longer confirmed", or the leads in their place. That gives the build and the present expected failures, and names no tester.
- It goes once for each confirmation that was mailed, even across a restart, and even if the fix is replaced while it's held up. A confirmation that may have gone, as when the server is killed while sending it, counts as mailed. One that was mailed before the app kept that record doesn't.
- Mail that's held up is dropped if the verdict has changed since, or if it asks for a reply from a tester who has made one or been set aside. An engineer's request to install is dropped once they have, and one for a reply if they've gone back. A held-up announcement leaves out the request to install if they're running it.
- A tester can be asked about a glitch once a day, whether for a reply or to install the fix. Otherwise, while they're running it, their first screen asks for a reply until they've made one, and again a day after each.
- A fix that's still being watched can be replaced by a new one, which starts from zero. Announcing the same build again restarts the count and the installs too.
- Only a glitch with no reports and no fixes can be deleted.
