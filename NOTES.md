# Notes

There are no open questions about the spec.

## Rules that must always hold
Who does what:
- Only testers enter hours, and nobody else can enter, change or withdraw a tester's. Only they say which build they're on, or correct the time of their install.
- Only engineers and leads manage glitches, announce fixes, ask for a reply, set a tester's hours aside, and invite or disable testers. Only leads change the threshold and give out roles.
- Everyone who joins is a tester. An account has one role at a time, so an engineer who sees the glitch can't reopen a fix with theirs.

Who sees what:
- Everyone who is signed in sees every glitch, its fixes, its totals, how many are running each fix, and a chart of each reply's figures and time, with no names on it. A visitor sees none of it.
- Who reported what, their note, and whether and since when they're running a fix are seen only by that tester, engineers and leads.
- A tester is never sent another tester's address.

The evidence:
- A fix is confirmed only when the failures that would have been expected reach the team's threshold, and none has been observed.
- A single recurrence, which is a failure on the fix, reopens it, even if it was confirmed or that tester then goes back to an old build. A recurrence can't be taken back, so after a false alarm an engineer announces the fix again.
- A fix is confirmed or reopened only by reports on time when their tester was running it. No report spans a change of build, and a saved report never moves to another build.
- Reports from before a fix never count toward it, and once it's announced nobody can add to, change or withdraw them. They only give each tester's earlier rate.
- That rate is all their failures over all their hours before the fix, including those during earlier fixes, on either build. If those hours total fewer than 50, it's their failures over 50, so no quiet hour counts for more than a fiftieth of them. Every figure uses that rate, and the screen says why where it isn't the one that was reported, but reports and totals of hours show what was reported.
- Nobody reports more hours than have passed since the fix was announced, since their own last report, or since their last change of build. The one exception is that a failure can be reported as 1 hour, however soon it comes.
- Whoever announced a fix can't save quiet hours during it, by a report or a correction, on either build, even after becoming a tester. They can report a failure, correct it to other numbers with a failure, and withdraw it unless it's a recurrence.
- A fix is announced only while someone whose quiet hours would count can reply: they've had the glitch, aren't set aside or disabled, and are still a tester. Once it's announced it stands, whoever leaves.
- A fix is never backdated, changed or removed, and nor is the record of who changed the threshold.
- The engineers' forecast is the verdict that the replies it lists would give if they were all quiet, so it says "enough" exactly when they would confirm the fix. It's rounded down once, and can be more than its rows add up to.

The mail:
- If a correction, a withdrawal, a set-aside or a new threshold sends a fix back to Watching after its confirmation was mailed, "No longer confirmed" is mailed. It goes once for each mailed confirmation, even across a restart, and even if the fix is replaced while it's held up, since that build could still be shipped. A confirmation that may have gone, as when the server is killed while sending it, counts as mailed. One from before the app kept that record doesn't.

## Other rules that a user would notice
Fixes and verdicts:
- The expected failures are added up exactly, and shown rounded down to two decimals.
- One earlier failure is enough for a rate. The page and a confirmation's mail both warn when most of the evidence comes from one tester, or from those who had it only once.
- The threshold can be from 1 to 20. A new one applies to every fix, even one that was confirmed or replaced. The lead is first shown which glitches' latest fixes it would change.
- A fix can't be announced while the last one stands confirmed, and the page offers the button only when a fix would be accepted. One that's still being watched can be replaced. Each starts from zero with nobody running it, even if it names the same build.
- A fix's counts of who has replied and who is running it are out of the testers who had the glitch before it and aren't set aside. For a fix that was replaced, who is running it is as things stood then.
- A tester who is set aside sees why. Their quiet hours stop counting for all of that glitch's fixes, but their recurrences still count. An empty total is said to have nothing that counts, in the same words whether or not anyone is set aside.
- A tester who is disabled or promoted isn't asked any more, and the hours that they reported still count.
- Only a glitch with no reports and no fixes can be deleted.

Reports:
- A tester's first report on a glitch needs at least one failure, and can't be corrected to have none. Each later one covers just the time since their last.
- Hours are whole, from 1 to 50,000 in a report, with up to 1,000 failures.
- A tester can send 24 reports with failures on a glitch in any 24 hours on the fix, and as many on an old build. Each fix starts both counts afresh. A report counts from when it was sent, even if it ends at an earlier change. After that, they add failures by correcting a report.
- The page asks "Is it really…?" before it sends a report with more failures than hours, or a correction that changes the numbers to such. A new recurrence gets just its own question, which gives its numbers.
- A tester can correct or withdraw a report on either build until the next fix is announced.
- Time from before a tester's last saved report or change of build can't be reported later. To get it back, they withdraw the reports that come after it, and correct their install if that's in the way. A recurrence can't be withdrawn, so the time before one is lost. The dialog for correcting an install says which applies.
- A tester who first has the glitch after a fix has no rate for that fix. They can report a recurrence, and their quiet hours on it are then in the totals, on the screen and in the mail, but add no evidence. Even a false alarm gives them a rate for the next fix, so an engineer should set them aside.
- A report, a change of build or a correction of an install is refused if a fix was announced, or their build changed, while it was being written. That includes a change there and back.

Changing build:
- Any tester can say that they've installed the latest fix, then that they've gone back to an old build, and so on, whatever its verdict.
- They say when: now, or a whole number of hours or days ago. A time before the announcement, the end of their last report or their last change is refused, giving the earliest that's allowed. "Now" is always allowed, even if the server's clock has been set back.
- A change can come with a report on the build that they left, which ends at the change. Both are saved or neither is.
- In data from before testers gave their build, whoever had reported on a fix counts as having installed it at its announcement, even if they then withdraw that report. Nobody else does.

Reports on an old build:
- A tester who isn't running the latest fix has to say whether they've installed it before each report, with no answer preselected.
- Such a report isn't a reply or a recurrence, sends no mail, and changes nobody's rate for this fix. Lists of reports mark it. The fix's figures and chart leave it out, and show its failures and hours as totals of their own, which leave out testers who are set aside.
- A newcomer who has only had the glitch on an old build isn't asked to install the fix, but is in the first screen's count of affected testers.

Correcting an install:
- A tester who is running the latest fix can correct when they installed it, whatever its verdict, and as often as they like. They give the time as for an install. Their next report, the ranking and the time that's shown then go by it. The time of going back can't be corrected.
- It can't be before the announcement, when they last went back, or the end of a report from before this install. The refusal gives the earliest that's allowed. If an earlier release didn't keep when they went back, it can't be before the time that they first gave.
- It can't be after the start of their first reply on this install. The refusal gives the latest that's allowed, in whole hours ago, and giving that many hours saves that start.
- It's neither a reply nor a change of build. So it sends no mail, answers no engineer's ask, and doesn't stop a report that was begun before it.

Whose reply is wanted:
- Only testers who are running the fix are ranked by whose reply would add the most. That's an estimate: their rate times the hours that they've probably used since their install or last report, whichever is later. It goes at the pace of their earlier reports on either build, or 6 hours a day until those span a day.
- While a fix is being watched, engineers see the others who could reply listed apart, highest rate first. Those testers' first screens ask them to install it and say so.
- The hours that a tester is told are still needed are the fewest with which they alone would confirm the fix.
- A tester can be asked about a glitch once a day, whether for a reply or to install the fix. Otherwise, while they're running it, their first screen asks for a reply until they've made one, and again a day after each.
- Engineers see the build of each tester who has reported the glitch. Names may repeat, so on a glitch's screen, in its dialogs and under "Best to ask", engineers and leads always see a tester's email address with their name.

Mail:
- An announcement goes to the affected testers who aren't set aside, and asks them to install the fix unless they have by the time that it's sent.
- A confirmation or a reopening is mailed only when a report or its correction causes it. "No longer confirmed" gives the build and the present expected failures, and names no tester.
- Those three go to the fix's engineer. If that engineer is disabled or has become a tester by the time one goes out, each lead who can sign in gets it instead, which leaves out any who hasn't accepted their invitation. So if the leads got a confirmation and the engineer then returns, only the engineer hears it taken back.
- Nobody gets the same confirmation or reopening more than once a day, unless the server restarts. So a fix that's confirmed again within that day isn't mailed, even after "No longer confirmed".
- Mail that's held up is dropped if the verdict has changed since, or, apart from "No longer confirmed", if the fix has been replaced. A request is dropped if its tester has since replied or been set aside. An engineer's request to install is dropped once they have, and one for a reply if they've gone back.
- Mail is given up after three days of trying. One that the relay took without saying so can arrive twice.
