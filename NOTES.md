# Notes

## Open questions
- Is "no other work could proceed" about the whole job, or about one person? It's taken to be the
  whole job, so an idle translator earns nothing while a colleague can still translate or review.
- Should an earned extension move the deadline by itself? It doesn't, since the client has to agree.
  So after a stall, a revision or added text, people can show as behind until a manager moves the
  deadline or replans.
- Should a job be `at_risk` some time before an answer is needed? It isn't. That time is the last
  that keeps the deadline, so a millisecond after an answer is overdue, the job is already `late`.
- Does redoing a changed passage earn time? Only growth does: the job's weighted words now, less
  those at the start.
- Does the discount for repeated text apply to review too? It does.
- May someone both translate and review on one job? No, each person has one role there.

## What must always hold
1. Every word is counted once, as waiting, blocked, translated or reviewed.
2. A question pauses only the passages that it's about.
3. The client's silence earns an extension only for time when no other work could proceed, and no
   hour is earned twice.
4. Changing a passage reopens that passage alone.
5. If a job fits its deadline, a team that keeps to the schedule meets it, with nobody working beyond
   their capacity.
6. Nobody is called behind for words that they can't work on.
7. Only a job's own people can see or change it.
8. What was agreed at a job's start never changes, and silence that's been counted is never taken
   back.

## Other rules
- A deadline is the close of work on its date, or on the last working day before it.
- Working time goes by the job's wall clock. When the clocks change, a repeated hour counts once, and
  a skipped hour still counts.
- A capacity is for one job. Nothing compares a person's capacities across jobs.
- Weighted words are rounded up, and a passage weighs at least one.
- The schedule has translators take passages in the order entered, and reviewers take whole passages
  as they're due to become ready. People may work in any order, and review part of a passage.
- For targets and answer times, that order is settled at the start, at a replan, and when a passage's
  translator or a translator's capacity changes. In between, nobody's progress puts anyone behind.
- Checkpoints are worked out from the work that's left, so later days can shift, and past ones aren't
  kept. Any shortfall is due today, even if that's beyond someone's capacity.
- Nobody is behind until a working day has closed since the start or the last replan.
- The forecast knows only what's been reported, so a tight job can show as late until the day's
  progress is in.
- A report of progress can be corrected downward. It's refused for a held passage or an old revision.
- A question blocks all of its passages' unreviewed words. A finished passage stays reviewed, but is
  blocked if it's reopened before the answer comes. An answer is final.
- An answer's time assumes full capacity, with other work done first if the deadline allows that. It's
  never before the question was asked.
- Extensions count from the start, in working time, and are added to the deadline as it was then.
- Added text is timed at the starting team's daily capacity, in the slower of translation and review.
- A job keeps at least one manager. Someone with unfinished passages can't be removed or change role,
  and a passage whose people have left needs new ones before it's reopened.
- Anyone can sign up, and a manager can add anyone whose member id they have.
- A finish or an earned deadline that would be after the year 9999 is null.
