# Notes

## Open questions
None.

## What must always hold
1. Every word is counted once, as waiting, blocked, translated or reviewed.
2. A question pauses only the passages that it's about.
3. The client's silence earns an extension only for time when no other work could proceed, and no
   hour is earned twice.
4. Changing a passage reopens that passage alone.
5. If a job fits its deadline, a team that keeps to the schedule meets it, with nobody working beyond
   their capacity. If the order entered fits when the last question is answered, that's its order.
6. Nobody is called behind for words that they can't work on, or for time in which they couldn't work
   on them. A question never clears a lag of their own for good.
7. Only a job's own people can see or change it. `other_jobs` never shows a job that the reader isn't
   on, and `words_in_all_jobs` leaves it out too.
8. What was agreed at a job's start never changes, and silence that's been counted is never taken
   back.
9. Whoever does their checkpoint's words, in any unblocked passages, isn't behind that evening,
   whatever their colleagues do, unless the job was changed, a report corrected, or a question asked
   or answered meanwhile.
10. A passage's translator isn't its reviewer.
11. Work that's already been translated is never subtracted from the extension.
12. Neither asking a question nor answering it makes a job's earliest finish later. In a job that
    isn't `late`, a question makes no earlier one's answer overdue.
13. Nobody is asked for words on their day off, or runs up a lag during it.
14. A job that isn't `late` can be finished by its deadline with nobody working beyond any day's
    capacity.
15. Nobody's days ever change the extension.
16. A figure in `other_jobs` is the one that its job's own checkpoints give at that moment.
17. No job is counted twice in `words_in_all_jobs`.
18. Work on one job never changes another job's targets, lags, status or extension.
19. No question, and no change of deadline, holidays or capacity, gives anyone a new or larger lag.

## Other rules
- A deadline is the close of work on its date, or on the last working day before it.
- Checkpoints end at the deadline, even for someone who is off until then. Their shortfall shows in
  none until the day that they're back, and the job is `late` meanwhile.
- Only a manager moves the deadline. An earned extension doesn't, since the client has to agree.
- A stall is about the whole job, so an idle translator earns nothing while a colleague can still
  translate or review.
- The discount for repeated text applies to review too.
- Each person has one role at a time. Only a passage's current translator is kept from reviewing it,
  and not one who handed it on.
- Working time goes by the job's wall clock. When the clocks change, a repeated hour counts once, and
  a skipped hour still counts.
- A capacity is for one job. Nothing compares a person's capacities across jobs.
- `other_jobs` has only jobs that the reader is on, in any role, so two readers can see different
  totals for one person. Nothing shows that a job was left out.
- Weighted words are rounded up, and a passage weighs at least one.
- The schedule has reviewers take whole passages as they're due to become ready. People may work in
  any order, and review part of a passage.
- For targets and answer times, the order of reviews is settled at the start, at a replan, and when a
  passage's translator or a translator's capacity changes. It goes by the translators' days. Setting
  days settles it too, and so does a client's change to a job with days, unless the job would then
  finish later, in which case it keeps the order that it had.
- An answer settles the order of reviews too, if the order entered fits and the checkpoints had
  followed another, would miss the deadline, or had a translator working beyond an unfinished passage.
  Once a job has a fallback order, so does anything else that spreads its work.
- An order other than the one entered is fixed, for reviews too. Its targets can be met in any order,
  unless that brings a reviewer a passage too late.
- If the checkpoints would miss the deadline by a minute or more when the work is spread, and another
  of the orders fits, they switch to it.
- A day's words count in any unblocked passage, so a job can go late with nobody behind if a translator
  leaves a reviewer waiting. Words that the schedule needed first are asked for on their next working
  day, and count against them no faster than their capacity.
- Once someone has reported words, their totals for that day don't rise, unless the job is changed, a
  question is asked or answered, or a colleague corrects a report downward.
- A question can raise a checkpoint, to clear other work before the answer's time, but those words
  count against someone no faster than their capacity. Rounding can move a lag by a word.
- Checkpoints are worked out from the work that's left, so later days can shift, and past ones aren't
  kept. Any shortfall is due today, or on the next day that its person works, even if that's beyond
  their capacity. Until that day, both of their totals are just the words that they've done.
- Nobody is behind until a working day has closed since the start or the last replan. Making that day a
  holiday afterward wipes no lag. A replan wipes hidden lags too.
- After a client's change or a handover, and for a reviewer once a translation has reached them, a lag
  is at most what it was then, plus what they could have done since and didn't. The same goes after a
  question, a deletion or *new terms*, which are a new deadline, holidays or `daily_words`. A replan
  starts the count again from zero.
- A client's change slows only the people whose work no longer keeps the job's pace, and the reviewers
  who wait for them. Someone who was ahead uses that up first. If work is then taken away, the job's
  own pace comes back before any lag shrinks.
- New terms or a deletion spread all the work beyond each lag afresh, and settle the order as an answer
  does. Someone who has reported that day's words is asked for more only if the deadline needs it.
- A deletion lowers a lag to what the work that's left would give.
- Seating someone new changes nobody else's checkpoints. If the team's work has been spread more thinly
  than at the start or the last replan, theirs is too.
- The part of a day before a question that's still open at the close isn't owed, since blocked words
  can't be reported. The answer brings back only the lag that had been shown.
- A handover brings no lag along. The new person's checkpoint still asks for the shortfall.
- Setting or clearing days gives nobody a new or larger lag, and lowers nobody's `below_target`. From
  then on, a lag grows no faster than each day's capacity.
- If a job with days fits at its start, at a replan, after a client's change or after days are set, its
  work is spread over the days left, and no reviewer is asked for words before they're due to be
  translated. A reviewer who has to wait for that still owes their own lag.
- Days off slow only the people whose work no longer keeps the job's pace, and the reviewers who wait
  for them. Each day's words are in proportion to its capacity.
- In a job with days, a lag is limited by capacity from the start, even if the job is late. A client's
  change or a change of days spreads its work afresh if the whole team is ahead.
- Setting days that alter no working day's capacity leaves the plan alone. A job that has only such
  dates counts as having no days.
- Past dates count toward a person's 1,000, though they can't be cleared.
- A date that isn't worked still closes at the job's closing time. A manager's days can't be cleared
  any more than set.
- A late translation isn't spread, so its reviewer's checkpoint can ask for more than their lag shows.
- A hidden lag comes back as far as the answer frees words, less any that other work has made up. One
  that was hidden under a release that didn't record it doesn't come back.
- A reviewer's lag on a passage ends when that passage is revised.
- After a replan with no work left, targets are just the minimums until the next one.
- The forecast knows only what's been reported, so a tight job can show as late, or need an answer
  sooner, until the day's progress is in.
- A report of progress can be corrected downward. It's refused for a held passage or an old revision.
- A question blocks all of its passages' unreviewed words. A finished passage stays reviewed, but is
  blocked if it's reopened before the answer comes. An answer is final.
- An answer's time assumes full capacity, with other work done first if the deadline allows that. It's
  never before the question was asked.
- Extensions count from the start, in working time, and are added to the deadline as it was then.
- Discarded work is in none of the report's four word counts. A job that was saved before it was
  counted begins with none.
- Added text is timed at the starting team's daily capacity, in the slower of translation and review.
- A job keeps at least one manager. Someone with unfinished passages can't be removed or change role,
  and a passage whose people have left needs new ones before it's reopened.
- Anyone can sign up, and a manager can add anyone whose member id they have. Only that job's
  managers can undo it.
- A finish or an earned deadline that would be after the year 9999 in UTC is null, and an answer's
  time is then that year's last moment.
- A title or a name has up to 200 bytes, which is 66 characters of Japanese. A question or an answer
  has up to 4,000.
- A page of `/people` can hold fewer than its `limit` if they have many dates. Its `next` goes on.
