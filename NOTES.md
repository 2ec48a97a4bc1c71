# Notes

## Open questions
None.

## What must always hold
1. Every word is counted once, as waiting, blocked, translated or reviewed.
2. A question pauses only the passages that it's about.
3. Changing a passage reopens that passage alone.
4. A passage's translator isn't its reviewer.
5. The client's silence earns an extension only for time when no other work could proceed, and no
   hour is earned twice.
6. What was agreed at a job's start never changes. Neither counted silence nor work that's been
   translated is ever taken off the extension, and nobody's days change it.
7. A job that isn't `late` can be finished by its deadline with nobody working beyond any day's
   capacity, and a team that keeps to its schedule does so. If the order entered fits when the last
   question is answered, a team that follows its checkpoints in that order is `late` at no close.
8. Neither asking a question nor answering it makes a job's earliest finish later. In a job that
   isn't `late`, a question makes no earlier one's answer overdue.
9. Nobody is called behind for words that they can't work on, or for time in which they couldn't work
   on them. So a day off asks for no words and adds no lag, and no question or change of deadline,
   holidays or capacity gives anyone a new or larger lag. A question never clears someone's own lag
   for good.
10. Whoever does their checkpoint's words, in any unblocked passages, isn't behind that evening,
    whatever their colleagues do, unless the job was changed, a report corrected, or a question asked
    or answered meanwhile.
11. Only a job's own people can see or change it. Neither `other_jobs` nor `words_in_all_jobs` gives
    away a job that the reader isn't on.
12. A figure in `other_jobs` is the one that its job's own checkpoints give at that moment, and
    `words_in_all_jobs` counts no job twice.
13. Work on one job never changes another job's targets, lags, status or extension.

## Other rules
A *client's change* is an answer, a revision or a new passage. *New terms* are a new deadline, holidays
or `daily_words`.

### People and passages
- Anyone on a job has one role at a time, and a job keeps at least one manager. Someone with unfinished
  passages can't be removed or change role, and a passage whose people have left needs new ones before
  it's reopened.
- Only a passage's current translator is kept from reviewing it, and not one who handed it on.
- Weighted words are rounded up, and a passage weighs at least one. The discount applies to review too.
- A report of progress can be corrected downward. It's refused for a blocked passage or an old revision.
- A question blocks all of its passages' unreviewed words. A finished passage stays reviewed, but is
  blocked if it's reopened before the answer comes.
- A title or a name has up to 200 bytes, which is 66 characters of Japanese. A question or an answer
  has up to 4,000.

### Time and days
- A deadline is the close of work on its date, or on the last working day before it.
- Working time goes by the job's wall clock. When the clocks change, a repeated hour counts once, and
  a skipped hour still counts. A date that isn't worked still closes at the job's closing time.
- A finish or an earned deadline that would be after the year 9999 in UTC is null, and an answer's
  time is then that year's last moment.
- Days that alter no working day's capacity have no effect on the plan, and a job that has only those
  counts as having no days.
- Past dates count toward a person's 1,000, though they can't be cleared. A page of `/people` can hold
  fewer than its `limit` if they have many dates, and its `next` goes on.

### The schedule and its order
- Reviewers are scheduled to take whole passages as those are due to become ready, which goes by the
  translators' days. People may work in any order, and review part of a passage.
- For targets and answer times, the order of reviews stands until it's settled again. That happens:
  - at the start, at a replan, and when a passage's translator or a translator's capacity changes
  - when days are set, or a job with days has its work spread. If it would then finish later, it keeps
    the order that it had.
  - at an answer, new terms or a deletion, if the order entered fits and the checkpoints had followed
    another, would miss the deadline, or had a translator working beyond an unfinished passage. Once a
    job has a fallback order, that goes for anything else that spreads its work.
- If the checkpoints would miss the deadline by a minute or more when the work is spread, and another
  of the orders fits, they switch to it.
- An order other than the one entered is fixed, for reviews too. Its targets can be met in any order,
  unless that brings a reviewer a passage too late.
- The forecast knows only what's been reported, so a tight job can show as late, or need an answer
  sooner, until the day's progress is in.
- An answer's time assumes full capacity, and is never before the question was asked.

### Checkpoints
- Checkpoints are worked out from the work that's left, so later days can shift, and past ones aren't
  kept.
- A shortfall is due on the next day that its person works, even if that's beyond their capacity. Until
  then, both of their totals are just the words that they've done. Checkpoints end at the deadline, so
  if they're off until then it shows in none before the day that they're back, and the job is `late`.
- Once someone has reported words, their totals for that day don't rise, unless the job is changed, a
  question is asked or answered, or a colleague corrects a report downward. Words that the schedule
  needed first are asked for on their next working day.
- A question can raise a checkpoint, to clear other work before the answer's time.
- After a handover or a late translation, the new person's or the reviewer's checkpoint asks for the
  whole shortfall, which can be more than their lag shows.

### Spreading the work
- A client's change or a day off slows only the people whose work no longer keeps the job's pace, and
  the reviewers who wait for them. Someone who was ahead uses that up first. If work is then taken
  away, the job's own pace comes back before any lag shrinks.
- New terms or a deletion spread all the work beyond each lag afresh. Someone who has reported that
  day's words is asked for more only if the deadline needs it.
- A job with days that fits is spread at its start, at a replan, after a client's change and when days
  are set, and afresh if the whole team is ahead. Each day's words are in proportion to its capacity.
  No reviewer is asked for words before they're due to be translated, but one who has to wait still
  owes their own lag.
- If the team's work has been spread more thinly than at the start or the last replan, so is that of
  someone who joins it.
- After a replan with no work left, targets are just the minimums until the next one.

### Lags
- Nobody is behind until a working day has closed since the start or the last replan. Making that day
  a holiday afterward wipes no lag.
- After any change that README.md lists, a lag is at most what it was then, plus what its person could
  have done since and didn't. That covers words that a question adds to a checkpoint, and those that
  the schedule needed first. A replan starts the count again from zero. In a job with days it runs from
  the start, even if the job is late. Rounding can move a lag by a word.
- A deletion lowers a lag to what the work that's left would give, and a reviewer's lag on a passage
  ends when that's revised. A handover brings no lag along.
- A hidden lag comes back as far as the answer frees words, less any that other work has made up, and
  unless a replan has wiped it. The part of a day before a question that's still open at the close
  isn't owed, since blocked words can't be reported.

### The extension
- Extensions count from the start, in working time.
- A stall is about the whole job, so an idle translator earns nothing while a colleague can still
  translate or review.
- Added text is timed at the starting team's daily capacity, in the slower of translation and review.
- Discarded work is in none of the report's four word counts.
- Discarded work and hidden lags that an earlier release didn't record count as none.
