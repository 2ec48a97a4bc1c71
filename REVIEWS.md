# Reviews

## 2027-01-08, at f2fb8d7

Tried on the built server: a stranger, odd paging, repeated and racing writes, a kill and restart, and
one person on 1,000 small jobs and 60 of 5,000 passages. On a scratch copy whose clock could be set:
12,000 random histories against the rules for lags, checkpoints and answers, and 3,000 sets of three
jobs with extreme sizes, dates, zones and role changes. No data was lost or leaked, nothing panicked,
and `other_jobs` always matched those jobs' own checkpoints.

Each bug below was then seen in the committed code, through a scenario test. Every job has the default
calendar, starts on Monday 2027-03-01 at 09:00 UTC, and is due on 03-12. Passages are A, B, C and D in
the order entered. Tom translates and Rae reviews them, unless a case says otherwise.

### Bugs, worst first

1. **A second question puts someone behind who met their checkpoint.** Tom does 2,500 a day and Rae
   4,000. The passages have 4,000, 4,000 and 8,000 words. Just after the start, ask about B. Monday's
   checkpoint asks Tom for 600, and he reports 600 of A. On Tuesday at 09:00 the job is `on_track`,
   with nobody behind. Now ask about C.
   - Right: `behind` stays empty. NOTES.md says that a question "never raises a lag".
   - Got: Tom's `below_target` is 1,500 at once. In 270 of 2,000 random jobs of three or four passages,
     these same steps put him behind.
2. **A manager's change that adds no work blames someone for words that were never asked of them.**
   - Tom and Rae do 2,000 a day, and Ann translates 1,250. The passages have 500, 4,000 (Ann's) and
     6,000 words. Monday asks Tom for 0, and Ann for 1,025, which she does. On Tuesday at 09:00 nobody
     is behind. Delete A, which is Tom's. Got: he is 1,240 behind, and the job is `at_risk`.
   - Tom, Rae and Ann do 2,000 a day, and Ann has no passages. They have 1,000 and 4,000 words. Tom
     reports all of A and 800 of B. On Wednesday at 09:00, A is revised to 4,000 words, and he reports
     700 of it. On Thursday at 09:00 he is rightly 700 behind. Raise *Ann's* `daily_words` to 3,000.
     Got: Tom is 1,300 behind, and his words that day go from 2,100 to 2,900.
   - Right: no lag in the first case, and 700 in the second. README.md does work out lags "for the job
     as it now stands", but no owner would blame Tom because he has less to do, or because someone
     with no work got faster.
3. **Someone who does their checkpoint's words is behind that evening.** Tom does 2,000 a day and Rae
   4,000. The passages have 500, 1,000 and 8,000 words. Just after the start, ask about A, answer that,
   and ask about B. Monday's checkpoint then asks Tom for 600. He reports all 500 of A, and 100 of C.
   - Right: he has 0 left that day, and no lag, by rule 9 and "a translator's target counts words in
     any of their passages".
   - Got: he still has 500 to do, and at 17:00 he is 500 behind and the job is `at_risk`. With 600 of C
     he isn't behind. NOTES.md promises any order only "once nothing is blocked", but rule 9 has no
     such exception, and nothing tells him to skip his first passage.
4. **A colleague's work wipes someone's lag, even on their day off.** Tom does 3,000 a day and Rae
   2,000. The passages have 6,000, 1,000 and 6,000 words. Monday asks Tom for 2,550, and he reports
   1,275 of A. On Tuesday at 09:00 he is 1,275 behind. Set him as off that day. Rae reviews those 1,275.
   - Right: he is still 1,275 behind. README.md says that "a lag stands still through a day off".
   - Got: `behind` is empty, though he has done nothing more.

### For the owner to decide

These look deliberate, or follow from a gap that README.md or NOTES.md names, but could hurt a user.
"The usual job" has Tom at 2,500, Rae at 8,000 and five passages of 4,000.

- **Moving the deadline shifts the plan without spreading it, until a manager replans.** Start the
  usual job as due on 03-26, and at once move that to 03-12. It's `on_track`, but Monday asks Tom for
  11,688. He does his full 2,500, and is 9,188 behind. Moved the other way, it asks him for nothing
  for two weeks. Neither document says that a replan is needed.
- **A manager's `words_in_all_jobs` can be too low, with no sign of it.** If another manager has Tom on
  a second usual job, Meg sees 2,125 and Tom sees 4,250. That's the overload that the ticket wanted
  shown, and it's NOTES.md's open question.
- **Anyone with Tom's id can put their own titles and figures in his checkpoints.** They seat him on
  their jobs, and he gets 403 if he tries to leave. With 999 small jobs, his page of a real job grew
  from 18 KB to 24 MB. With 60 large ones as well, even `limit=1` took over 2 s. `limit=200` once got
  500, from the server's CPU limit, where README.md warns only of 507.
- **One answer can bring another's time days forward.** Tom does 2,000 and Rae 4,000, with passages of
  8,000, 4,000, 4,000 and 500. Ask about A, and then C. A's answer is needed by 03-04 at 09:00. Answer
  C's at once, and A's is urgent, and needed by 03-01 at 16:00. The client may have been told the first.
- **Handing passages over and straight back wipes a lag.** In the usual job, Tom's 2,125 from an idle
  Monday goes, and the job is `on_track`.
- **A job can go from `on_track` to `late` with nobody behind.** Tom (2,500) has 4,000 words for Bob to
  review at 550 a day, and 8,000 for Rae (8,000). He does 2,500 of the second on Monday, and again on
  Tuesday. On Wednesday the job is `late`. Nothing told him which passage to do first.

## 2027-01-08, second review, at 7c5cac7

This looked where the first didn't. On the built server: odd JSON, calendars and names, retries with an
idempotency key, data saved by the first release, and one job of 200 people with up to 1,000 dates each,
5,000 passages and 500 questions, where no request timed took over half a second. On a scratch copy
whose clock could be set: 2,500 calendars in random zones against Python's, and some 16,000 small
jobs, mostly with a team that follows its checkpoints, or a change that should be harmless or is undone.
No data was lost and nothing panicked. Dates and extensions matched, but for Morocco and parts of
Canada, where Python's zone data was older.

Each bug was then seen in the committed code, through a scenario test. The jobs are set up as in the
first review. To *follow* the checkpoints is to read them at 09:00 and do that day's `words`, as far as
capacity and ready words allow, taking unblocked passages in the order entered.

### Bugs, worst first

1. **A question that's answered at once makes a team that follows its checkpoints miss the deadline.**
   Tom does 3,000 a day and Rae 2,000. The passages have 8,000 and 4,000 words. Just after the start,
   ask about A and answer it. Both follow the checkpoints.
   - Right: `done` on 03-12, as it is with no question. No time was lost, rule 5 says that keeping to
     the schedule meets the deadline, and NOTES.md that a kept order's targets "can be met in any order".
   - Got: Monday asks Tom for 600 in place of 2,600, and 03-08 to 03-10 ask him for nothing, with B
     unfinished. The job is `on_track` until it's `late` on the evening of 03-09. On 03-11 Rae is asked
     for 867 words that aren't translated. At the deadline 600 are unreviewed, and nobody was ever
     behind. Nothing told Tom to begin with B. Of 153 small jobs that end on time with no question,
     these steps showed 13 as `late` at some point, and 4 missed the deadline.
2. **A second question makes the client overdue since yesterday, and the order in which the answers are
   entered then decides whether the job is late.** In the same job, ask about A just after the start,
   and follow the checkpoints for two days, so Tom does 3,200 of B. On Wednesday 03-03 at 09:00 the job
   is `on_track`, finishing on 03-11 at 16:28, and A's answer is needed by 03-04 at 11:40. Ask about B.
   - Right: the finish stays, since it's "if every question were answered", and no time has passed. A's
     answer isn't overdue. Once both are answered, the job is `on_track` as before.
   - Got: `late`, finishing on 03-15 at 14:20, and A's answer `is_overdue`, needed by 03-02 at 11:40.
     Answer B and then A, and it's `on_track` again. Answer A and then B, and it stays `late` and asks
     Tom for 4,600 that day, or 5,000 after a replan. README.md's three orders allow this, but no owner
     would want the client blamed for a time that they were never given, or two results for one job.
3. **A manager's slip that's undone at once leaves someone behind, or asks for more than they can do.**
   Tom does 2,500 a day and Rae 8,000. Start with one passage of 4,000, and then add another. Tom does
   Monday's 925. On Tuesday at 09:00 nobody is behind, and he's asked for 925. Then do one of these:
   - Move the deadline to 03-10 and straight back, or set his `daily_words` to 250 and straight back.
     Got: he's 1,575 behind, and the job is `at_risk`.
   - Make 03-11 a holiday, and drop it again. Got: he's 925 behind.
   - Move the deadline to 03-19 and straight back. Got: `on_track`, but he's asked for 3,568 that day.
   - Right: no lag and 925 words, since he met his checkpoint and "the job as it now stands" is what it
     was. Many random jobs with a day off did the same. With no days or added text, none did.
4. **A question about a colleague's finished passage hides someone's lag.** Tom does 2,000 a day, Ann
   translates 3,000, and Rae does 4,000. There are four passages of 6,000: A is Tom's, and the rest are
   Ann's. By Tuesday's close B is translated and reviewed, and Tom has done nothing. On Wednesday at
   09:00 he's 2,200 behind, and is asked for 3,800. Ask about B.
   - Right: nothing changes. No word is blocked, and by rule 2 a question pauses only its own passages.
   - Got: `on_track`, `behind` is empty, and he's asked for 800. The answer brings the lag back, but its
     `needed_by` is null, so nothing prompts anyone to chase it.

### For the owner to decide

These look deliberate, or follow from a rule in README.md or NOTES.md, but could hurt a user.

- **A holiday that's weeks away puts someone behind today.** Start the usual job as due on 03-26, and
  follow it for three days. Make 03-24 and 03-25 holidays. Tom is 2,125 behind, and is asked for 3,187.
  Giving him and Rae those two as days off leaves no lag, and asks for 1,205.
- **In a job that never fitted, a full day's work leaves a lag of days.** Start the usual job as due on
  03-05. Tom does his 2,500 on Monday, and is 8,750 behind. After a replan and another full day, he's
  8,750 behind again. NOTES.md limits that by capacity only for a job with days, or after some changes.
- **A mistaken report earns an extension for good.** With two passages of 4,000, ask about A, and report
  B as translated and reviewed. On Thursday at 09:00, correct its review to 0. The client is still
  charged 1,440 minutes of silence, though Rae had work all along.
- **Text that's added late earns too little time to do it.** The usual job is `done`. On 03-12 at 16:00,
  add 2,500 words. The earned deadline is 03-15 at 17:00, and the earliest finish 03-16 at 10:30.
- **Entering passages after the start is slow.** 5,000 took 173 s in all, against 4.5 s before it.
- **A new job with no passages reports `done`.**
