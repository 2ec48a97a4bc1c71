# Reviews

## 2027-01-08, at f2fb8d7

Tried on the built server: a stranger, odd paging, repeated and racing writes, a kill and restart, and
one person on 1,000 small jobs and 60 of 5,000 passages. On a scratch copy whose clock could be set:
12,000 random histories against the rules for lags, checkpoints and answers, and 3,000 sets of three
jobs with extreme sizes, dates, zones and role changes. No data was lost or leaked, nothing panicked,
and `other_jobs` always matched those jobs' own checkpoints.

Each bug below was then seen in the committed code, through a scenario test. Every job has the default
calendar, starts on Monday 2027-03-01 at 09:00 UTC, and is due on 03-12. Passages are A, B, C and D in
the order entered. Tom translates and Rae reviews them, unless a case says otherwise.

### Bugs, worst first

1. **A second question puts someone behind who met their checkpoint.** Tom does 2,500 a day and Rae
   4,000. The passages have 4,000, 4,000 and 8,000 words. Just after the start, ask about B. Monday's
   checkpoint asks Tom for 600, and he reports 600 of A. On Tuesday at 09:00 the job is `on_track`,
   with nobody behind. Now ask about C.
   - Right: `behind` stays empty. NOTES.md says that a question "never raises a lag".
   - Got: Tom's `below_target` is 1,500 at once. In 270 of 2,000 random jobs of three or four passages,
     these same steps put him behind.
2. **A manager's change that adds no work blames someone for words that were never asked of them.**
   - Tom and Rae do 2,000 a day, and Ann translates 1,250. The passages have 500, 4,000 (Ann's) and
     6,000 words. Monday asks Tom for 0, and Ann for 1,025, which she does. On Tuesday at 09:00 nobody
     is behind. Delete A, which is Tom's. Got: he is 1,240 behind, and the job is `at_risk`.
   - Tom, Rae and Ann do 2,000 a day, and Ann has no passages. They have 1,000 and 4,000 words. Tom
     reports all of A and 800 of B. On Wednesday at 09:00, A is revised to 4,000 words, and he reports
     700 of it. On Thursday at 09:00 he is rightly 700 behind. Raise *Ann's* `daily_words` to 3,000.
     Got: Tom is 1,300 behind, and his words that day go from 2,100 to 2,900.
   - Right: no lag in the first case, and 700 in the second. README.md does work out lags "for the job
     as it now stands", but no owner would blame Tom because he has less to do, or because someone
     with no work got faster.
3. **Someone who does their checkpoint's words is behind that evening.** Tom does 2,000 a day and Rae
   4,000. The passages have 500, 1,000 and 8,000 words. Just after the start, ask about A, answer that,
   and ask about B. Monday's checkpoint then asks Tom for 600. He reports all 500 of A, and 100 of C.
   - Right: he has 0 left that day, and no lag, by rule 9 and "a translator's target counts words in
     any of their passages".
   - Got: he still has 500 to do, and at 17:00 he is 500 behind and the job is `at_risk`. With 600 of C
     he isn't behind. NOTES.md promises any order only "once nothing is blocked", but rule 9 has no
     such exception, and nothing tells him to skip his first passage.
4. **A colleague's work wipes someone's lag, even on their day off.** Tom does 3,000 a day and Rae
   2,000. The passages have 6,000, 1,000 and 6,000 words. Monday asks Tom for 2,550, and he reports
   1,275 of A. On Tuesday at 09:00 he is 1,275 behind. Set him as off that day. Rae reviews those 1,275.
   - Right: he is still 1,275 behind. README.md says that "a lag stands still through a day off".
   - Got: `behind` is empty, though he has done nothing more.

### For the owner to decide

These look deliberate, or follow from a gap that README.md or NOTES.md names, but could hurt a user.
"The usual job" has Tom at 2,500, Rae at 8,000 and five passages of 4,000.

- **Moving the deadline shifts the plan without spreading it, until a manager replans.** Start the
  usual job as due on 03-26, and at once move that to 03-12. It's `on_track`, but Monday asks Tom for
  11,688. He does his full 2,500, and is 9,188 behind. Moved the other way, it asks him for nothing
  for two weeks. Neither document says that a replan is needed.
- **A manager's `words_in_all_jobs` can be too low, with no sign of it.** If another manager has Tom on
  a second usual job, Meg sees 2,125 and Tom sees 4,250. That's the overload that the ticket wanted
  shown, and it's NOTES.md's open question.
- **Anyone with Tom's id can put their own titles and figures in his checkpoints.** They seat him on
  their jobs, and he gets 403 if he tries to leave. With 999 small jobs, his page of a real job grew
  from 18 KB to 24 MB. With 60 large ones as well, even `limit=1` took over 2 s. `limit=200` once got
  500, from the server's CPU limit, where README.md warns only of 507.
- **One answer can bring another's time days forward.** Tom does 2,000 and Rae 4,000, with passages of
  8,000, 4,000, 4,000 and 500. Ask about A, and then C. A's answer is needed by 03-04 at 09:00. Answer
  C's at once, and A's is urgent, and needed by 03-01 at 16:00. The client may have been told the first.
- **Handing passages over and straight back wipes a lag.** In the usual job, Tom's 2,125 from an idle
  Monday goes, and the job is `on_track`.
- **A job can go from `on_track` to `late` with nobody behind.** Tom (2,500) has 4,000 words for Bob to
  review at 550 a day, and 8,000 for Rae (8,000). He does 2,500 of the second on Monday, and again on
  Tuesday. On Wednesday the job is `late`. Nothing told him which passage to do first.
