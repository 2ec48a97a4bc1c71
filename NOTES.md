# Notes

## Open questions
- Is "no other work could proceed" about the whole job, or about one person? It's taken to be the
  whole job, so an idle translator earns nothing while a colleague can still translate or review.

## What must always hold
1. Every word is counted once, as waiting, blocked, translated or reviewed.
2. A question pauses only the passages that it's about.
3. The client's silence earns an extension only for time when no other work could proceed, and no
   hour is earned twice.
4. Changing a passage reopens that passage alone.
5. A team that keeps to the schedule meets the deadline, with nobody working beyond their capacity.
6. Nobody is called behind for words that they can't work on.
7. Only a job's own people can see or change it.
