# Notes

## Open questions about the spec
None.

## Rules that must always hold
1. Nobody counts twice on one report.
2. Nobody sees another reviewer's verdict before answering, though someone who is also an administrator may have read a report's audit before it was appealed.
3. Nobody is handed a case that would take them over their exposure allowance.
4. A report closes only when it meets its category's agreement threshold or a senior reviewer decides it, and then it stays as it was decided. An appeal is the one exception.
5. A verdict weighs what its reviewer's practice record has earned, and nothing in a reply marks a case as practice.
6. Nothing that the server has confirmed is lost, and no open report drops out of the queue.
7. A held report is its reviewer's case in hand, and that case shows the report's own post.
8. A regular reviewer is never handed a report whose panel has no seat left, or that the seats left couldn't settle, under its category's numbers at that moment.
9. However often a category changes, no report or verdict is lost or hidden from someone who may take it, and nobody is handed a report that they've already answered or passed.
10. An appeal is decided only by a senior who had neither judged nor passed that report, and no reply to a reviewer shows that a case is an appeal or how it was first decided.
11. An outcome changes only through its own producer's appeal, once at most, and the first decision and its verdicts are kept unchanged until the report is forgotten or purged.
12. No decision is missed: each stays among its producer's results until that very decision is acknowledged, appealed or forgotten.
13. `PURGE` never deletes a report that's open, escalated or appealed, a result that hasn't been acknowledged (however old), a report that was decided less than `age` seconds ago, or another producer's.
14. A report is deleted whole or not at all, and every report that stays is unchanged.
15. Neither new reports, nor acknowledgements, nor reports that are long gone stop reviewers from finishing what the server has accepted.
16. Nobody is handed the same practice case twice.
17. A report that has waited its time is offered to a senior who may take it, whatever the dates of the others.

## Other rules
- A person is their name in REVIEWERS, so a new token keeps their record and exposure. Tokens are read at startup. `REVIEWER name regular 0 -` stops someone's work at once.
- A case is paid for when it's handed out, whether or not it's answered, and a practice case costs the same as a real one.
- Points come back between 24 hours and 24 hours 15 minutes after they were spent. They follow the machine's clock: setting it back frees none, and setting it forward frees them early.
- A case that costs 0 can be handed out even to someone who is over a lowered allowance.
- A category's new cost applies when a report is next handed out, and its new threshold can close a report only at the next verdict. A category can't be removed.
- A report that `CATEGORY` moves, either way, waits behind the others of its new kind, and its wait for a senior starts again. Those that move together keep their order. One that doesn't move keeps its place and its wait.
- While a `CATEGORY` sorts its backlog, every `FETCH` and any other `CATEGORY` wait for it. Its backlog is what was waiting when its numbers were saved, so later reports don't add to that wait. Other requests go on, so `STATUS` and `STATS` may show it half done.
- After a `CATEGORY` that was cut short, or on data from a release that didn't sort backlogs, a waiting report keeps its old status until `CATEGORY` is sent again. Meanwhile, regular reviewers skip an `open` one that needs a senior, and seniors are offered it only once it's overdue.
- A new profile takes back the case in hand if it changes the rank, drops that language, or (for a case with a cost) leaves the reviewer over their allowance. That uses no seat on the panel. Points are never refunded.
- A hold outlasts its connection, and a restart. Running out of time counts as a pass, except that a senior may get the report again, and pays again. It takes effect at the next write by anyone, other than a `PURGE`.
- A case in hand keeps its status when its category changes, and its reviewer's verdict counts even if the panel has no seat left.
- A report that comes back to the queue, in any way, is open or escalated by the numbers in force then, unless it's an appeal, which is always for a senior. It waits behind the others of its kind, and its wait for a senior starts again.
- A report or an appeal that nobody can take stays in the queue until someone suitable is added, and uses its producer's quota. That's one whose seniors have all judged or passed it, whose language nobody reads, or that costs more than anyone's allowance. Nobody who passed it is asked again, and it can't be withdrawn.
- Someone who ran out of time on a report as a regular reviewer has passed it, and so can't hear its appeal. A senior who ran out of time can, and so can anyone whose new profile took it back.
- A senior sees no earlier verdicts either. Being handed a report shows only that they haven't settled it, and never which way they went.
- Holds and the wait for a senior follow the machine's clock too, so setting it back makes longer those that have begun. Among overdue reports, the one that joined the queue first still goes first, whatever its date.
- Passing a practice case, or running out of time on it, doesn't change the record. Seniors get no practice, and nobody does while there's no real report for them.
- Practice stops while remembering it would use the memory that's kept back for reviewing, and reviewers then get only real reports. A server that has just been filled with reports still has some room for it.
- Retiring a practice case changes no record, and anyone who has it in hand is still marked by its answer. A post that's added again, under any key, is a new practice case for everyone.
- A reviewer can't see their own weight, since a change in it would mark a practice case.
- A verdict that weighs 0 still uses a seat on the panel, and so does a senior's pass.
- Sending a report or a practice case again changes nothing, and reusing its key for something else gets `ERR conflict`. After `FORGET` or `PURGE`, the key starts a new report, with an appeal of its own. An `ACK` or `APPEAL` that was meant for the old one can't be told from one for the new, so a producer shouldn't reuse a key while it may still retry those.
- A report's age runs from its latest decision, and only a decided appeal starts it again. One that closed before there was `PURGE` counts as decided when a release with it first opened the data.
- A producer that never sends `ACK` or `FORGET` can fill its quota, and an administrator can't clear it.
- A `PURGE` deletes in batches, and other requests go on between them, so `STATUS` and `STATS` may show it half done.
- Ages follow the machine's clock: setting it forward makes reports older, and setting it back makes them younger. An `age` of 0 takes even one whose decision is now in the future.
- While memory is short, new reports, appeals and practice cases get `ERR full`, so that there's room to review and acknowledge the rest. `ACK` and `PURGE` still work, and an `APPEAL` that starts nothing new gets its usual reply. README.md says how much is kept back.
- A token under 16 bytes gets `ERR auth`, even if it's right, while its public address has used up its 30 wrong tries. One comes back every 2 seconds. Longer tokens and local addresses, such as a proxy's, aren't limited.
- A connection is closed after 30 seconds of silence before it signs in, and after an hour once it has.
