# Notes

## Rules that must always hold
1. Nobody counts twice on one report, or is handed one that they've already answered or passed.
2. Nobody sees another reviewer's verdict before answering, and no reply to a reviewer shows that a case is an appeal or how it was first decided. Someone who is also an administrator may have read a report's audit before it was appealed.
3. Nobody is handed a case that would take them over their exposure allowance.
4. A report closes only when it meets its category's agreement threshold or a senior reviewer decides it. Its outcome then changes only through its own producer's appeal, once at most, and the first decision and its verdicts are kept unchanged until the report is forgotten or purged.
5. An appeal is decided only by a senior who had neither judged nor passed that report.
6. A verdict weighs what its reviewer's practice record has earned. Nothing in a reply marks a case as practice, and nobody is handed the same practice case twice.
7. Nothing that the server has confirmed is lost. No open report drops out of the queue or is hidden from someone who may take it, however often its category changes.
8. A held report is its reviewer's case in hand, and that case shows the report's own post.
9. A regular reviewer is never handed a report whose panel has no seat left, or that the seats left couldn't settle, under its category's numbers at that moment.
10. A report that has waited its time is offered to a senior who may take it, whatever the dates of the others.
11. No decision is missed. Each stays among its producer's results, however old, until that very decision is acknowledged, appealed or forgotten. So `PURGE` deletes only the named producer's closed, acknowledged reports that were decided at least `age` seconds ago.
12. A report is deleted whole or not at all, and every report that stays is unchanged.
13. Neither new reports, nor acknowledgements, nor reports that are long gone stop reviewers from finishing what the server has accepted.

## Other rules

### People, connections and starting
- A person is their name in `REVIEWERS`, so a new token keeps their record, exposure and case in hand. Tokens are read at startup.
- A token under 16 bytes gets `ERR auth`, even if it's right, while its public address has used up its 30 wrong tries. One comes back every 2 seconds. Longer tokens and local addresses, such as a proxy's, aren't limited.
- A connection is closed after 30 seconds of silence before it signs in, and after an hour once it has.
- A request may end in LF or CR LF, and a reply ends in LF. `CATEGORIES` and `APPEALS` are in the order of their names' bytes.
- The server exits with 2 for a bad setting, 3 if its data is in use, 4 if that's damaged, and 1 for any other failure.
- A reviewer can't see their own weight, since a change in it would mark a practice case.

### Exposure
- A case is paid for when it's handed out, whether or not it's answered, and points are never refunded. A practice case costs the same as a real one.
- Points come back between 24 hours and 24 hours 15 minutes after they were spent.
- A case that costs 0 can be handed out even to someone who is over a lowered allowance.

### Cases in hand
- A hold outlasts its connection, and a restart. One that has run out ends at the next write by anyone, other than a `PURGE`.
- A regular reviewer who runs out of time has passed, and so can't hear that report's appeal. A senior who does may get the report again, and pays again.
- A new profile takes back the case in hand if it changes the rank, drops that language, or (for a case with a cost) leaves the reviewer over their allowance. That uses no seat on the panel, and they may get the report again. So `REVIEWER name regular 0 -` stops someone's work at once.
- A verdict that weighs 0 uses a seat on the panel, and so does a senior's pass.
- A report that comes back to the queue, in any way, is open or escalated by the numbers in force then, unless it's an appeal. It waits behind the others of its kind, and its wait for a senior starts again.
- A report or an appeal that nobody can take stays in the queue until someone suitable is added, and uses its producer's quota. That's one whose seniors have all judged or passed it, whose language nobody reads, or that costs more than anyone's allowance. It can't be withdrawn.

### Changing a category
- A new cost applies when a report is next handed out, and a new threshold can close a report only at its next verdict. A category can't be removed.
- A report that moves, either way, waits behind the others of its new kind, and its wait for a senior starts again. Those that move together keep their order. One that doesn't move keeps its place and its wait.
- A case in hand keeps its status, and its reviewer's verdict counts even if the panel has no seat left.
- A `CATEGORY` sorts only what was waiting when its numbers were saved, so later reports don't make it take longer. It never moves an appeal.
- Only `FETCH` and any other `CATEGORY` wait for it, so `STATUS` and `STATS` may show it half done.
- After a `CATEGORY` that was cut short, or on data from before backlogs were sorted, a waiting report keeps its old status until `CATEGORY` is sent again. Meanwhile, regular reviewers skip an `open` one that needs a senior, and seniors are offered it only once it's overdue.

### Practice
- Passing a practice case, or running out of time on it, doesn't change the record. Seniors get no practice, and nobody does while there's no real report for them.
- Retiring a practice case changes no record, and anyone who has it in hand is still marked by its answer. A post that's added again, under any key, is a new practice case for everyone.
- A server that has just been filled with reports still has some room for practice. Once that has gone, reviewers get only real reports.

### Results and appeals
- `ACK` gets `ERR open` if the report isn't closed, and `ERR conflict` if its status ends in another word, so a late one can't hide the result of an appeal. It can be repeated, and the report can still be audited and appealed.
- An appeal uses no more quota. While it's undecided, `FORGET` and `AUDIT` get `ERR open`, and another `APPEAL` changes nothing. Once it's decided, `APPEAL` gets `ERR final`, and the audit has its old lines and then that senior's.
- While memory is short, an `APPEAL` that starts nothing new gets its usual reply.

### Keys and deleting
- Sending a report or a practice case again changes nothing, and reusing its key for something else gets `ERR conflict`.
- After `FORGET` or `PURGE`, the key starts a new report, with an appeal of its own. An `ACK` or `APPEAL` that was meant for the old one can't be told from one for the new, so a producer shouldn't reuse a key while it may still retry those.
- A producer that never sends `ACK` or `FORGET` can fill its quota, and an administrator can't clear it.
- Other requests go on between the batches of a `PURGE`, so `STATUS` and `STATS` may show it half done. One that's cut short may have deleted some.

### The clock
- Points, holds, waits for a senior and ages all follow the machine's clock. Setting it forward frees points early and makes reports older. Setting it back frees no points, makes longer the holds and waits that have begun, and makes reports younger.
- A `PURGE` with an `age` of 0 takes even a report whose decision is now in the future.
