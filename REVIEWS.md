# Reviews

## 2027-01-07, at 1d6c367
One bug was found.

### Bug: acknowledging a backlog of results on a full server stops all reviewing
**Input.** Start with `STET_MEMORY=128M`, `--practice 0` and the producers `forum0` to `forum3` and `chat`. Keys are 64 random hex digits, such as a post's SHA-256, and each post is 40 bytes.
1. Send `CATEGORY v 0 75 100 3`. Set up some regular reviewers who read `en`, and bo, who reads `de`.
2. Chat submits 20 `de` reports, which wait.
3. Each forum in turn submits `en` reports until it gets `ERR full`, and the reviewers close them. Repeat that until nothing more is accepted, and acknowledge nothing. About 348,000 close. Bo can still fetch and answer.
4. The forums catch up, with `ACK key agreement` for each.
5. Bo sends `FETCH`.

**Right answer.** `OK case …`, for a report that the server had accepted. NOTES.md says that while memory is short, new work is refused "so that there's room to review the rest", and that `ACK` still works.

**What it did.** The `ACK`s took the process from 92 MB to 124 MB. Bo's `FETCH` got `ERR down` and his connection was closed, with "memory is full" in the log. It was the same 35 seconds later, and after a restart. `PURGE` still worked. After the restart, `FETCH` came back once 30,000 to 40,000 reports had been deleted, and `SUBMIT` once 90,000 to 100,000 had. So an administrator has to raise the limit, or delete reports that may be too young to go.
- **It's new with `PURGE`.** Given the same steps, the release before (7373abb) went from 91 MB to 93 MB, and bo got his case.
- **`ACK` fails too** if there are three producers with 64-byte names. After 246,780 of 284,175, all ten connections that were sending `ACK` were reset with no reply.
- **A quicker case,** in under two minutes: `STET_MEMORY=48M` and one producer with a 64-byte name, which closes 100,000 reports with the post `x`. `FETCH` got `ERR down` in both runs, and worked on the release before.
- It wasn't seen with 36-byte keys and 17-byte names, or when results were acknowledged as they came.

This is the way out that the ticket's trial would have to take, since `PURGE` deletes only what has been acknowledged.

### For the owner to decide
Each of these was tried. All but the last are as README.md or NOTES.md describes.
1. **`PURGE` can't help a producer that doesn't acknowledge.** With 100,000 closed reports and no `ACK`, `PURGE forum 0` gets `OK 0` and an urgent `SUBMIT` gets `ERR full`. The nightly job can't tell that from having finished. It's the open question in NOTES.md.
2. **A late `ACK` can lose a decision on a reused key.** Report a was kept, acknowledged and purged, and a new a closed as `remove`. A repeat of the old `ACK a agreement` took it out of `RESULTS`, and the next `PURGE forum 0` deleted it. NOTES.md warns producers about reusing keys, but now a key can come free without their knowing.
3. **A purged report that's sent again is reviewed again.** The same reviewer was handed the same post a second time. A producer that replays its old submissions used to change nothing.
4. **A report that nobody can take can't be cleared.** One in a language that nobody reads, and an appeal that no senior may take, get `ERR open` from `FORGET` and outlast `PURGE`. They use quota until someone suitable is added.
5. **A senior who is also an administrator can see the verdicts before hearing an appeal.** `AUDIT` listed them while the report was closed, and the appeal was then handed to a senior whose name was also in `ADMINS`.
6. **A purged post stays in the data folder for a while.** It was still there 20 seconds later, and gone after a restart. The store's documentation promises to erase it within a day. That matters if `PURGE` is meant to meet a deadline for deleting data.

### What else was tried, and was right
- `PURGE` with odd ages and names, from each role and a stranger, cut off mid-line, at the edge of its age, and beside producers with the same keys or a similar name.
- Three `PURGE` jobs racing with 1,346 appeals, and then twelve kills as a `PURGE` was sent. The counts added up, and no appeal was lost.
- 100,000 reports with the longest keys and posts. A restart took 4 s, and the slowest `PURGE` 0.08 s.
- Purging servers of 24 MB to 128 MB that had been filled, before and after a kill.
- Data from the release before, both from a full server and with an appeal in hand.
- A data file that was cut short, altered or missing, a second server on the same folder, and one token for two people. The server refused to start each time.
- Posts with odd spaces, Unicode separators, control characters or text like a reply, and a verdict that came too late.

Not tried: a full disk, or changing the machine's clock.

## 2027-01-07, a second review, at 2071e36
Two more bugs were found. The code hasn't changed since the review above, so this one looked where that didn't.

### Bug: a `CATEGORY` may not finish while its reports keep arriving, and nobody can fetch meanwhile
**Input.** Start with `--practice 0`, on a disk that takes 10 ms to sync. To get one, run the server under `strace -f --seccomp-bpf -o /dev/null -e trace=fsync,fdatasync -e inject=fsync,fdatasync:delay_exit=10000`.
1. Send `CATEGORY spam 1 75 100 3`, `CATEGORY threat 1 75 100 3` and `REVIEWER ann regular 1000 en`. Chat sends `SUBMIT u en threat high urgent`.
2. Forum starts on a wave of spam. Each of 64 connections submits `en spam low` reports at random moments, 12 a second on average, which is about 770 a second in all.
3. A second later, with some 870 waiting, send `CATEGORY spam 1 75 100 3` again. It has nothing to move.
4. Ann sends `FETCH`.

**Right answer.** `OK` almost at once, and then the urgent threat for ann. README.md says that moving even 100,000 reports "takes a few seconds, and `FETCH` waits meanwhile".

**What it did.** Neither got a reply for 130 seconds, by when forum had filled its quota of 100,000. In two more runs it was 59 seconds, and 44, when the wave was stopped. So all reviewing stops, in every category, and a wave is just when an administrator would change one.
- Under the same load, ann's `FETCH` took 0.02 s with no `CATEGORY`, or with one for `threat`.
- It depends on the rate and the disk. At 510 reports a second, the wait was 1.7 s. With a 5 ms sync and 2,000 a second, it lasted until the wave was stopped.
- **Without strace,** on a disk that syncs in under a millisecond, 32 connections that submit as fast as they can show it now and then. In 2 runs of 12, the reply came only once the quota was full, after 4 to 6 seconds.

### Bug: reviewing uses up memory for good, until a server with no reports answers `ERR full`
**Input.** Start with `STET_MEMORY=32M` and `--practice 0`.
1. Add 100 categories, each as `CATEGORY policy-N 0 75 500 5`, and 300 regular reviewers, named like `reviewer7@example.org`, who all read the same 10 languages.
2. Submit 100 reports with the post `a post`, each with a random language, category and urgency.
3. Pick a reviewer at random, who says `keep` until they get `OK none`. Do that until all the reports have closed.
4. `FORGET` them all, and go back to step 2.

**Right answer.** With `STATS` at `OK 0 0 0`, there's about as much room as at the start, when this server takes 2,157 reports. By README.md's account, memory is kept back for each open report and each reviewer, and neither has grown.

**What it did.** After about 100,700 reports, which took nine minutes, `SUBMIT` got `ERR full` with no report on the server. The process had grown to 17 MB. From then on it took a few reports at a time, or none. There's nothing left to forget or purge, so an administrator can only raise the limit. A restart helps briefly: after the first, 2,691 more went through before it was down to under five at a time again, and after the fourth, 33.
- **A quicker case,** in 90 seconds: with 30 categories, and 64-byte names for reviewers, languages and categories, it took 13,500 reports.
- With 30 categories and the short names, in rounds of 1,000, the room had fallen to about 800 after 107,000 reports. With one language and one category, the process stayed under 8 MB and refused nothing.
- It was only tried at 32 MB. The loss was about 10 MB, so a server with much more memory would need far more reviewers to notice.

### For the owner to decide
Each of these was tried.
1. **`PURGE` can't rescue a full disk, and uses up the room that's kept for urgent changes.** With 30,000 old reports and a full disk, six `PURGE`s worked and freed no space. After that, `PURGE` got `ERR down`, and so did `REVIEWER name regular 0 -`, even after a restart. `FETCH` is down for as long as the disk is full. Everything worked again once there was space.
2. **On a full disk, a `CATEGORY` can be saved and sort nothing.** A panel cut to 0 got `ERR down`. `CATEGORIES` listed the new numbers, and all 2,085 reports stayed `open`. That's the half-done state in NOTES.md, so it has to be sent again once there's space.
3. **One report from a spell with a fast clock keeps later ones from seniors.** Report a came while the clock was 30 days fast, and b after it was put right. Both were `high`, in one language and category, and no regular reviewer could afford them. The senior was offered neither 29 days later, where b's wait should be 15 minutes. NOTES.md says that setting the clock back makes waits longer, but b's began afterwards.
4. **Reviewers who compare notes can pick out the practice cases.** Everyone gets them in the same order. Where one verdict closes a report, 26 of bo's 150 cases were posts that ann had answered, and those were exactly his practice cases. A newcomer who is told the first 20 answers can earn the full weight.
5. **A weight stays as it is once the practice cases run out,** as README.md warns, and no reply says that they have. Ann got all 30 right, and still weighed 200, enough to close reports alone, after 300 careless verdicts.

### What else was tried, and was right
- The server's clock set back by 30 seconds, a day, a year and to 1970, and set forward. Points, holds, the three waits for a senior and `PURGE`'s ages all did as NOTES.md says.
- A full disk, with a kill and a restart while it was full. Reads went on, and no confirmed report was lost. The clock and the disk were both faked for the server's process alone.
- Data from two older releases (b08ea75 and 4ed7c96), with cases in hand, passes and practice records. It read the same, and could be reviewed, appealed and purged, and nobody got a case twice.
- A data folder reached through a link, and one deleted or replaced while in use. After those two, no write was confirmed.
- 20,000 requests sent without waiting, with CRLF and a half-closed socket, and SIGTERM partway through such a stream. A post with a second line ended the connection, and nothing after it ran.
- One reviewer on 32 connections at once, who stopped at their allowance with each verdict counted once.
- 100,000 reports over 20 languages and 100 categories, where a case took 10 ms for a regular reviewer and a `FETCH` 28 ms for a senior. Very short, very long and malformed `--hold` times.

Not tried: the limit on wrong tokens, which needs a public address, and backups.
