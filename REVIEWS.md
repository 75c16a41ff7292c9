# Reviews

## 2027-01-07, at 1d6c367
One bug was found.

### Bug: acknowledging a backlog of results on a full server stops all reviewing
**Input.** Start with `STET_MEMORY=128M`, `--practice 0` and the producers `forum0` to `forum3` and `chat`. Keys are 64 random hex digits, such as a post's SHA-256, and each post is 40 bytes.
1. Send `CATEGORY v 0 75 100 3`. Set up some regular reviewers who read `en`, and bo, who reads `de`.
2. Chat submits 20 `de` reports, which wait.
3. Each forum in turn submits `en` reports until it gets `ERR full`, and the reviewers close them. Repeat that until nothing more is accepted, and acknowledge nothing. About 348,000 close. Bo can still fetch and answer.
4. The forums catch up, with `ACK key agreement` for each.
5. Bo sends `FETCH`.

**Right answer.** `OK case …`, for a report that the server had accepted. NOTES.md says that while memory is short, new work is refused "so that there's room to review the rest", and that `ACK` still works.

**What it did.** The `ACK`s took the process from 92 MB to 124 MB. Bo's `FETCH` got `ERR down` and his connection was closed, with "memory is full" in the log. It was the same 35 seconds later, and after a restart. `PURGE` still worked. After the restart, `FETCH` came back once 30,000 to 40,000 reports had been deleted, and `SUBMIT` once 90,000 to 100,000 had. So an administrator has to raise the limit, or delete reports that may be too young to go.
- **It's new with `PURGE`.** Given the same steps, the release before (7373abb) went from 91 MB to 93 MB, and bo got his case.
- **`ACK` fails too** if there are three producers with 64-byte names. After 246,780 of 284,175, all ten connections that were sending `ACK` were reset with no reply.
- **A quicker case,** in under two minutes: `STET_MEMORY=48M` and one producer with a 64-byte name, which closes 100,000 reports with the post `x`. `FETCH` got `ERR down` in both runs, and worked on the release before.
- It wasn't seen with 36-byte keys and 17-byte names, or when results were acknowledged as they came.

This is the way out that the ticket's trial would have to take, since `PURGE` deletes only what has been acknowledged.

### For the owner to decide
Each of these was tried. All but the last are as README.md or NOTES.md describes.
1. **`PURGE` can't help a producer that doesn't acknowledge.** With 100,000 closed reports and no `ACK`, `PURGE forum 0` gets `OK 0` and an urgent `SUBMIT` gets `ERR full`. The nightly job can't tell that from having finished. It's the open question in NOTES.md.
2. **A late `ACK` can lose a decision on a reused key.** Report a was kept, acknowledged and purged, and a new a closed as `remove`. A repeat of the old `ACK a agreement` took it out of `RESULTS`, and the next `PURGE forum 0` deleted it. NOTES.md warns producers about reusing keys, but now a key can come free without their knowing.
3. **A purged report that's sent again is reviewed again.** The same reviewer was handed the same post a second time. A producer that replays its old submissions used to change nothing.
4. **A report that nobody can take can't be cleared.** One in a language that nobody reads, and an appeal that no senior may take, get `ERR open` from `FORGET` and outlast `PURGE`. They use quota until someone suitable is added.
5. **A senior who is also an administrator can see the verdicts before hearing an appeal.** `AUDIT` listed them while the report was closed, and the appeal was then handed to a senior whose name was also in `ADMINS`.
6. **A purged post stays in the data folder for a while.** It was still there 20 seconds later, and gone after a restart. The store's documentation promises to erase it within a day. That matters if `PURGE` is meant to meet a deadline for deleting data.

### What else was tried, and was right
- `PURGE` with odd ages and names, from each role and a stranger, cut off mid-line, at the edge of its age, and beside producers with the same keys or a similar name.
- Three `PURGE` jobs racing with 1,346 appeals, and then twelve kills as a `PURGE` was sent. The counts added up, and no appeal was lost.
- 100,000 reports with the longest keys and posts. A restart took 4 s, and the slowest `PURGE` 0.08 s.
- Purging servers of 24 MB to 128 MB that had been filled, before and after a kill.
- Data from the release before, both from a full server and with an appeal in hand.
- A data file that was cut short, altered or missing, a second server on the same folder, and one token for two people. The server refused to start each time.
- Posts with odd spaces, Unicode separators, control characters or text like a reply, and a verdict that came too late.

Not tried: a full disk, or changing the machine's clock.
