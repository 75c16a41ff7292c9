# Moderation second opinion queue

This server helps a team of moderators decide whether to keep or remove reported posts. It hands each post to different reviewers until their verdicts settle it, so easy cases are cleared quickly and hard ones are seen by several people. It also limits how much distressing material each person sees in a day.

A **producer**, such as a forum, submits reports and reads the decisions. A **reviewer** fetches one case at a time, and answers `keep` or `remove`. A **senior** reviewer decides the reports that the others can't settle. An **administrator** sets up the categories and the reviewers.

## Try it
Build the server and start it. Each role has a variable that lists its users as `name:token`.

```bash
stet build
export ADMINS=root:demo-token-for-root
export PRODUCERS=forum:demo-token-for-forum
export REVIEWERS=ann:demo-token-for-ann,bo:demo-token-for-bo
tmp/main --listen 127.0.0.1:7000
```

A client opens a TCP connection, signs in with `AUTH token`, and then sends one request on each line. Once the server says that it's listening, paste this into bash in a second terminal. Each comment shows the reply, though your ticket will differ.

```bash
# `ask NAME REQUEST` connects, signs in, sends the request and prints its reply.
ask() (
  exec 3<>/dev/tcp/127.0.0.1/7000
  printf '%s\n' "AUTH demo-token-for-$1" "$2" >&3
  head -n 2 <&3 | tail -n 1
)

# A violent post costs 10 points to see, and closes when two new reviewers agree.
ask root 'CATEGORY violence 10 75 200 4'         # OK
ask root 'REVIEWER ann regular 100 en,de'        # OK
ask root 'REVIEWER bo regular 100 en'            # OK

ask forum 'SUBMIT p1 en violence high A threat'  # OK

# A verdict needs the case's ticket. Fetching again gives the same case.
ask ann FETCH                                    # OK case 5f0c2e9a41d7b368 en violence high A threat
ticket=$(ask ann FETCH | cut -d ' ' -f 3)
ask ann "VERDICT $ticket remove"                 # OK
ask forum 'STATUS p1'                            # OK open

ticket=$(ask bo FETCH | cut -d ' ' -f 3)
ask bo "VERDICT $ticket remove"                  # OK
ask forum 'STATUS p1'                            # OK closed remove agreement
```

Stop the server with Ctrl-C. It has saved everything in the folder `data`, so delete that to start afresh.

## How it decides
**Weight.** Some cases are secretly practice, and have a known answer. A reviewer's verdict starts with a weight of 100. Among their last 20 practice answers, each right one adds 5 and each wrong one takes away 15, so a perfect record weighs 200 and guessing weighs 0. A verdict keeps the weight that it had when it was given.

**Closing.** A report closes when one verdict has at least its category's `weight` behind it, and at least `percent` of all the weight so far. A `weight` over 200 therefore needs several people.

**Seniors.** A category's `panel` is the most reviewers who are asked about a report, and each verdict or pass uses one of its seats. A report is escalated as soon as the seats that are left couldn't settle it, and then only a senior gets it. Seniors are also offered a report that has waited too long for its next reviewer, which is 15 minutes if it's `high`, 4 hours if `normal`, and 24 hours if `low`. A senior's verdict always decides.

**Exposure.** Being handed a case spends its category's `cost`, out of the reviewer's `allowance` for any 24 hours. A reviewer who can't afford a report gets the next one that they can.

**Order.** The most urgent reports go out first. Among those, escalated reports come before started ones, and started ones before fresh ones. After that, they go in the order that they joined the queue. A report is with one reviewer at a time, and a reviewer has one case at a time.

**Practice.** A practice case stands in for the report that a regular reviewer would have got, and shows that report's language, category and urgency. It's picked at random from those that they haven't had. Keep adding cases for each language and category, or weights stop moving. You need a large set, since people who compare posts can spot some of them.

**Changing a category.** By the time `CATEGORY` replies `OK`, its waiting reports have been escalated or opened again to suit the new numbers. That closes none of them. Moving 100,000 takes a few seconds, and `FETCH` waits meanwhile. If you get no reply or `ERR down`, send it again to finish the job.

**Results.** A decision stays in its producer's `RESULTS` until the producer acknowledges it with `ACK`, appeals it or forgets it. An acknowledged report is kept, and uses quota, until it's forgotten or purged.

**Appeals.** A producer may appeal each closed report once. It then waits behind the other escalated reports, for a senior who has never judged or passed it, and looks to them like any other case. The first decision is `upheld` if they agree with it and `overturned` if they don't, and that is a new result. No weight or record changes. A senior who is also an administrator may have read the audit before the appeal, and the server can't tell.

## The protocol
A request is one line of UTF-8, with single spaces between its words. The reply is `OK …` or `ERR word`, and a listing is `OK n` followed by n lines. Split replies only at LF, since a post may hold Unicode's other line separators.

| Role | Request | What it does |
|-|-|-|
| any | `AUTH token` | Signs in, and has to come first. The reply is `OK role name` |
| admin | `CATEGORY name cost percent weight panel` | Adds or changes a category |
| | `CATEGORIES` | Lists them, in the same form |
| | `REVIEWER name regular\|senior allowance languages` | Sets a reviewer's profile. The languages are joined by commas, and `-` means off duty |
| | `RECORD name` | Gives `OK weight right wrong spent rank allowance languages` |
| | `PRACTICE key language category keep\|remove post` | Adds a practice case |
| | `RETIRE key` | Removes one |
| | `AUDIT producer key` | Lists a closed report's verdicts, as `name verdict weight`, `name verdict senior` or `name verdict appeal` |
| | `STATS` | Counts the reports, as `OK open escalated closed`. An undecided appeal is escalated |
| | `APPEALS` | Lists each category as `name pending upheld overturned`. Deleting a report doesn't lower the last two |
| | `PURGE producer age` | Deletes up to 1,000 acknowledged reports whose latest decision is at least `age` seconds old, the longest closed first. `OK n` says how many |
| producer | `SUBMIT key language category high\|normal\|low post` | Queues a report |
| | `STATUS key` | Gives `OK open`, `OK escalated`, `OK appealed` or `OK closed keep\|remove how`, where `how` is `agreement`, `senior`, `upheld` or `overturned` |
| | `RESULTS` | Lists up to 100 closed reports that haven't been acknowledged, each as its key and its status |
| | `ACK key how` | Takes a report out of `RESULTS`. `how` is the last word of the status that was read |
| | `APPEAL key` | Sends a closed report to a senior |
| | `FORGET key` | Deletes a closed report and its verdicts |
| reviewer | `FETCH` | Gives `OK case ticket language category urgency post`, or `OK none` if there's nothing yet |
| | `VERDICT ticket keep\|remove` | Answers the case in hand |
| | `PASS ticket` | Declines it |
| | `EXPOSURE` | Gives `OK spent allowance` |

A name, key or language is 1 to 64 letters, digits or `-_.@`, and case matters. A post is the rest of the line, which is up to 4,000 bytes with no control characters. A `cost` or an `allowance` is 0 to 1,000,000, `percent` is 51 to 100, `weight` is 1 to 4,000, `panel` is 0 to 20, and `age` is 0 to 100,000,000.

src/rejection.stet explains most `ERR` words. The server closes the connection after `unknown` (no such command), `auth` (no valid token), `too_long` (over 8,192 bytes), `busy` (too many connections) and `down` (the change may not have been saved).

A write is on disk before its reply is sent. One that got no reply or `ERR down` is safe to send again, and a read can't tell you whether it worked, since it may still be on its way to the disk. If the first try had worked, a repeated `FETCH` gives the same case at no cost, and a repeated `VERDICT` or `PASS` gets `ERR ticket`.

## Running it for real
Make each token from 16 random bytes. There's no TLS, so put a TLS proxy in front for clients on other machines.

| Setting | What it sets |
|-|-|
| `--data DIR` | The folder that holds the data, which is `data` by default. Only one server can use it at a time |
| `--hold 10m` | How long a reviewer has to answer |
| `--practice 20` | The percentage of cases that are practice |
| `STET_MEMORY=2G` | The memory limit, which is an environment variable |

There's room for 100 categories, 100,000 practice cases, and 100,000 reports from each producer. There can be 10,000 reviewers with 20 languages each, though `REVIEWERS` holds only about 3,000 tokens. To clear out old reports, have a nightly job repeat `PURGE` for each producer until it gets `OK 0`.

### Memory
All the data is kept in memory, and 100,000 open reports with the longest posts need about 1.3 GB. The memory limit also limits connections, to 256 at 32 MB.

New reports, appeals and practice cases get `ERR full` once 70% of the limit is spoken for. That includes what the server keeps back to finish its work:
- 4 KB for each open report or undecided appeal
- 384 bytes for each report that hasn't been acknowledged
- 20 KB for each reviewer
- 6.5 MB for the server itself and for practice

So reviewing, `ACK` and `PURGE` go on when memory is short. What's kept back doesn't cover reviewers who are added after the server has filled, or dozens of seniors passing the same reports. A deleted report gives all of its room back, but memory is freed in blocks, so making room can take many deletions and a second or two.

Remembering that a reviewer has had a practice case takes 65 to 300 bytes, until that case is retired. So 300 reviewers who have each had 1,000 take about 20 MB. Practice stops before it would use the memory that's kept back.

### Disk
On a full disk, reviewing stops, though reads go on. `PURGE` frees no space there, and it can use up the room that's kept for urgent changes, such as taking a reviewer off duty. So you have to free some space yourself.

A purged post can stay in the data files for up to a day.

### Upgrading
Copy the data folder before you upgrade, since an older release may not open it afterwards. Data from any release opens as it is, with these points to watch:
- If it's from before `CATEGORY` sorted its backlog, send each category's numbers again.
- If it's from before `PURGE`, its closed reports count as decided at the first start of a release that has `PURGE`.
- If it's from before memory was kept back for `ACK`, and unacknowledged results have filled the server, raise the limit until they've been forgotten or purged.

## What's proved
The compiler proves the rules below for every request, and not just for examples. It doesn't prove that a request gets saved, so one that the rules accept can still get `ERR down` or no reply.

- **Nobody counts twice.** A report never holds two verdicts from one person. It's only handed to someone who reads its language and hasn't answered or passed it.
- **Nobody is handed more than their allowance.** Only a `FETCH` hands out a case, and only to its caller. Its whole cost then counts for 24 hours, and if it has a cost, the total fits in the allowance.
- **A report closes only by its threshold or by a senior.** A regular reviewer's verdict closes it exactly when its category's threshold is met, and a senior's decides it as they said. No open report is removed or loses a verdict.
- **An answer counts as it was given.** It's accepted exactly when it has the ticket of the case in hand and comes in time. A verdict has the weight that its reviewer had earned, and only an answer to a practice case changes that.
- **A case in hand shows its own report.** It stays with its reviewer for the whole `--hold` time, unless they answer or get a new profile.
- **A regular reviewer never gets a report that needs a senior.** That's an appeal, or one that the seats left couldn't settle by its category's numbers at that moment. A report that joins the queue is escalated exactly when that's so. Sorting a backlog changes only that category's waiting reports whose status is wrong, and keeps their verdicts.
- **An appeal is heard fairly.** A report is appealed once at most, by its own producer, and keeps its first decision and verdicts. Only a senior who had neither judged nor passed it decides the appeal, and that adds one to the right total.
- **No decision is missed.** Each stays unacknowledged until its producer acknowledges that very decision, appeals it or forgets it. The function that picks reports for `RESULTS` picks just that producer's unacknowledged ones, and either all of them or 100.
- **`PURGE` deletes only what's due.** Those are the named producer's closed, acknowledged reports that are old enough, each with its post, and the longest closed go first. Every other report stays as it was.
- **Things are saved as they were given.** Only an administrator changes a category or a profile, only its own producer adds a report, and its post never changes.
- **The function that draws a practice case doesn't repeat one** that it remembers giving to that reviewer, and a draw forgets none. Part of that is checked on every draw, which is refused if it would repeat a case.
- **A reply to a reviewer shows no verdict and marks no practice case.** A report is shown in the same way whatever its verdicts are, and whether or not it's an appeal. A turn for practice changes nothing that the reviewer sees but the post. Their other replies depend only on their profile, their exposure and the case that they were shown. The functions that give out verdicts give none while a report is open or appealed.

The proofs start from a parsed request, and trust the server to pass it on with the real caller and time. They also trust the store, and say nothing of a request that panics, which saves nothing. Those about cases in hand start from an empty server, and don't scan older data. A reviewer can tell that a report is waiting, a senior may guess that it was escalated or appealed, and nothing is proved about how long a reply takes.

The rules on exposure, closing, losing verdicts and cases in hand are also checked on every change, which isn't saved if it breaks one.

## What's only tested
- **Which case a `FETCH` chooses.** The tests check that it finds one if there is one, that reports go in order whatever the clock has done, that practice cases are picked evenly, and that the choice doesn't depend on which way anyone voted.
- **Work that takes several batches.** They check that `CATEGORY` reaches every waiting report, keeps their order and finishes while new ones arrive, and that `PURGE` stops at 1,000.
- **Smaller rules.** They check when a new profile takes a case back, that points come back in time, that `RETIRE` forgets only its own case, and the size of each quota.
- **The protocol.** They check signing in, the rest of each role's limits, the reading of arguments, and the wording and counts in replies.
- **Failures and size.** They check races, that confirmed writes survive a crash, that a full server can finish what it has accepted, that deleted reports give their room back, and that older data opens and is dated.

To run the proofs and the tests, use `stet prove --thorough` and `stet test --thorough --scripts`. The scripts in slow/ have to be run by hand.

## The code
NOTES.md has the rules that must always hold, and the finer ones that this page leaves out. The files below are in src/.

| Files | What they do |
|-|-|
| main, talk, access, protocol | Turn a connection's line into a request |
| requests, batches, headroom | Run it against the saved data, within the memory that there is |
| commands, queries | Carry it out, through producers, reviewing, practice, backlog and purging |
| dispatch, lines, spells, bookmarks | Keep the queue's order, and choose the next report |
| agreement, reports, reviewers, exposure, records | Hold the rules for one report or one person |
| state, holds, upgrades | Hold the saved tables, the checks on each change, and what older data lacks |
| promises/ | Say what's proved, a subject to a file. Start from the claims on `commands.run` |
| model.tests | Compares the queue with a slow, plain model |
| scenes/ | Test the whole server under simulated races and faults |

The scripts in test/ run the built program, and one of them runs the example above.
