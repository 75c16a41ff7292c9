# Moderation second opinion queue

A TCP queue that hands each reported post to different reviewers until their verdicts settle it, while limiting each person's exposure to distressing categories. Producers submit reports, and reviewers fetch them and answer `keep` or `remove`. Each verdict is weighed by its reviewer's record on hidden practice cases. The report then closes, goes to another reviewer, or goes to a senior.

## Running it
Each role has a variable of `name:token` pairs. Make real tokens from 16 random bytes.

    stet build
    export ADMINS=root:demo-token-for-root
    export PRODUCERS=forum:demo-token-for-forum
    export REVIEWERS=ann:demo-token-for-ann,bo:demo-token-for-bo,sam:demo-token-for-sam
    tmp/main --listen 127.0.0.1:7000

`--data DIR` is where it saves (`data`), `--hold 10m` is how long a reviewer has to answer, and `--practice 20` is the percentage of cases that are practice. There's no TLS, so put a TLS proxy in front of it for clients on other machines. Data from earlier releases opens as it is, and its closed reports count as decided at that first start. Copy it before you upgrade, since they won't open it afterwards.

Each block below is one connection to port 7000. Type the left side, and use the ticket that you're given.

    AUTH demo-token-for-root                 OK admin root
    CATEGORY violence 10 75 200 4            OK
    REVIEWER ann regular 100 en,de           OK
    REVIEWER bo regular 100 en               OK
    REVIEWER sam senior 50 en                OK

    AUTH demo-token-for-forum                OK producer forum
    SUBMIT p1 en violence high A threat      OK

    AUTH demo-token-for-ann                  OK reviewer ann
    FETCH                                    OK case 5f0c2e9a41d7b368 en violence high A threat
    VERDICT 5f0c2e9a41d7b368 remove          OK
    EXPOSURE                                 OK 10 100

    AUTH demo-token-for-bo                   OK reviewer bo
    FETCH                                    OK case c81d03b7e6a2945f en violence high A threat
    VERDICT c81d03b7e6a2945f remove          OK

    AUTH demo-token-for-forum                OK producer forum
    STATUS p1                                OK closed remove agreement

## The protocol
A request is one line of UTF-8, with single spaces between its words. The first must be `AUTH token`. The reply is `OK …` or `ERR word`, and a listing is `OK n` followed by n lines.

| Role | Request | Reply, or effect |
|-|-|-|
| admin | `CATEGORY name cost percent weight panel` | Adds or changes a category, as explained below |
| | `CATEGORIES` | Lists them, in the same form |
| | `REVIEWER name regular\|senior allowance languages` | Sets a reviewer's profile. The languages are joined by commas, and `-` means off duty |
| | `RECORD name` | `OK weight right wrong spent rank allowance languages` |
| | `PRACTICE key language category keep\|remove post` | Adds a practice case |
| | `RETIRE key` | Removes one |
| | `AUDIT producer key` | Lists a closed report's verdicts, as `name verdict weight`, `name verdict senior` or `name verdict appeal` |
| | `STATS` | `OK open escalated closed`, which are counts of reports |
| | `APPEALS` | Lists each category as `name pending upheld overturned`. The last two are running totals, which `FORGET` and `PURGE` don't lower |
| | `PURGE producer age` | Deletes up to 1,000 of that producer's acknowledged reports that were decided at least `age` seconds ago. `OK n` says how many |
| producer | `SUBMIT key language category high\|normal\|low post` | Queues a report |
| | `STATUS key` | `OK open`, `OK escalated`, `OK appealed` or `OK closed keep\|remove how`, where `how` is `agreement`, `senior`, `upheld` or `overturned` |
| | `RESULTS` | Lists up to 100 of its closed reports that it hasn't acknowledged, each as its key and its status |
| | `ACK key how` | Takes a closed report out of `RESULTS`, and keeps it. `how` is the last word of the status that was read |
| | `APPEAL key` | Sends a closed report to a senior who hasn't judged it, as explained below |
| | `FORGET key` | Deletes a closed report and its verdicts, which makes room in `RESULTS` and the quota |
| reviewer | `FETCH` | `OK case ticket language category urgency post`, or `OK none`, and then try again later |
| | `VERDICT ticket keep\|remove` | Answers the case in hand |
| | `PASS ticket` | Declines it |
| | `EXPOSURE` | `OK spent allowance` |

A name, key or language is 1 to 64 letters, digits or `-_.@`, and case matters. A post is the rest of the line: up to 4,000 bytes, with no control characters. It may hold Unicode's other line separators, so split replies only at LF. There's room for 100 categories, 10,000 reviewers with 20 languages each (though `REVIEWERS` holds only about 3,000 tokens), 100,000 practice cases, and 100,000 reports from each producer.

All of it is kept in memory, and new cases and appeals get `ERR full` once 70% of that is spoken for (`STET_MEMORY=2G` sets the limit). That counts what's kept back for finishing the work: 4 KB more for each open report or undecided appeal, 384 bytes for each report until it's acknowledged, 20 KB for each reviewer, and 6.5 MB for the server itself and for practice. It doesn't cover reviewers who are added after the server has filled, or dozens of seniors passing the same reports. An earlier release kept nothing back for acknowledging, so if one has filled the server with results, raise the limit until they've been forgotten or purged. A report that's forgotten or purged gives all of its room back. 100,000 open reports with the longest posts need about 1.3 GB.

Remembering that a reviewer has had a practice case takes about 65 bytes, or up to 300 if they've had only a few of that language and category. So 300 reviewers who have each had 1,000 take about 20 MB. `RETIRE` gives that back, and practice stops before it would use what's kept back for reviewing.

src/rejection.stet explains most `ERR` words. The server closes the connection after `auth` (no valid token), `unknown`, `too_long` (over 8,192 bytes), `busy` (too many connections) and `down` (the change couldn't be saved for sure). A write is on disk before its reply is sent, and one that got no reply or `ERR down` is safe to send again. It may still be on its way to the disk, so a read can't tell whether it worked. If the first try had worked, a repeated `FETCH` gives the same case at no cost, a repeated `VERDICT` or `PASS` gets `ERR ticket`, and a repeated `APPEAL` gets `ERR final` if it has been decided since.

## How it decides
- **Weight.** A reviewer starts at 100. Among their last 20 practice answers, each right one adds 5 and each wrong one takes 15, so a perfect record weighs 200 and guessing weighs 0. A verdict keeps the weight that it had when it was given.
- **Closing.** A report closes when one verdict has at least the category's `weight` behind it (1 to 4,000), and at least `percent` of all the weight so far (51 to 100). So `CATEGORY spam 0 66 200 3` lets one perfect reviewer or two newcomers clear a report, and any `weight` over 200 needs several people.
- **Seniors.** A `panel` has 0 to 20 seats. Each verdict or pass uses one, and so does a regular reviewer who runs out of time. A report is escalated as soon as the seats that are left couldn't settle it, and then only a senior gets it. Seniors are also offered a report that has waited 15 minutes for its next reviewer if it's `high`, 4 hours if `normal`, or 24 hours if `low`. Each waits by its own date, so one that came while the clock was fast holds up no other. A senior's verdict always decides.
- **Changing a category.** By the time `CATEGORY` replies `OK`, each of its waiting reports is escalated exactly when the new numbers leave it no seat, or too few to settle it. That works both ways, and closes nothing. A case in hand is judged when it comes back. Moving 100,000 reports takes a few seconds, and `FETCH` waits meanwhile. Reports that arrive after it don't add to that. If it gets no reply or `ERR down`, send it again to finish the job. Sending the same numbers also sorts a backlog that an earlier release left, so do that for each category after upgrading.
- **Appeals.** A producer may appeal each closed report once, which uses no more quota. It joins the back of the escalated reports of its urgency, and `CATEGORY` never moves it. It goes only to a senior who has never given a verdict on it or passed it, in any rank, and looks like any other case. If there's no such senior, it waits. Meanwhile it's `appealed`, `STATS` counts it as escalated, it isn't in `RESULTS`, `FORGET` and `AUDIT` get `ERR open`, and another `APPEAL` changes nothing. The senior's verdict is `upheld` if it matches the first decision and `overturned` if not, and from then on `APPEAL` gets `ERR final`. The audit keeps its lines and gains that senior's, and no weight or record changes. **A senior who is also an administrator may have read the audit before the appeal,** and the server can't tell.
- **Results.** `ACK` gets `ERR conflict` if the status ends in another word by then, and `ERR open` if the report isn't closed, so a late one can't hide the result of an appeal. It can be repeated, and works while memory is short. The report still uses quota and memory, is counted, and can be audited, appealed, forgotten or purged. Once its appeal is decided, it's in `RESULTS` again.
- **Purging.** `PURGE` is for a nightly job, which repeats it until it gets `OK 0`. `age` is 0 to 100,000,000, where 0 means any age, and it runs from the latest decision. The longest closed go first, each with its post and its audit, as after `FORGET`. **A report that's still among its producer's results stays until it's acknowledged,** so that no decision is missed. It works while memory is short, though memory is freed in blocks, so making room can take many deletions and a second or two. One that gets no reply or `ERR down` may have deleted some, and is safe to send again.
- **Exposure.** Being handed a case spends its category's `cost`, out of an `allowance` for any 24 hours (both 0 to 1,000,000). A reviewer who can't afford a report gets the next one that they can.
- **Order.** Reports go out by urgency, then escalated before started before fresh, and then by which joined the queue first. A report is with one reviewer at a time, and a reviewer has one case at a time.
- **Practice.** A practice case stands in for the report that a regular reviewer would have got, and shows that report's language, category and urgency. It's picked at random from those of that language and category that the reviewer hasn't had, so each gets them in an order of their own. Nobody gets the same one twice, so keep adding them for each language and category, or weights stop moving. **People who compare posts can still spot some practice cases, so you need a large set.**

## What's proved
Most of this is claimed on `commands.run`, which carries out every request that writes but `PURGE`, and in `State.rules`, which every change has to pass. Ending late holds, sorting a backlog and purging are also done in batches, and each batch is proved to do only its own job to reports, posts, categories and reviewers. The first start also saves its time and where the clock went back, and only `State.rules` is proved of that.

**That a request gets saved isn't proved.** Where a rule below says that one is accepted, or isn't refused, it can still get `ERR down` or no reply if memory or the disk is full.

**Counting once.** A report never holds two opinions from one person, and isn't decided by a senior whose opinion it holds. It's only handed to someone who hasn't answered or passed it and who reads its language, and to a senior if it's escalated.

**Exposure.** Only a `FETCH` hands out a case, and only to its caller. Its category's whole cost then counts for the next 24 hours, on top of all that already did, and if it has a cost, the total fits in the allowance. Nothing else changes anyone's exposure.

**Closing.** Only a `VERDICT` closes a report, and only the one in its caller's hand. A regular reviewer's closes it exactly when its own category's threshold is then met, and a senior's decides it as they said. It never closes by agreement on a tie or against the greater weight, nor on one opinion if the threshold is over 200. No open report is removed or loses a verdict, and a closed one changes only by its own producer's `APPEAL`, `ACK` or `FORGET`, or by being purged.

**Appeals.** An `APPEAL` is accepted exactly when it repeats an undecided one, which changes nothing, or is the first against a closed report while there's room. The report then waits at the back of the queue, and its first decision and verdicts are kept unchanged until it's forgotten or purged. It's always escalated, and sorting never moves it. It's handed to and decided by only a senior who had neither judged nor passed it. It's `upheld` exactly when their verdict matches the first, and that adds one to the right total of its category. Nothing else changes a total, and it changes no record.

**Results.** Each decision starts out unacknowledged, and stays so until its producer acknowledges, appeals or forgets it. An `ACK` is accepted exactly when the report is closed and its word is the one for that decision, and it changes nothing else about it. The function that picks the reports for `RESULTS` picks only that producer's closed, unacknowledged ones, and either all of them or 100.

**Purging.** Only an administrator can send `PURGE`. It deletes only that producer's closed, acknowledged reports that are at least `age` seconds old. Of those, the longest closed go first, each with its post. Every other report and post, the reviewers and the totals of appeals stay as they were. A report is dated when it closes or its appeal is decided, and nothing else changes its date. Each batch counts exactly what it deleted, and stops early only when nothing more is due. Two things are only tested: adding the batches up to a reply of at most 1,000, and dating an earlier release's reports at the first start.

**Answers.** A `VERDICT` or `PASS` is accepted exactly when it has the ticket of the case in hand and comes in time. A verdict is recorded as given, with the weight that its reviewer's record had earned, and a pass is remembered. Every write that's accepted, other than `PURGE`, ends all the holds that have run out. The function that ends them counts each as a pass for a regular reviewer.

**Weight.** It follows the formula above, and stops at 0. Only a verdict on a practice case changes a record, by adding whether it matched the answer that was saved with that post when it was handed out. A result leaves only a full record, and it's the oldest. A right answer never lowers a weight, and a wrong one never raises it.

**Practice.** The function that draws a practice case never gives one that it remembers that reviewer having had, under this release or an earlier one. It remembers the one that it gives, and forgets none. Part of that is checked on every draw, which is refused if it would repeat a case. That `RETIRE` forgets only its own case is only tested.

**Holds.** A held report is its reviewer's case in hand, and a real case in hand is held by that reviewer and has that report's post, language, category and urgency. A new case comes with the whole `--hold` time, and until that has run out, only its reviewer's answer or a new profile for them takes it away.

**Saving.** A report, a category and a profile are saved as they were given, and only an administrator's request changes the last two. Only its own producer adds a report, only that producer's `FORGET` or a `PURGE` deletes it, and its post never changes. The function that submits a new report accepts it exactly when its category exists and there's room in the quota.

**Secrets,** in src/secrecy.stet, which compares refusals too:
- Take any line from a reviewer but a `FETCH` for a new case. Its reply depends on nothing saved but their profile, their exposure, and the ticket, deadline and case in their hand. So it doesn't depend on any verdict or record, on whether the case is practice, or on its known answer.
- A `FETCH` is refused only if the reviewer has no profile. When it hands out a report, the reply is the same whatever its verdicts are, whether or not it's an appeal, and however it was first decided.
- A turn for practice changes nothing that the reviewer sees but the post: not whether a case is given, nor its ticket, deadline, language, category, urgency or cost.
- The functions that give out a report's verdicts and decisions give none while it's open or appealed.

**Routing.** A regular reviewer is never handed a report whose panel has no seat left, or that the seats left couldn't settle, by its category's numbers at that moment. A report that joins the queue, whether it's new or comes back in any way, is escalated exactly when that's so of it or it's an appeal. Sorting a backlog only changes waiting reports of that category whose status is wrong by this rule: each gets the right one, keeps its verdicts and passes, takes a new place in the queue, and starts its wait again. The function that routes a report would escalate or ask again just the same if every verdict were the opposite.

### Where the proofs stop
- **Which report or practice case a `FETCH` chooses is only tested:** that it finds one if there is one, that a report is the first in order whatever the clock has done, that a practice case is picked evenly, and that the choice doesn't depend on which way anyone voted. The compiler does check that a fetch doesn't use the methods that give out or add up verdicts or decisions, except to ask whether a report needs a senior. That's proved to be the same if every verdict is the opposite, and the two other methods that read them are proved to ignore what they say. A new method of Report would need the same.
- **That `CATEGORY` reaches every waiting report is only tested,** and so are the order of those that move, that new reports can't keep it from finishing, and that no bookmark hides one.
- A reviewer can tell that a report is waiting for a verdict, and a senior may guess that it was escalated or appealed. Nothing is proved about how long a reply takes, or whether a practice post reads like a real one.
- The proofs start from a parsed request or a reviewer's line. They trust talk.stet to pass on the request with the real caller, role, time and settings, and to send the reply as it is. The wording of a reply is only tested.
- They trust the store, and say nothing of a request that panics, which saves nothing.
- Those about holds and about showing a chosen report start from an empty server. Nothing scans rows that were saved earlier, though the check on holds below looks at each one when it next changes.
- The run-time check on exposure is proved to pass at every time but the clock's very last, some 18,000 years from now.

**Checked at run time** as well as proved, on every change, which isn't saved if it fails: each case that's handed out is charged at its category's cost and fits in the allowance; a report closes under its own category's threshold, or by someone who is a senior; no open report is deleted or loses a verdict; a closed report that isn't deleted changes only by being acknowledged or by its first appeal, which keeps its first decision; a held report is its reviewer's case in hand. Which closed reports may be deleted is proved, but isn't checked again at run time.

**Only tested:** the choice of a report and of a practice case, when a new profile takes a case back, that points come back in time, the wording of what administrators and producers are told and the counts of reports and pending appeals in it, the size of the quota, when memory counts as short, that older data opens, sign-in and the other roles' limits, the parser's reading of arguments, races, that confirmed writes survive a crash, that a full server can review and acknowledge what it has accepted, and that reports leave their room behind. src/model.tests compares the queue with a plain model, src/secrecy.tests runs it beside a world of opposite verdicts, src/main.tests runs the server under simulated faults, and the scripts in test/ run the built program. So do those in slow/, which have to be run by hand.

## The code
main, access, talk and protocol turn a line into a request. commands and queries carry it out, through producers, reviewing, practice and dispatch, backlog applies a changed category, purging deletes old reports, lines and spells have the queue's order, bookmarks keeps a search of it short, and headroom says how much memory to keep back. agreement, reports, exposure and records hold the rules, and state has the saved tables and, with holds, the checks on each change. promises, endings, hearings, ages, validity and secrecy say what's proved, and none of their functions runs.
