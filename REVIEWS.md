# Reviews

## 2027-01-08, of ae41da4

Two bugs. Neither loses data, and I saw no wrong coverage or approval.

### What I tried
All of it was against the built server, on Postgres.
- 200 random histories of 70 steps, compared with a model written in Python: coverage, doubts, corrections, and which approvals moved or reopened. Their 28,000 plans, with and without `no_sample`, kept rules 4, 5, 13 and 14 of NOTES.md.
- Numbers at each edge, odd text, repeated and unknown JSON fields, odd filters and page markers, a stranger, a wrong role and repeated writes.
- 2,400 mixed writes from 16 callers on two servers, one of which was killed and restarted eight times. No accepted report or variant was lost, and no approval was left on bad evidence.
- Families of 1,000 in a dozen shapes, one with 200 changes on every model. Coverage of 500 requirements under 2 million passes (13 s), and a revision across 4,000 families (19 s).

### Bugs

**1. A large family's plan gets 500 when `no_sample` names its base model.**
- Input: 100 requirements, each invalidated by `case` and allowing each of 20 numbers to drift by 5 percent. M0 records 100 for each number. M1 to M749 descend from it in one line, with no changes. M750 to M999 are children of M749, and each changes `case`. One report, on M0, fails all 100 requirements. Then `GET /variants/M0/test-plan?no_sample=M0`.
- Right answer: 200, since all of this is within the limits in NOTES.md. Each requirement has the same 251 tests as without `no_sample`: each of M750 to M999 closes itself, and M0 closes the line.
- What it did: 500, "this needs more CPU time than a request's limit of 250 ms: ask for less at a time", in 6 of 6 tries on an idle server, and 8 of 8 with four callers at once. Without `no_sample`, all 5 tries got 200, in about 11 s.
- It depends on the machine's speed. Before the report was filed, it got 500 in 1 of 4 tries alone, and 7 of 8 with four callers. Asking for less isn't a sure way round: once M750 to M999 had also failed the first requirement, `limit=1` got 500 in 1 of 8 tries.

**2. A list's filter is dropped without warning if its value is empty.** This one is minor.
- Input: P1 passes `drop` on A, and A is approved. No report has failed anything. Then `GET /reports?failed=` or `GET /approvals?variant=&status=approved`, as a script sends when a variable is unset.
- Right answer: 400, with the `field`. README.md says that a filter gets 400 unless it has an exact name, and an empty `requirement` or `no_sample` does.
- What it did: 200, with P1 as the failed report, and with A's approval. `/reports?variant=`, `/variants?family=` and `/approvals?status=` also list everything.

### For the owner to decide
I saw each of these. They may be deliberate, but could hurt a user. `drop` is invalidated by `case`, and allows `mass` to drift by 5 percent.

1. **Should a plan offer what can be tested, even when a model with no sample is needed too?** G, H and I form a line, differ only in `color`, and have no reports. G's plan with `no_sample=G` is just "G closes G, H and I", with no mark. That test can't be run, and nothing says that testing H would close H and I. Any base model that's out of production and has no pass is suggested like this. It's the open question in NOTES.md, but a mark alone wouldn't give the substitute.
2. **May naming a model add a test, when that model is still suggested?** V0 to V5 form a line, of 100, 96, 104, 100, 108 and 112 g, with no reports. V0's plan tests V0 and V4. With `no_sample=V0` it tests V2, V5 and V0, though V4 and V0 would still do. No one of the three is needless, so no rule is broken. A plan without `no_sample` can be too long as well: one family of eight got four tests where three would do.
3. **Should an unknown query parameter be refused?** `no-sample=C` is ignored, and so is `no_sample[]=C`, which is how some HTTP clients send a list. The plan then suggests C, and that looks just like a last resort. `/approvals?varient=B&status=approved` lists other variants' approvals. An unknown field in a body gets 400.
4. **Should an approval show `doubted_by`?** Two children borrow their parent's pass, and one fails. Approving the other gets 201, with no word of the failure. Only its coverage shows the doubt.
5. **Should staff be able to take back an approval, or an engineer to mend a wrong parent?** A variant that was recorded under the wrong parent can be approved on that parent's report. Neither can be undone, short of withdrawing a sound report, or recording a failure or a change that never happened.
6. **Should a revision be able to say that the test itself has changed?** After `drop` is revised from "Drop from 1 m" to "Drop from 2 m", the old passes still cover it, with no mark.
7. **Should coverage show that the borrowing model was corrected?** A child of 150 g has a gap, since its parent was tested at 100 g. An engineer corrects the child to 101 g. It's now covered, and `corrected_since_filing` is empty, since that's only about the tested model.
8. **Is 32 KB enough for one `no_sample` list of all products?** 1,500 names of 10 characters get 200, and 1,600 get 414.

Earlier tickets settled these, and the program does as they say:
- An old pass that's filed late counts as a retest, and clears its model's failure.
- Withdrawing a report for a bad `emc` pass also takes back its `drop` failure, so the model borrows again. The reply doesn't say so.
- A model is covered if neither it nor the tested one records the number, or if the number went out of tolerance and came back.
- After 200 changes, a correction from 100 g to 150 g gets 409, and the approval stands.

## 2027-01-08, a second review, of db4f8ac

Four more bugs. Each needs a large family and requests that overlap, and each ends in an error reply. I saw no wrong coverage or approval, and no accepted write was lost. The code hasn't changed since the review above, so its bugs and questions are still open.

### What I tried
All of it was against the built server, on Postgres, with four cores and the default settings.
- Long rechecks beside reads, approvals, filings, the ending of tokens and other long rechecks, on one server and on two. Bursts of seven kinds of write, from up to 50 callers.
- Cutting the database's connections during a withdrawal (503, and nothing saved), and hanging up during one (all saved).
- Upgrading a database from the build of 0df4643, starting that build again (refused), and restoring a dump.
- 1,000 families of 20, with a million passes. Every read that I tried took under 0.2 s.
- Names such as `NULL`, `1e5` and `a..b`, padded and repeated filters, pages of one item, and a body that's sent after its token was ended.

### Bugs
Bugs 1 to 3 start from this, which is within the limits in NOTES.md. There are 500 requirements, each invalidated by `case` and allowing `mass` to drift by 5 percent. M0 to M999 form one line, and each records 100 g. R0 to R4 are on M0, and each passes a different 100 requirements. Every model is approved for every requirement, which I did by SQL, as slow/largest.py does. Z is the base model of another family.

"The long correction" is the engineer eve's `POST /variants/M1/corrections` with `{"changes":[{"feature":"case"}]}`. It gets 201 in 39 to 48 s.

**1. An account's token can't be ended or replaced while that account has a long write under way.**
- Input: eve starts the long correction. Two seconds later, the admin sends `DELETE /accounts/eve/token`. Nothing else is running.
- Right answer: 204, and then 401 for eve's new requests. NOTES.md says that writes to accounts wait up to 15 s for a large write. It lets the write that's under way be saved, but no more. Someone making sweeping corrections with a leaked token is just whom an admin needs to stop.
- What it did: 503, "it can't be done now", after 30 s. Eve's token then added a variant (201), and still signed her in after the correction was over. Replacing it by `POST` did the same. That's 2 of 2 tries, and in both, ending another account's token got 204 at once.

**2. A few approvals during a long recheck stop reads of every family.**
- Input: eve starts the long correction. Two seconds later, 13 callers each send one `POST /approvals`, for M1 to M13 and the first requirement by name. A second after that, send `GET /variants/Z`, `GET /variants/Z/coverage` for one requirement, `GET /reports`, and a `DELETE` of the token of an account that's doing nothing.
- Right answer: 200 for the reads, without waiting, and 204 for the token. NOTES.md says "Writes to accounts wait up to 15 s for that, and reads don't wait."
- What it did: after 30 s, all three reads got 504, "the request took too long". The `DELETE` got 503, and the token went on working. `/healthz` and `/features` still got 200. That's 3 of 3 tries, with 13 or 14 callers. A shorter recheck only delays them: withdrawing R1 beside 16 approvers held Z's coverage for 8.8 s, where it otherwise takes 0.02 s.

**3. A failure whose recheck needs only seconds can get 503.** I saw this once.
- Input: two servers, with R1 and R2 already withdrawn. On each, a caller files a pass on M999 every half second, for one requirement of R3's and one of R4's. Then send six writes at once. The first server gets corrections of M900 and M700, each with a change of `case`, and the withdrawal of R3. The second gets the same corrections of M800 and M600, and a report on M5 that fails R4's 100 requirements.
- Right answer: all six are saved. README.md allows a 503 only for a recheck that needs over 2 minutes, and NOTES.md says that a second large one waits its turn. A failure of that size took 10 s without the other five.
- What it did: the other five were saved, and the failure got 503, "it can't be done now", after 78 s. So 59,500 approvals that it would have reopened still stood. That was 1 of 4 tries. In each, I'd cut the database's connections about half a minute earlier. Four more tries, with 300 requirements and no such cut, saved all six.

**4. An ordinary plan gets 500 when several people ask at once.** It's the error of bug 1 in the review above, but it needs no `no_sample`, failure or gap.
- Input: 100 requirements with the rule above, the same line of 1,000, and one report on M0 that passes them all. Several callers each repeat `GET /variants/M0/test-plan` for 15 s, waiting for each reply.
- Right answer: 200, with no tests, as one caller gets in under 1.5 s.
- What it did: 500, "this needs more CPU time than a request's limit of 250 ms: ask for less at a time". That was 0 of 43 requests with four callers, 7 of 55 with eight, and 42 of 83 with twelve. With a line of 500, it was 1 of 224 with eight callers, and 5 of 197 with sixteen.

### For the owner to decide
I saw each of these too.

1. **Should an admin be able to see which tokens another admin issued?** A second admin issues a compliance account's token, and then has their own ended. The token that they were shown still works. `GET /accounts` gives only names and roles, so it doesn't say which to replace when an admin leaves.
2. **Should staff be able to list what a withdrawal reopened?** If its reply is lost, a repeat gets 409 with no ids. The API then has that only in each approval's own history. `/approvals?report=P` and `/approvals?requirement=drop` look as if they'd help, but list every approval.
3. **Should README.md warn that restoring a backup brings ended tokens back?** A token that was ended after the dump filed a failure on the restored database.
