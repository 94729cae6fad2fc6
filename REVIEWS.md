# Reviews

## 2027-01-08, of ae41da4

Two bugs. Neither loses data, and I saw no wrong coverage or approval.

### What I tried
All of it was against the built server, on Postgres.
- 200 random histories of 70 steps, compared with a model written in Python: coverage, doubts, corrections, and which approvals moved or reopened. Their 28,000 plans, with and without `no_sample`, kept rules 4, 5, 13 and 14 of NOTES.md.
- Numbers at each edge, odd text, repeated and unknown JSON fields, odd filters and page markers, a stranger, a wrong role and repeated writes.
- 2,400 mixed writes from 16 callers on two servers, one of which was killed and restarted eight times. No accepted report or variant was lost, and no approval was left on bad evidence.
- Families of 1,000 in a dozen shapes, one with 200 changes on every model. Coverage of 500 requirements under 2 million passes (13 s), and a revision across 4,000 families (19 s).

### Bugs

**1. A large family's plan gets 500 when `no_sample` names its base model.**
- Input: 100 requirements, each invalidated by `case` and allowing each of 20 numbers to drift by 5 percent. M0 records 100 for each number. M1 to M749 descend from it in one line, with no changes. M750 to M999 are children of M749, and each changes `case`. One report, on M0, fails all 100 requirements. Then `GET /variants/M0/test-plan?no_sample=M0`.
- Right answer: 200, since all of this is within the limits in NOTES.md. Each requirement has the same 251 tests as without `no_sample`: each of M750 to M999 closes itself, and M0 closes the line.
- What it did: 500, "this needs more CPU time than a request's limit of 250 ms: ask for less at a time", in 6 of 6 tries on an idle server, and 8 of 8 with four callers at once. Without `no_sample`, all 5 tries got 200, in about 11 s.
- It depends on the machine's speed. Before the report was filed, it got 500 in 1 of 4 tries alone, and 7 of 8 with four callers. Asking for less isn't a sure way round: once M750 to M999 had also failed the first requirement, `limit=1` got 500 in 1 of 8 tries.

**2. A list's filter is dropped without warning if its value is empty.** This one is minor.
- Input: P1 passes `drop` on A, and A is approved. No report has failed anything. Then `GET /reports?failed=` or `GET /approvals?variant=&status=approved`, as a script sends when a variable is unset.
- Right answer: 400, with the `field`. README.md says that a filter gets 400 unless it has an exact name, and an empty `requirement` or `no_sample` does.
- What it did: 200, with P1 as the failed report, and with A's approval. `/reports?variant=`, `/variants?family=` and `/approvals?status=` also list everything.

### For the owner to decide
I saw each of these. They may be deliberate, but could hurt a user. `drop` is invalidated by `case`, and allows `mass` to drift by 5 percent.

1. **Should a plan offer what can be tested, even when a model with no sample is needed too?** G, H and I form a line, differ only in `color`, and have no reports. G's plan with `no_sample=G` is just "G closes G, H and I", with no mark. That test can't be run, and nothing says that testing H would close H and I. Any base model that's out of production and has no pass is suggested like this. It's the open question in NOTES.md, but a mark alone wouldn't give the substitute.
2. **May naming a model add a test, when that model is still suggested?** V0 to V5 form a line, of 100, 96, 104, 100, 108 and 112 g, with no reports. V0's plan tests V0 and V4. With `no_sample=V0` it tests V2, V5 and V0, though V4 and V0 would still do. No one of the three is needless, so no rule is broken. A plan without `no_sample` can be too long as well: one family of eight got four tests where three would do.
3. **Should an unknown query parameter be refused?** `no-sample=C` is ignored, and so is `no_sample[]=C`, which is how some HTTP clients send a list. The plan then suggests C, and that looks just like a last resort. `/approvals?varient=B&status=approved` lists other variants' approvals. An unknown field in a body gets 400.
4. **Should an approval show `doubted_by`?** Two children borrow their parent's pass, and one fails. Approving the other gets 201, with no word of the failure. Only its coverage shows the doubt.
5. **Should staff be able to take back an approval, or an engineer to mend a wrong parent?** A variant that was recorded under the wrong parent can be approved on that parent's report. Neither can be undone, short of withdrawing a sound report, or recording a failure or a change that never happened.
6. **Should a revision be able to say that the test itself has changed?** After `drop` is revised from "Drop from 1 m" to "Drop from 2 m", the old passes still cover it, with no mark.
7. **Should coverage show that the borrowing model was corrected?** A child of 150 g has a gap, since its parent was tested at 100 g. An engineer corrects the child to 101 g. It's now covered, and `corrected_since_filing` is empty, since that's only about the tested model.
8. **Is 32 KB enough for one `no_sample` list of all products?** 1,500 names of 10 characters get 200, and 1,600 get 414.

Earlier tickets settled these, and the program does as they say:
- An old pass that's filed late counts as a retest, and clears its model's failure.
- Withdrawing a report for a bad `emc` pass also takes back its `drop` failure, so the model borrows again. The reply doesn't say so.
- A model is covered if neither it nor the tested one records the number, or if the number went out of tolerance and came back.
- After 200 changes, a correction from 100 g to 150 g gets 409, and the approval stands.
