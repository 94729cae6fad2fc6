# Notes
README.md explains the words that are used here.

## Open questions about the spec
None.

## Rules that must always hold
1. A report counts only for the model that was tested and its descendants, and never past a change that invalidates it. Small steps can't hide a large change: drift is measured from the tested model, with nothing rounded.
2. No coverage or approval rests on anything but a usable pass, even when requests race. A failure blocks its model's older passes and all of its ancestors' passes, for that model and its descendants, and only withdrawing it unblocks them. A withdrawal or a failure reopens exactly the approvals that it leaves with no usable pass, and a failure changes none but those for the failed requirement, on its model and that model's descendants.
3. Nobody is told to retest what a usable pass covers, and a change that's blamed for a gap really is behind it.
4. Passing a plan's tests closes every gap that was asked about, and none of them is needless. The tests of models with a sample come first. They close every gap that such tests could, and none is needless given the others with a sample. A `no_sample` model's test lists only the gaps that remain, and isn't needless given the rest of the plan.
5. When evidence rests on a tested model's record that was corrected after filing, in a feature that the rule names, coverage and the approval say so.
6. Only engineers record designs, and only compliance staff decide on rules, reports and approvals. A token that has been ended or replaced signs nobody in.
7. The record is never rewritten: who did what stays on file, and a withdrawn report stays withdrawn. An approval keeps its variant and requirement, and a feature its unit.
8. A filter never answers with an empty list because it didn't know the name, and a misspelled or empty one never gets an unfiltered answer.
9. The number of reports on file never keeps one from being withdrawn, or a failure from being filed, within the limit on a recheck's time that README.md gives. Neither passes nor failures have a quota.
10. However long a recheck takes, and whatever waits behind it, reads don't wait, and a token can be ended or replaced within 20 s, whatever its account has under way.
11. A plan within the limits gets 200, though it may take longer when several people ask at once.

## Other rules
- Every requirement applies to every device.
- If a pass and a failure of one model are being filed at once, the one that's saved last is the newer.
- A descendant's failure puts a borrowed report in doubt even if it's older than the report, or that descendant has passed since.
- A report that names no requirement, or over 100 between its two lists, is refused with the `field` `requirements`. One that's in both lists is refused at its place in `failed`.
- A number that comes back within tolerance is covered again, since drift compares only the tested model with the one in question. To make every change of a number final, list its feature in `invalidated_by`.
- Drift that equals its limit is tolerable, in either direction. A feature with several tolerances has to meet them all.
- A number that neither model has a value for hasn't drifted. If only the later one has it, that's a `drifted` gap with no `tested_value` or `drift`, until the tested model's record is corrected.
- A change to a feature in `invalidated_by` counts even if it restates a value or undoes an earlier change.
- Of several usable passes on the nearest model, the newest is cited.
- A gap names one change: the latest invalidating one, or else the one that last crossed the rule's first broken tolerance.
- A reopened approval stays so until compliance staff approve it again, even if evidence returns. It keeps its id.
- A correction can't remove a change. It describes the device that was really tested. So a tested model that's corrected keeps its reports, and its descendants' drift is measured from the corrected value.
- `corrected_since_filing` lists a change even if it restates a value. It has each once, in the order recorded. A reopened approval's is empty.
- A correction that was still being saved when a report was filed counts as coming after it, though its `recorded_at` may be earlier. For reports that were filed before the service had that list, only the two times are compared.
- An unknown or empty query parameter gets its 400 after any 401, but it may come ahead of a 403 or a 404.
- A repeated write gets 409, apart from a correction, which is recorded again, and a request about a token. The `idempotency-key` header is ignored.
- A name has 1 to 64 ASCII letters, digits, `-`, `_` or `.`, and starts with a letter or digit. It has to be given exactly, and two names can't differ only in case.
- A number has at most 9 digits before the point and 6 after. One that would need rounding is refused.
- A family has at most 1,000 variants, and a variant 100 changes, or 200 with its corrections, after which it can't be corrected. There are at most 500 requirements, each with up to 100 invalidating features and 20 tolerances. A report has up to 100 requirements, passed and failed together. A note, a title or a reason has up to 500 characters, and a unit 20.
