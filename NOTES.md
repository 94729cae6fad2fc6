# Notes

## Open questions about the spec
- **Does a report come back when a number does?** Say the tested model weighs 100 g, its child 150 g and its grandchild 101 g, with 5 g allowed. Drift compares only the tested model with the one in question, so the child has a gap and the grandchild is covered. To make every change of a number final, list its feature in `invalidated_by`.
- **What about a failed test?** The spec speaks only of reports as evidence, so every report is a pass. If a later failure discredits borrowed evidence, compliance staff tighten the rule or withdraw the report.
- **Which requirements apply to which device?** The spec doesn't say, so all apply to all. A caller can ask about just some, and each approval is for one requirement.

## Rules that must always hold
1. A report counts only for the model that was tested and its descendants, and never past a change that invalidates it.
2. Small steps can't hide a large change: drift is measured from the tested model, with nothing rounded.
3. No approval stands without valid evidence. Withdrawing a report reopens every approval that has no other, and only those.
4. Nobody is told to retest what a usable report covers, and a change that's blamed for a gap really is behind it.
5. Running the suggested tests closes every gap that was asked about.
6. Only engineers record designs, and only compliance staff decide on rules, reports and approvals.
7. The record is never rewritten: who did what stays on file, and a withdrawn report stays withdrawn.
