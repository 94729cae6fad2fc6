# Borrowed Test Evidence

A device maker rarely repeats every test for a new model that differs only in its case or its battery. This service keeps a record of each model's design changes and test reports, and works out which earlier reports still apply to it. Where none does, it says why, and suggests which models to send to the lab. It's an HTTP service, and keeps its data in Postgres.

Engineers record the designs. Compliance staff set the rules, file the reports and approve the models. Admins hand out the tokens that people sign in with.

## The words that it uses

- A **variant**, or model, is one design of a device. It has a list of **changes** from its parent, which is the model that it was derived from. A model with no parent is a **base model**, and a **family** is a base model with all that descend from it.
- A change is to a **feature**, which is either a number, such as the mass, or a part that's simply changed, such as the case. A **correction** adds a change that was overlooked, or replaces a wrong value.
- A **requirement** is a test that every variant has to pass. Its **rule** says which changes invalidate a report, and how far each number may **drift** from its value in the tested model. A **revision** replaces the requirement's title and rule.
- A **report** says which requirements one variant passed, and which it failed. It **stands** until it's withdrawn.
- A pass **carries** to a descendant if the rule allows all that has changed in between. A standing failure **blocks** its model's older passes, and all of its ancestors' passes, for that model and its descendants.
- A variant is **covered** for a requirement if it has a **usable** pass. That's a standing pass, its own or one that carries from an ancestor, which no failure blocks. Otherwise it has a **gap**, and a **plan** suggests the tests that would close it.
- An **approval** is compliance staff's sign-off of one variant for one requirement, and rests on a usable pass. A failure, a withdrawal, a revision or a correction may take that pass away, so each of those comes with a **recheck** of the approvals. The recheck **moves** an approval to another usable pass, or **reopens** it if there's none.

## Trying it

You need Stet, Postgres 14 or later, openssl, and curl 7.82 or later. Run all of these commands in one shell, at the top of the project.

First build the server and start it. It listens on port 8080, with a development database in data/. The example needs that to be empty, so delete data/ before you try it a second time.

    stet build
    export ADMIN_TOKEN=$(openssl rand -hex 16)
    kit/bin/with-database tmp/main &
    curl -sf --retry 60 --retry-delay 1 --retry-all-errors 127.0.0.1:8080/healthz; echo

    get() { curl -s -H "Authorization: Bearer $1" "127.0.0.1:8080$2"; echo; }
    post() { curl -s -H "Authorization: Bearer $1" "127.0.0.1:8080$2" --json "$3"; echo; }

The admin adds an engineer, Eve, and a member of compliance staff, Cam.

    post $ADMIN_TOKEN /accounts '{"name":"eve","role":"engineer"}'
    post $ADMIN_TOKEN /accounts '{"name":"cam","role":"compliance"}'
    EVE=$(post $ADMIN_TOKEN /accounts/eve/token '{}' | cut -d'"' -f4)
    CAM=$(post $ADMIN_TOKEN /accounts/cam/token '{}' | cut -d'"' -f4)

Cam defines a drop test. A new case invalidates it, and the mass may drift by 5 percent.

    post $CAM /features '{"name":"mass","unit":"g"}'
    post $CAM /features '{"name":"case"}'
    post $CAM /features '{"name":"color"}'
    post $CAM /requirements '{"name":"drop","title":"Drop from 1 m","rule":
      {"invalidated_by":["case"],"tolerances":[{"feature":"mass","limit":5,"kind":"percent"}]}}'

Eve records a family of lamps, which gain 3 g twice and then change color. Cam files a report that the first lamp passed.

    post $EVE /variants '{"name":"L1","changes":[{"feature":"mass","value":100}]}'
    post $EVE /variants '{"name":"L2","parent":"L1","changes":[{"feature":"mass","value":103}]}'
    post $EVE /variants '{"name":"L3","parent":"L2","changes":[{"feature":"mass","value":106,"note":"Larger battery"}]}'
    post $EVE /variants '{"name":"L3-red","parent":"L3","changes":[{"feature":"color"}]}'
    post $CAM /reports '{"name":"R-1","variant":"L1","requirements":["drop"]}'

Now anyone can ask what's covered. L2 is within 5 percent of the tested lamp, so it borrows that report.

    get $EVE /variants/L2/coverage
    # {"covered":[{"requirement":"drop","report":{"name":"R-1","tested":"L1"},"corrected_since_filing":[]}],"gaps":[]}

L3-red has a gap. Each step was small, but it's 6 g from the tested lamp, and the reply blames L3's larger battery.

    get $EVE /variants/L3-red/coverage
    # {"covered":[],"gaps":[{"requirement":"drop","cause":{"kind":"drifted",…"note":"Larger battery",…"drift":6.000000}}]}

The family's plan closes both gaps with one test. If there's no sample of L3 to send to the lab, a test of L2 will do.

    get $EVE /variants/L1/test-plan
    # {"items":[{"requirement":"drop","tests":[{"model":"L3","closes":["L3","L3-red"]}]}]}
    get $EVE '/variants/L1/test-plan?no_sample=L3'
    # {"items":[{"requirement":"drop","tests":[{"model":"L2","closes":["L3","L3-red"]}]}]}

Cam approves L2, and later withdraws the report. Nothing else covers L2, so its approval is reopened.

    post $CAM /approvals '{"variant":"L2","requirement":"drop"}'
    post $CAM /reports/R-1/withdrawal '{"reason":"Bad calibration"}'
    # {"moved":[],"reopened":[1]}

L1 passes again, but L2 is tested too, and fails. That keeps it from borrowing L1's new report.

    post $CAM /reports '{"name":"R-2","variant":"L1","requirements":["drop"]}'
    post $CAM /reports '{"name":"R-3","variant":"L2","failed":["drop"]}'
    get $EVE /variants/L2/coverage
    # {"covered":[],"gaps":[{"requirement":"drop","cause":{"kind":"failed","report":{"name":"R-3","tested":"L2"}}}]}

When you've finished, stop the server.

    kill $!

## Before you rely on it

- **A revision keeps the old passes.** If you revise "Drop from 1 m" to "Drop from 2 m", the tests from 1 m still count. So a test that has changed needs a new requirement.
- **Nobody can take back an approval, or mend a wrong parent.** Only a recheck reopens an approval, and a variant that's recorded under the wrong parent goes on borrowing that parent's reports.
- **Read a variant's coverage before you approve it.** If a relative that could have borrowed the same report has failed, the coverage says so in `doubted_by`. An approval doesn't show that.
- **A plan may not be the shortest.** None of its tests can just be left out, but a different plan may need fewer.
- **A large write may have to be sent again.** When several large writes run at once, one may get 503.

If you run the service for others, also read [Operating it](#operating-it), which has warnings about backups, tokens and upgrades.

## The API

Send your token in the header `Authorization: Bearer …`. In the tables below, a `?` marks a field that may be left out. NOTES.md has the limits on names, numbers and sizes, and the finer rules.

### Writing

| Write | Role | Body |
|-|-|-|
| `POST /accounts` | admin | `name`, and a `role` of `engineer`, `compliance` or `admin` |
| `POST` or `DELETE /accounts/:name/token` | admin | There's none. It replaces or ends the token. The account `admin` gets 409, since its token is the setting `ADMIN_TOKEN` |
| `POST /features` | compliance | `name`, `unit?`. A feature with a unit is numeric |
| `POST /requirements` | compliance | `name`, `title`, `rule` |
| `POST /requirements/:name/revisions` | compliance | `replaces` (the revision in force), `title`, `rule` |
| `POST /variants` | engineer | `name`, `parent?`, `changes` |
| `POST /variants/:name/corrections` | engineer | `changes` that were overlooked, or had the wrong value |
| `POST /reports` | compliance | `name`, `variant`, the `requirements?` that it passed, those that it `failed?`, `note?`. The two lists name 1 to 100 in all, none twice |
| `POST /reports/:name/withdrawal` | compliance | `reason` |
| `POST /approvals` | compliance | `variant`, `requirement` |

- **A change** has a `feature` and a `note?`. If the feature is numeric, it also has the new `value`, which descendants inherit.
- **A rule** lists the features whose every change invalidates a report, in `invalidated_by`. Each of its `tolerances` has a `feature`, a `limit`, and a `kind` of `absolute` or `percent` (of the tested model's value).
- **A failure** doesn't block a newer pass on its model, or any pass on a descendant, so those carry as usual. Only withdrawing the report unblocks anything, and that takes back its passes too.
- **A recheck** is saved together with the write that caused it. The reply has the ids of the approvals that `moved`, and of those that were `reopened`. They're under `approvals`, except in a withdrawal's reply. A report that only passes leaves both lists empty.

### Reading

| Read | Filters | Reply |
|-|-|-|
| `GET /variants/:name/coverage` | `requirement`, which may be repeated | `covered` and `gaps` |
| `GET /variants/:name/test-plan` | The same, and `no_sample`, which may be repeated too | A page of requirements, each with the `tests` that would close the gaps of this variant and its descendants |
| `GET /variants`, `/variants/:name` | `family` (the base model's name) | One variant comes with its changes |
| `GET /reports`, `/reports/:name` | `variant`, and a requirement that it `failed`, withdrawn or not | Each has `requirements` and `failed`, sorted by name |
| `GET /approvals`, `/approvals/:id` | `variant`, and a `status` of `approved` or `reopened` | One approval comes with its `history` and `corrected_since_filing` |
| `GET /requirements`, `/requirements/:name`, `/requirements/:name/revisions` | | |
| `GET /features`, `/accounts` | | |

Any account can read, but only an admin can list accounts. `/healthz` needs no token. A page has up to 100 `items`, or `limit`. If it has a `next`, send that as `after` for more. A refusal has an `error`, and often a `code` or the `field` at fault. A filter gets 400 unless it has the exact name of a variant, a base model or a requirement, whichever it asks for.

A query parameter that's empty, or that the route doesn't take, gets 400 with its name as the `field`, and nothing is saved. No write takes any. The exceptions are an empty `after`, which asks for the first page, and `/healthz`, which ignores its query.

### Plans

A plan prefers a model whose test serves several, and then the newer. It may suggest an ancestor of the variant that you asked about, a model that's already covered, or one that has failed. It takes each suggested test to pass, and to be newer than all that's on file.

`no_sample` names a variant that you can't send to the lab, as in `?no_sample=L3&no_sample=L1`. The plan suggests other models in its place, for every requirement in the reply.
- Only the named models lack a sample, and not their relatives. They still appear in `closes`, and their passes and failures count as usual.
- **A named model is still suggested where no other could close a gap,** as when it has failed or has an invalidating change of its own. Its test comes after the others, and lists only those gaps, so the tests that you can run close all of the rest. Nothing marks it, so look for your names among the `model`s.
- A variant of another family changes nothing, and a repeated name counts once. Anything but a variant's exact name gets 400 with the `field` `no_sample`.
- The list isn't saved, so send it with each page. It has to fit in the 32 KB that any request has for its address and headers, which is about 1,500 names of 10 characters.

### Coverage

Each `covered` entry has a list, `corrected_since_filing`, that says where the tested model's record was corrected after the report was filed. For each feature that the rule in force names, it has the tested model's latest change, its own or inherited, if that came after the filing. An approval has the same list for the report that it rests on, in `GET /approvals/:id` and in the reply to `POST /approvals`.

An entry that cites an ancestor's report may also have `doubted_by`. That's the newest standing failure on any descendant of the tested model that the report would carry to, if failures were ignored. The variant is still covered.

A gap's `cause` goes by the nearest model in the variant's ancestry with a standing pass or failure, and by that model's newest. If any withdrawn passes would have covered the variant, the gap names the newest as its `withdrawn_report`. A blocked pass wouldn't have.

| `kind` | Meaning |
|-|-|
| `no_report` | Neither the variant nor an ancestor has a report that stands |
| `failed` | The nearest `report` is a failure |
| `invalidated` | The nearest `report` is cut off by this `change` |
| `drifted` | This `change` took a number outside the `tolerance`. It has the nearest `report`, its `tested_value`, this variant's `value`, and the `drift` between them |

## What's proved, and what's tested

### Proved
These hold of the code that decides, for any family, rule and reports, taking one requirement at a time. The proofs don't show that this code is given the right rows and names, or that its answer is what's saved and sent.

**Coverage**
- A variant is covered exactly when it has a usable pass: one that stands, on itself or an ancestor, that no failure blocks, with no invalidating change since, and with every tolerance met. The one that's cited is on the nearest such model.
- Drift is measured from the tested model, with no rounding or overflow. A number that neither model has counts as within tolerance.
- While a model's failure stands, its older passes and its ancestors' passes cover neither it nor its descendants.
- A borrowed pass is doubted exactly when a descendant of the tested model has a standing failure, and could otherwise have borrowed that pass. The newest such failure is named. A variant's own pass is never doubted.
- `corrected_since_filing` starts from the right changes: the tested model's latest, its own or inherited, to each feature that the rule names. Picking out those that came after the filing is only tested.

**Gaps**
- A gap's cause names the newest standing report on the nearest model in the ancestry that has one. It's `no_report` only if there's none.
- A change that's blamed lies between that report's model and the variant. Either the rule forbids it, or it took a number out of a tolerance that the variant is still outside.
- A gap names a withdrawn report exactly when one would have covered it, and names the newest such report.

**Approvals**
- An approval that's rechecked keeps its report if that's still usable. Otherwise it moves to a usable one, or is reopened if there's none. That each write rechecks all the approvals that it should isn't proved. The database checks that, as the next section says.
- A new failure takes usable passes away only from that model and its descendants. Withdrawing it takes none away for that requirement, though the same report's passes of other requirements go with it.

**Plans**
- A plan lists every gap that was asked about under exactly one test, which would close it. It lists nothing that's covered.
- Passing all of its tests leaves no gap. Passing just those of models with a sample closes every gap that such a model could close.
- Each test with a sample closes a gap that no other test with a sample would. Each test with none closes a gap that no other test in the plan would.
- A test of a model with no sample comes after all of those with one, and lists only gaps that no model with a sample could close.

The deciding code always comes to an end, but no limit on its time is proved. Apart from planning, it never panics. That planning doesn't panic is only tested, and so is its preference for a model whose test serves several, and then for the newer.

### Checked by the database at each commit
- No approval rests on a withdrawn report, or on one that didn't pass its requirement.
- No correction or revision leaves an approval on a report that it has cut off, and no new failure leaves one on a pass that it blocks. These checks state the rules a second time, in SQL (src/cut_off.stet). To hold in a race they need every writer to be serializable, as the service is.
- No variant, change, feature, revision, report, withdrawal or step of an approval's history is edited or deleted.
- No approval is deleted, or given another variant or requirement.
- A requirement's latest revision is the one in force.

A request that would break one of these fails, and nothing is saved. The database doesn't check that a report carries when an approval is granted on it, or moved to it by a withdrawal or a failure. Nor does it check a new or moved approval against failures that were already on file.

### Only tested
- **Loading, saving and the replies are only tested.** That includes approvals' histories, each `corrected_since_filing`, which of one model's reports covers a variant, and which of several changes is blamed. Generated histories, with two families, two requirements and both kinds of limit, are compared with a plain version of the spec (src/plain.tests). They also try the database's checks of corrections, revisions and failures.
- **Filters** are tried on every list with names that it doesn't know, and so is `no_sample`, which the generated histories also use. Every route is tried with empty and unknown parameters.
- **Roles and tokens** are tested by trying every route as every role, and searching the replies for the tokens' hashes.
- **Races and crashes** are simulated, including a correction or a failure that's still being saved when a pass is filed. Two real servers also race approvals against withdrawals, corrections, revisions and failures. Long rechecks are tested beside streams of other writes.
- **Waiting** is tested by making reads and ending tokens during each kind of long recheck, with crowds of other writes waiting for it. slow/long_correction.py does that under 500,000 approvals.
- **Many readers** are tested by having sixteen callers at once ask for a large family's plans, its coverage and an approval. slow/busy_plans.py does that for longer, with larger plans.
- **Very many reports** are handled by giving the deciding code only each model's newest standing pass and its newest withdrawn one, and the same of its failures. The generated histories check that this changes no answer, and scripts withdraw, correct and revise under 50,000 and 80,000 reports. Another files failures among 50,000 passes and 50,000 failures.
- **The quotas** on a family, a variant's changes, requirements, a rule and a report's lists are each tested at the edge. slow/largest.py times the costly routes at those limits, slow/most_failures.py with failures on every model, and slow/no_samples.py a plan with up to 1,000 models in `no_sample`.

To check all of this but slow/, run `stet prove --thorough` and then `stet test --thorough --scripts`. The scripts need Python and `psql`.

## Operating it

### Settings and connections
To use your own database, set `DATABASE_URL` and run the program directly. It creates its tables, and several copies can share them. `HOST` and `PORT` say where it listens. `ADMIN_TOKEN` is the token of the built-in account `admin`, and has to have at least 16 bytes.

Each copy has 16 database connections, or as many as `SQL_POOL` says, and keeps over half of them for reads and accounts. With fewer than 4, reads may wait for writes.

### Waiting
- With 16 connections, a copy works on seven writes at a time, not counting those to accounts. The rest wait their turn, for up to 20 minutes. So once six are waiting for a recheck's rows, even a write to another family waits for it.
- A large recheck may pause all other writes for up to 2 minutes, so that they can't keep it from finishing. Reads and writes to accounts aren't paused. Pauses take up a fifth of the time at most, so a second large recheck waits its turn.
- A recheck that needs over 2 minutes may get 503 while others are writing, and then saves nothing. A shorter one may also get 503, when several large writes run at once. Either has to be sent again.
- A page of plans for a family of 1,000 can take several seconds. A copy works on four of those at once, and others wait their turn, for up to 20 minutes.

### Tokens and backups
- An admin is shown each token that they issue, and is trusted with it, so an admin could act under any name.
- **Tokens that an admin issued outlast that admin's own.** The service doesn't say who issued which, so when an admin leaves, replace every token that they could have seen.
- A write that was under way or waiting its turn when its token was ended may still be saved.
- **Restoring a backup brings back the tokens that were ended or replaced since it was made.** End or replace them again afterward.

### Upgrades
- **Upgrade when no long recheck is running.** A new build updates the tables as it starts, and an older copy's recheck can hold that up.
- A build from before failures were recorded would borrow past them. It won't start once this one has run, but stop any that's still serving before you file a failure.
