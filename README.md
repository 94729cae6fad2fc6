# Borrowed Test Evidence

An HTTP service on Postgres that follows device variants back through their design changes, to decide which earlier test reports still apply and what needs retesting.

Engineers record each variant's parent and changes. Compliance staff say which changes invalidate each requirement's test, and how far each number may drift. They also file and withdraw reports of passed and failed tests, and approve variants.

## Running it

    stet build
    export ADMIN_TOKEN=$(openssl rand -hex 16)
    kit/bin/with-database tmp/main &

That serves http://127.0.0.1:8080 on a development database, and needs Postgres 14 or later to be installed. To use your own database, set `DATABASE_URL` and run the program directly. It creates its tables, and several copies can share them. `HOST` and `PORT` say where it listens. Each copy has 16 database connections, or `SQL_POOL`, and keeps over half of them for reads and accounts. With fewer than 4, reads may wait for writes.

A build from before failures were recorded would borrow past them. It won't start once this one has run, but stop any that's still serving before you file a failure.

## An example

A lamp was tested at 100 g, and its drop test allows 5% of drift. Two steps of 3 g are too much.

    get() { curl -s -H "Authorization: Bearer $1" "127.0.0.1:8080$2"; echo; }
    post() { curl -s -H "Authorization: Bearer $1" "127.0.0.1:8080$2" --json "$3"; echo; }

    post $ADMIN_TOKEN /accounts '{"name":"eve","role":"engineer"}'
    post $ADMIN_TOKEN /accounts '{"name":"cam","role":"compliance"}'
    EVE=$(post $ADMIN_TOKEN /accounts/eve/token '{}' | cut -d'"' -f4)
    CAM=$(post $ADMIN_TOKEN /accounts/cam/token '{}' | cut -d'"' -f4)

    post $CAM /features '{"name":"mass","unit":"g"}'
    post $CAM /features '{"name":"case"}'
    post $CAM /features '{"name":"color"}'
    post $CAM /requirements '{"name":"drop","title":"Drop from 1 m","rule":
      {"invalidated_by":["case"],"tolerances":[{"feature":"mass","limit":5,"kind":"percent"}]}}'

    post $EVE /variants '{"name":"L1","changes":[{"feature":"mass","value":100}]}'
    post $EVE /variants '{"name":"L2","parent":"L1","changes":[{"feature":"mass","value":103}]}'
    post $EVE /variants '{"name":"L3","parent":"L2","changes":[{"feature":"mass","value":106,"note":"Larger battery"}]}'
    post $EVE /variants '{"name":"L3-red","parent":"L3","changes":[{"feature":"color"}]}'
    post $CAM /reports '{"name":"R-1","variant":"L1","requirements":["drop"]}'

    get $EVE /variants/L2/coverage       # covered by R-1
    get $EVE /variants/L3-red/coverage   # a gap: 6 g of drift, since L3's larger battery
    get $EVE /variants/L1/test-plan      # test L3, which closes L3 and L3-red
    get $EVE '/variants/L1/test-plan?no_sample=L3'   # test L2 in its place

    post $CAM /approvals '{"variant":"L2","requirement":"drop"}'
    post $CAM /reports/R-1/withdrawal '{"reason":"Bad calibration"}'   # {"moved":[],"reopened":[1]}

    post $CAM /reports '{"name":"R-2","variant":"L1","requirements":["drop"]}'
    post $CAM /reports '{"name":"R-3","variant":"L2","failed":["drop"]}'
    get $EVE /variants/L2/coverage       # a gap: L2 failed, so it can't borrow R-2

## The API

Send a token as `Authorization: Bearer …`. An admin is shown each token that they issue, and is trusted with it, so an admin could act under any name.

A `?` marks a field that may be left out.

| Write | Role | Body |
|-|-|-|
| `POST /accounts` | admin | `name`, and a `role` of `engineer`, `compliance` or `admin` |
| `POST` or `DELETE /accounts/:name/token` | admin | None. It replaces or ends the token. The account `admin` gets 409, since its token is the setting `ADMIN_TOKEN` |
| `POST /features` | compliance | `name`, `unit?`. A feature with a unit is numeric |
| `POST /requirements` | compliance | `name`, `title`, `rule` |
| `POST /requirements/:name/revisions` | compliance | `replaces` (the revision in force), `title`, `rule` |
| `POST /variants` | engineer | `name`, `parent?`, `changes` |
| `POST /variants/:name/corrections` | engineer | `changes` that were overlooked, or had the wrong value |
| `POST /reports` | compliance | `name`, `variant`, the `requirements?` that it passed, those that it `failed?`, `note?`. The two lists name 1 to 100 in all, none twice |
| `POST /reports/:name/withdrawal` | compliance | `reason` |
| `POST /approvals` | compliance | `variant`, `requirement` |

- **A change** has a `feature` and a `note?`. If the feature is numeric, it also has the new `value`, which descendants inherit.
- **A rule** lists the features whose every change invalidates a report, in `invalidated_by`. Each of its `tolerances` has a `feature`, a `limit`, and a `kind` of `absolute` or `percent` (of the tested model's value).
- **A failure** blocks its model's older passes of that requirement, and all of its ancestors' passes, for that model and its descendants. A newer pass on the model, or any pass on a descendant, carries as usual. Only withdrawing the report unblocks anything, and that takes back its passes too.
- **A failure, a withdrawal, a revision or a correction** rechecks approvals in the same transaction. Its reply has the ids of those that `moved` to another report, and of those that were `reopened`. They're under `approvals`, except in a withdrawal's reply. A report that only passes leaves both empty.
- **A recheck that needs over 2 minutes** may get 503 while others are writing, and then saves nothing.

| Read | Filters | Reply |
|-|-|-|
| `GET /variants/:name/coverage` | `requirement`, which may be repeated | `covered` and `gaps` |
| `GET /variants/:name/test-plan` | The same, and `no_sample`, which may be repeated too | A page of requirements, each with the `tests` that would close the gaps of this variant and its descendants |
| `GET /variants`, `/variants/:name` | `family` (the base model's name) | One variant comes with its changes |
| `GET /reports`, `/reports/:name` | `variant`, and a requirement that it `failed`, withdrawn or not | Each has `requirements` and `failed`, sorted by name |
| `GET /approvals`, `/approvals/:id` | `variant`, and a `status` of `approved` or `reopened` | One approval comes with its `history` and `corrected_since_filing` |
| `GET /requirements`, `/requirements/:name`, `/requirements/:name/revisions` | | |
| `GET /features`, `/accounts` | | |

Any account can read, but only an admin can list accounts. `/healthz` needs no token. A page has up to 100 `items`, or `limit`. If it has a `next`, send that as `after` for more. A refusal has an `error`, and often a `code` or the `field` at fault. A filter gets 400 unless it has the exact name of a variant, a base model or a requirement, whichever it asks for.

A query parameter that's empty, or that the route doesn't take, gets 400 with its name as the `field`, and nothing is saved. No write takes any. The exceptions are an empty `after`, which asks for the first page, and `/healthz`, which ignores its query.

A page of plans for a family of 1,000 can take several seconds. A server works on four of those at once, and others wait their turn, for up to 20 minutes.

`no_sample` names a variant that you can't send to the lab, as in `?no_sample=L3&no_sample=L1`. The plan suggests other models in its place, for every requirement in the reply. As ever, it prefers one whose test serves several, and then the newer.
- Only the named models lack a sample, and not their relatives. They still appear in `closes`, and their passes and failures count as usual.
- **A named model is still suggested where no other could close a gap,** as when it has failed or has an invalidating change of its own. Its test comes after the others, and lists only those gaps, so the tests that you can run close all of the rest. Nothing marks it, so look for your names among the `model`s.
- A variant of another family changes nothing, and a repeated name counts once. Anything but a variant's exact name gets 400 with the `field` `no_sample`.
- The list isn't saved, so send it with each page. It has to fit in the 32 KB that any request has for its address and headers, which is about 1,500 names of 10 characters.

Each `covered` entry has a list, `corrected_since_filing`, that says where the tested model's record was corrected after the report was filed. For each feature that the rule in force names, it has the tested model's latest change, its own or inherited, if that came after the filing. An approval has the same list for the report that it rests on, in `GET /approvals/:id` and in the reply to `POST /approvals`.

An entry that cites an ancestor's report may also have `doubted_by`. That's the newest standing failure on any descendant of the tested model that the report would carry to, if failures were ignored. The variant is still covered.

A gap's `cause` goes by the nearest model in the variant's ancestry with a standing pass or failure, and by that model's newest. The gap also names any `withdrawn_report` that would have covered it, which a blocked pass wouldn't.

| `kind` | Meaning |
|-|-|
| `no_report` | Neither the variant nor an ancestor has a report that stands |
| `failed` | The nearest `report` is a failure |
| `invalidated` | The nearest `report` is cut off by this `change` |
| `drifted` | This `change` took a number outside the `tolerance`. It has the nearest `report`, its `tested_value`, this variant's `value`, and the `drift` between them |

## What's proved, and what's tested

### Proved
These hold of the code that decides, for any family, rule and reports, taking one requirement at a time. The proofs don't show that this code is given the right rows and names, or that its answer is what's saved and sent. A report *stands* until it's withdrawn.

**Coverage**
- A variant is covered exactly when it has a *usable* pass. That's a standing pass, its own or an ancestor's, that no failure blocks, with no invalidating change since, and with every tolerance met. The one that's cited is on the nearest such model.
- Drift is measured from the tested model, with no rounding or overflow. A number that neither model has counts as within tolerance.
- While a model's failure stands, its older passes and its ancestors' passes cover neither it nor its descendants.
- A borrowed pass is doubted exactly when a descendant of the tested model has a standing failure, and could otherwise have borrowed that pass. The newest such failure is named. A variant's own pass is never doubted.
- `corrected_since_filing` starts from the right changes: the tested model's latest, its own or inherited, to each feature that the rule names. Picking out those that came after the filing is only tested.

**Gaps**
- A gap's cause names the newest standing report on the nearest model in the ancestry that has one. It's `no_report` only if there's none.
- A change that's blamed lies between that report's model and the variant. Either the rule forbids it, or it took a number out of a tolerance that the variant is still outside.
- A gap names a withdrawn report exactly when one would have covered it, and names only such a report.

**Approvals**
- An approval that's rechecked keeps its report if that's still usable. Otherwise it moves to a usable one, or is reopened if there's none. That each write rechecks all the approvals that it should isn't proved. The database checks that, as the next section says.
- A new failure takes usable passes away only from that model and its descendants. Withdrawing it takes none away for that requirement, though the same report's passes of other requirements go with it.

**Plans**
- A plan lists every gap that was asked about under exactly one test, which would close it. It lists nothing that's covered.
- Passing all of its tests leaves no gap. Passing just those of models with a sample closes every gap that such a model could close.
- Each test with a sample closes a gap that no other test with a sample would. Each test with none closes a gap that no other test in the plan would. A different plan may still need fewer tests.
- A test of a model with no sample comes after all of those with one, and lists only gaps that no model with a sample could close.

The deciding code always comes to an end, but no limit on its time is proved. Apart from planning, it never panics. That planning doesn't panic is only tested, and so is its preference for a model whose test serves several, and then for the newer.

### Checked by the database at each commit
- No approval rests on a withdrawn report, or on one that didn't pass its requirement.
- No correction or revision leaves an approval on a report that it has cut off, and no new failure leaves one on a pass that it blocks. These checks state the rules a second time, in SQL (src/cut_off.stet). To hold in a race they need every writer to be serializable, as the service is.
- No variant, change, feature, revision, report, withdrawal or step of an approval's history is edited or deleted.
- No approval is deleted, or given another variant or requirement.
- A requirement's latest revision is the one in force.

A request that would break one of these fails, and nothing is saved. The database doesn't check that a report carries when an approval is granted on it, or moved to it by a withdrawal or a failure. Nor does it check a new or moved approval against failures that were already on file.

### Only tested
- **Loading, saving and the replies,** including approvals' histories, each `corrected_since_filing`, which of one model's reports covers a variant, and which of several changes is blamed. Generated histories, with two families, two requirements and both kinds of limit, are compared with a plain version of the spec (src/plain.tests). They also try the database's checks of corrections, revisions and failures.
- **Filters.** Every list is tried with names that it doesn't know, and so is `no_sample`. Every route is tried with empty and unknown parameters. The generated histories also ask for plans with it.
- **Roles and tokens.** Every route is tried as every role, and replies are searched for the tokens' hashes.
- **Races and crashes,** in simulation, including a correction or a failure that's still being saved when a pass is filed. Two real servers also race approvals against withdrawals, corrections, revisions and failures. Long ones are tested beside streams of other writes.
- **Waiting.** Reads are made and tokens are ended during each kind of long recheck, with crowds of other writes waiting for it. slow/long_correction.py does that under 500,000 approvals.
- **Many readers.** Sixteen callers at once ask for a large family's plans, its coverage and an approval. slow/busy_plans.py does that for longer, with larger plans.
- **Very many reports.** The deciding code is given only each model's newest standing pass and its newest withdrawn one, and the same of its failures. The generated histories check that this changes no answer, and scripts withdraw, correct and revise under 50,000 and 80,000 reports. Another files failures among 50,000 passes and 50,000 failures. Those need `psql`.
- **The quotas** on a family, a variant's changes, requirements, a rule and a report's lists, each at its edge. slow/largest.py times the costly routes at those limits, slow/most_failures.py with failures on every model, and slow/no_samples.py a plan with up to 1,000 models in `no_sample`.
