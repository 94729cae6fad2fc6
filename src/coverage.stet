// Tells a caller which of a variant's requirements are covered, and what's behind each gap.
import error
import json { Json }
import server/db { Tx }
import server/http
import server/verbs { Verbs }
import ./access { Reader }
import ./carry { Reach }
import ./drift { Amount, Number, Tolerance }
import ./evidence { Drift, Explanation, Obstacle, Report }
import ./family { Family }
import ./load
import ./names { Name }
import ./requirements { Requirement, Selection }
import ./since_filing
import ./variants { RecordedChange }

pub fn add_reads(edit router: http.Router<Text>) {
  router.with(
    load.read_options,
    group => group.query("GET /variants/:name/coverage", show_coverage),
  )
}

data Coverage is Json { covered: List<Covered> = [], gaps: List<Gap> = [] }

// `doubted_by` failed on another model that could have borrowed the same report.
data Covered {
  requirement: Text,
  report: Citation,
  corrected_since_filing: List<RecordedChange>,
  doubted_by: Citation?,
}

data Citation { name: Text, tested: Text }

// `withdrawn_report` would have covered it.
data Gap { requirement: Text, cause: Cause, withdrawn_report: Citation? }

// With `no_report`, neither the variant nor any ancestor has a report that stands.
type Cause = no_report | failed(Failed) | invalidated(Invalidated) | drifted(Drifted)
Cause is Json { tag = :member("kind") }

data Failed { report: Citation }
data Invalidated { report: Citation, change: RecordedChange }

// There's no `drift` if the tested model has no value to measure it from.
data Drifted {
  report: Citation,
  change: RecordedChange,
  tolerance: Tolerance,
  tested_value: Amount?,
  value: Amount?,
  drift: Number?,
}

fn show_coverage(_: Reader, edit tx: Tx, name: Name, selection: Selection) -> Coverage {
  place = error.found(variants.find(edit tx, name))
  models = load.family_of(edit tx, place.family)
  selected = requirements.selected_or_refuse(edit tx, selection)
  var coverage = Coverage {}
  for requirement in tx.all<Requirement>("select * from {selected} selected order by name") {
    reach = Reach(models, requirement.rule.value)
    results = load.results_of(edit tx, place.family, requirement.name)
    if evidence.find(reach, results, place.position) is some(report) {
      doubt = evidence.find_doubt(reach, results.failures, place.position, report)
      coverage.covered.push(Covered {
        requirement: requirement.name,
        report: cite(models, report),
        corrected_since_filing: since_filing.corrections(
          edit tx,
          models,
          reach.rule,
          report.name,
          report.tested,
        ),
        doubted_by: doubt.map(failure => cite(models, failure)),
      })

      continue
    }

    withdrawn = evidence.find_withdrawn(reach, results, place.position)
    coverage.gaps.push(Gap {
      requirement: requirement.name,
      cause: cause_of(edit tx, models, evidence.explain_gap(reach, results, place.position)),
      withdrawn_report: withdrawn.map(report => cite(models, report)),
    })
  }

  coverage
}

fn cite(models: Family, report: Report) -> Citation {
  Citation { name: report.name, tested: models.variants[report.tested].name }
}

fn cause_of(edit tx: Tx, models: Family, explanation: Explanation) -> Cause {
  match explanation {
    :no_report => :no_report
    :failed(failure) => :failed(Failed { report: cite(models, failure) })
    :cut_off(obstacle) => blame(edit tx, models, obstacle)
  }
}

fn blame(edit tx: Tx, models: Family, obstacle: Obstacle) -> Cause {
  report = cite(models, obstacle.report)
  change =
    variants.change_with_id(edit tx, models.variants[obstacle.changed].changes[obstacle.feature].id)
  match obstacle.effect {
    :invalidated => :invalidated(Invalidated { report, change })
    :drifted(Drift { tolerance, tested, value }) => :drifted(Drifted {
      report,
      change,
      tolerance,
      tested_value: tested,
      value,
      drift: if (tested, value) is (some(from), some(to)) { drift.between(from, to) } else { none },
    })
  }
}
