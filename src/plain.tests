// A plain version of SPEC.md, README.md and NOTES.md, which calls nothing of the service's. Devices
// and reports are known by their positions, and every number is in tenths.

// Few values, so that drift often lands on a limit. The bias may be negative, zero or missing.
pub table Mass | tenths: Int {
  usual        | 1000
  heavy        | 1025
  heavier      | 1050
  heaviest     | 1100
  light        | 950
}

pub table Bias | tenths: Int {
  usual        | -200
  low          | -210
  lower        | -220
  zero         | 0
}

pub table Limit | tenths: Int {
  usual         | 50
  tight         | 25
  loose         | 100
  zero          | 0
}

pub type Feature = radio | color | mass | bias
pub type Edit = mass(Mass) | bias(Bias) | radio | color

pub fn Edit.feature(self) -> Feature {
  match self {
    :mass(_) => :mass
    :bias(_) => :bias
    :radio => :radio
    :color => :color
  }
}

pub fn Edit.value(self) -> Int? {
  match self {
    :mass(mass) => mass.tenths
    :bias(bias) => bias.tenths
    :radio | :color => none
  }
}

pub table Measure | feature: Feature {
  mass            | :mass
  bias            | :bias
}

pub type Kind = percent | absolute
pub data Tolerance { of: Measure, limit: Limit, kind: Kind }
pub type Invalidators = List<Feature> where it.size <= 1
pub type Tolerances = List<Tolerance> where it.size <= 3
pub data Rule { invalidated_by: Invalidators, tolerances: Tolerances }
pub type Requirement = drop | emissions

pub data Device { parent: Int?, edits: List<Edit> }
pub data Entry { device: Int, made: Edit }

// `filed_at` is how many entries the lab's log had then.
pub data Paper {
  tested: Int,
  passed: List<Requirement>,
  failed: List<Requirement>,
  filed_at: Int,
  stands: Bool = true,
}

pub data Lab {
  revisions: List<List<Rule>>,  // by requirement, oldest first
  devices: List<Device> = [],
  reports: List<Paper> = [],
  log: List<Entry> = [],  // every edit of every device, oldest first
}

pub fn up_to(count: Size) -> List<Int> { List.filled_by(count, at => at) }

pub fn Lab.revision(self, requirement: Requirement) -> Int { @revisions[Int(requirement)].size }

fn Lab.rule(self, requirement: Requirement) -> Rule {
  @revisions[Int(requirement)][@revision(requirement) - 1]
}

pub fn Lab.record(edit self, device: Int, edits: [Edit]) {
  @devices[device].edits.extend(edits)
  for made in edits { @log.push(Entry { device, made }) }
}

// Returns the device and its ancestors, nearest first.
pub fn Lab.line(self, device: Int) -> List<Int> {
  parent = @devices[device].parent else return [device]
  [device] + @line(parent)
}

// Returns the devices whose changes came after an ancestor, latest first.
fn Lab.since(self, ancestor: Int, device: Int) -> List<Int> {
  @line(device).filter(step => not @line(ancestor).has(step))
}

pub fn Lab.own_edit(self, device: Int, feature: Feature) -> Edit? {
  @devices[device].edits.last_where(made => made.feature() == feature)
}

pub fn Lab.value(self, device: Int, feature: Feature) -> Int? {
  if @own_edit(device, feature) is some(made) { return made.value() }
  @value(try @devices[device].parent, feature)
}

fn Lab.meets(self, tolerance: Tolerance, tested: Int, device: Int) -> Bool {
  values = (@value(tested, tolerance.of.feature), @value(device, tolerance.of.feature))
  (some(before), some(after)) = values else return values.0 == values.1
  match tolerance.kind {
    :absolute => (after - before).abs() <= tolerance.limit.tenths
    :percent => (after - before).abs() * 1000 <= before.abs() * tolerance.limit.tenths
  }
}

// There's a `tolerance` if the feature has drifted.
pub data Fault { changed: Int, feature: Feature, tolerance: Tolerance? }

// Returns the change that keeps an ancestor's reports from the device, if any does.
pub fn Lab.fault(self, requirement: Requirement, ancestor: Int, device: Int) -> Fault? {
  steps = @since(ancestor, device)
  for changed in steps {
    for feature in @rule(requirement).invalidated_by {
      if @own_edit(changed, feature) is not none {
        return Fault { changed, feature, tolerance: none }
      }
    }
  }

  tolerance =
    try @rule(requirement).tolerances.first_where(one => not @meets(one, ancestor, device))
  outside = steps.find_where(step => @meets(tolerance, ancestor, step)) else steps.size
  Fault { changed: steps[outside - 1], feature: tolerance.of.feature, tolerance }
}

fn Lab.carries(self, requirement: Requirement, tested: Int, device: Int) -> Bool {
  @line(device).has(tested) and @fault(requirement, tested, device) is none
}

fn Lab.newest_first(self, requirement: Requirement) -> List<Int> {
  up_to(@reports.size)
    .reversed()
    .filter(at => @reports[at].passed.has(requirement) or @reports[at].failed.has(requirement))
}

// Returns the standing passes and failures in the device's ancestry, on the nearest model first.
pub fn Lab.inherited(self, requirement: Requirement, device: Int) -> List<Int> {
  @line(device).flat_map(tested => {
    @newest_first(requirement).filter(at => @reports[at].stands and @reports[at].tested == tested)
  })
}

fn Lab.standing_failures(self, requirement: Requirement) -> List<Int> {
  @newest_first(requirement)
    .filter(at => @reports[at].stands and @reports[at].failed.has(requirement))
}

fn Lab.is_blocked(self, requirement: Requirement, report: Int, device: Int) -> Bool {
  @standing_failures(requirement).any(failure => {
    (failed, passed) = (@reports[failure].tested, @reports[report].tested)
    is_own_older_pass = passed == failed and report < failure
    @line(device).has(failed) and (is_own_older_pass or @line(failed)[1..].has(passed))
  })
}

fn Lab.would_cover(self, requirement: Requirement, report: Int, device: Int) -> Bool {
  @reports[report].passed.has(requirement)
    and @carries(requirement, @reports[report].tested, device)
    and not @is_blocked(requirement, report, device)
}

pub fn Lab.usable(self, requirement: Requirement, device: Int) -> List<Int> {
  @inherited(requirement, device).filter(at => @would_cover(requirement, at, device))
}

// Says whether a pass that was filed now would cover the device.
pub fn Lab.would_close(self, requirement: Requirement, tested: Int, device: Int) -> Bool {
  var after = copy self
  after.reports.push(Paper { tested, passed: [requirement], failed: [], filed_at: @log.size })
  after.would_cover(requirement, @reports.size, device)
}

pub fn Lab.can_close_without(
  self,
  requirement: Requirement,
  no_sample: [Int],
  device: Int,
) -> Bool {
  up_to(@devices.size)
    .any(tested => not no_sample.has(tested) and @would_close(requirement, tested, device))
}

// Returns the newest withdrawn report that would have covered the device.
pub fn Lab.lost(self, requirement: Requirement, device: Int) -> Int? {
  @newest_first(requirement).first_where(at => {
    not @reports[at].stands and @would_cover(requirement, at, device)
  })
}

pub fn Lab.doubt(self, requirement: Requirement, report: Int, device: Int) -> Int? {
  tested = @reports[report].tested
  if tested == device { return none }
  @standing_failures(requirement).first_where(at => {
    @line(@reports[at].tested)[1..].has(tested)
      and @carries(requirement, tested, @reports[at].tested)
  })
}

// Returns the entries since the report was filed that the tested device still goes by, in a feature
// that the rule names.
pub fn Lab.corrected_since(self, requirement: Requirement, report: Int) -> List<Entry> {
  (rule, paper) = (@rule(requirement), @reports[report])
  var found = List<Entry>()
  for at in paper.filed_at..@log.size {
    (device, feature) = (@log[at].device, @log[at].made.feature())
    is_named =
      rule.invalidated_by.has(feature) or rule.tolerances.any(one => one.of.feature == feature)
    owner = @line(paper.tested).first_where(step => @own_edit(step, feature) is not none)
    is_replaced =
      @log[at + 1..].any(later => later.device == device and later.made.feature() == feature)
    if is_named and owner == device and not is_replaced { found.push(@log[at]) }
  }

  found
}
