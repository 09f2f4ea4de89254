// Compares whole histories of settlements with a slow model, which shares no code with the library.
import random
import ./changes { PartChange }
import ./contracts { Area, Contract, Percent, Period, Step }
import ./costs { Claim }
import ./explanations { Explanation }
import ./fixtures { example_contract, without_states }
import ./groups { Group }
import ./refusals { Refusal }
import ./sampling { Finding, Sample, State, Verdict }
import ./warranty { Facts, Ledger, Settlement }
import ./shares { Money, Share }

// These are in order of market and month.
table Place | market: Str | month: Str | quarter: Str | half: Str | year: Int {
  de_dec    | "DE"        | "2025-12"  | "25Q4"       | "25H2"    | 2025
  de_jan    | "DE"        | "2026-01"  | "26Q1"       | "26H1"    | 2026
  de_mar    | "DE"        | "2026-03"  | "26Q1"       | "26H1"    | 2026
  fr_jan    | "FR"        | "2026-01"  | "26Q1"       | "26H1"    | 2026
  fr_apr    | "FR"        | "2026-04"  | "26Q2"       | "26H1"    | 2026
  us_jan    | "US"        | "2026-01"  | "26Q1"       | "26H1"    | 2026
  us_jul    | "US"        | "2026-07"  | "26Q3"       | "26H2"    | 2026
}

fn Place.group(self) -> Group { fixtures.group("{@market} {@month}") }

fn Place.reaches(self, other: Place, step: Step, contract: Contract) -> Bool {
  if step.area is :market and @market != other.market { return false }
  if step.area is :region and contract.markets[@market] != contract.markets[other.market] {
    return false
  }

  match step.period {
    :month => @month == other.month
    :quarter => @quarter == other.quarter
    :half_year => @half == other.half
    :year => @year == other.year
    :all_months => true
  }
}

// A u8 picks one of the claims or parts so far.
type Event =
  | repair(Place, cents: u32)
  | withdraw(u8)
  | send_back(Place, Finding?)
  | overturn(u8, Finding)
  | throw_out(u8)
  | reinstate(u8)
  | regroup(u8, Place)
  | lose_last_part

data Repair { place: Place, cents: Int }
data Part { place: Place, findings: List<Finding>, is_thrown_out: Bool = false }
data Model { repairs: List<Repair> = [], parts: List<Part> = [] }

fn Model.apply(edit self, event: Event) {
  match event {
    :repair(place, cents) => @repairs.push(Repair { place, cents })
    :withdraw(n) => if @repairs.size > 0 { _ = @repairs.remove(n % @repairs.size) }
    :send_back(place, none) => @parts.push(Part { place, findings: [] })
    :send_back(place, some(finding)) => @parts.push(Part { place, findings: [finding] })
    :overturn(n, finding) => if @parts.size > 0 { @parts[n % @parts.size].findings.push(finding) }
    :throw_out(n) => if @parts.size > 0 { @parts[n % @parts.size].is_thrown_out = true }
    :reinstate(n) => if @parts.size > 0 { @parts[n % @parts.size].is_thrown_out = false }
    :regroup(n, place) => if @parts.size > 0 { @parts[n % @parts.size].place = place }
    :lose_last_part => _ = @parts.pop()
  }
}

fn Part.is_valid(self) -> Bool { @findings.size > 0 and not @is_thrown_out }

// The supplier's share, and the numbers of the parts that count in it.
data Fraction { faults: Int, out_of: Int, parts: List<Int> = [] }

fn Fraction.of(self, cents: Int) -> Int { (2 * cents * @faults + @out_of) / (2 * @out_of) }

fn Model.share(self, contract: Contract, place: Place) -> Fraction? {
  valid = List
    .filled_by(@parts.size, n => n)
    .filter(n => @parts[n].is_valid() and contract.markets.has(@parts[n].place.market))
  pools = [valid.filter(n => @parts[n].place == place)] + contract.pooling.map(
    step => valid.filter(n => place.reaches(@parts[n].place, step, contract))
  )
  if pools.first_where(parts => parts.size >= contract.min_samples) is some(pool) {
    faults = pool.count(n => @parts[n].findings.last() == :supplier)
    return Fraction { faults, out_of: pool.size, parts: pool }
  }

  Fraction { faults: (try contract.fallback_percent).units, out_of: 10_000 }
}

// Returns none if the place has no claims.
fn Model.cents(self, place: Place) -> Int? {
  repairs = @repairs.filter(repair => repair.place == place)
  if repairs.is_empty() { none } else { repairs.sum(repair => repair.cents) }
}

// Returns none if the place has claims and no share.
fn Model.supplier_cents(self, contract: Contract, place: Place) -> Int? {
  cents = @cents(place) else return 0
  (try @share(contract, place)).of(cents)
}

data Row { id: Text, group: Group, cents: Int, supplier: Int }

// Until the group's amount is reached, a cent goes to the first claim that's furthest below its
// share.
fn Model.rows(self, contract: Contract, place: Place) -> List<Row> {
  cents = @cents(place) else return []
  share = @share(contract, place) else panic("every place has a share")
  var rows = List<Row>()
  for n, repair in @repairs {
    if repair.place != place { continue }
    supplier = repair.cents * share.faults / share.out_of
    rows.push(Row { id: "C{n}", group: place.group(), cents: repair.cents, supplier })
  }

  rows.sort_by(row => row.id[..])
  while rows.sum(row => row.supplier) < share.of(cents) {
    at = rows.find_min_by(row => row.supplier * share.out_of - row.cents * share.faults)
      else panic("it has claims")
    rows[at].supplier += 1
  }

  rows
}

fn Model.facts(self) -> Facts {
  var facts = Facts { claims: [], samples: [], verdicts: [] }
  for n, repair in @repairs {
    facts.claims.push(Claim {
      id: "C{n}",
      group: repair.place.group(),
      cost: Money.units(repair.cents),
    })
  }

  for n, part in @parts {
    facts.samples.push(Sample {
      part: "P{n}",
      group: part.place.group(),
      status: if part.is_thrown_out { :thrown_out } else { :accepted },
    })

    for at, finding in part.findings {
      facts.verdicts.push(Verdict { part: "P{n}", revision: at + 1, finding })
    }
  }

  facts
}

fn settle_and_compare(edit ledger: Ledger, contract: Contract, model: Model) {
  facts = model.facts()
  if Place.all.first_where(place => model.supplier_cents(contract, place) is none) is some(stuck) {
    _ = ledger.settle(contract, facts) catch refusal {
      expect refusal == Refusal.no_share(stuck.group())
      expect ledger.portions(contract, facts) fails :no_share(_)
      return
    }

    panic("a group with no share was settled")
  }

  settlement = ledger.settle(contract, facts)
  backwards = Facts {
    claims: facts.claims.reversed(),
    samples: facts.samples.reversed(),
    verdicts: facts.verdicts.reversed(),
  }

  expect ledger.settle(contract, backwards) == settlement
  expect settlement.lines.flat_map(line => line.claims).sorted()
    == facts.claims.map(each => each.id).sorted()

  listed = ledger.portions(contract, facts)
  expect ledger.portions(contract, backwards) == listed
  expect listed.all(row => row.portions.supplier + row.portions.carmaker == row.cost)
  expect listed.map(row => Row {
    id: row.id,
    group: row.group,
    cents: row.cost.units,
    supplier: row.portions.supplier.units,
  }) == Place.all.flat_map(place => model.rows(contract, place))

  changes = Place.all.map(place => {
    owed = model.supplier_cents(contract, place) else panic("every place has a share")
    (place.group(), owed - ledger.billed(place.group()).units)
  })

  expect settlement.notes.map(note => (note.group, note.change().units))
    == changes.filter(((_, cents)) => cents != 0)

  ledger.record(settlement)
  for place in Place.all {
    expect ledger.billed(place.group()).units == model.supplier_cents(contract, place)
  }
}

fn check_history(contract: Contract, events: [Event]) {
  var ledger = Ledger.new(), model = Model {}
  for event in events {
    model.apply(event)
    settle_and_compare(edit ledger, contract, model)
  }
}

type FewSamples = Int where 1 <= it <= 4

test "a short history agrees with the model" (
  min_samples: FewSamples,
  pooling: List<Step>,
  fallback_percent: Percent?,
  events: List<Event>,
) {
  check_history(Contract { ..example_contract(), min_samples, pooling, fallback_percent }, events)
}

fn pick<T: Copy>(edit rng: random.Rng, choices: [T]) -> T { choices[rng.below(choices.size)] }

fn random_event(edit rng: random.Rng) -> Event {
  place = pick(edit rng, Place.all)
  finding = pick(edit rng, Finding.all)
  n = u8(rng.below(256))
  match rng.below(16) {
    0..=2 => :repair(place, u32(rng.below(100_000)))
    3 => :withdraw(n)
    4 => :throw_out(n)
    5 | 6 => :overturn(n, finding)
    7 => :send_back(place, none)
    8 => :reinstate(n)
    9 => :regroup(n, place)
    10 => :lose_last_part
    else => :send_back(place, finding)
  }
}

fn random_contract(edit rng: random.Rng) -> Contract {
  Contract {
    ..example_contract(),
    min_samples: 1 + rng.below(5),
    pooling: List.filled_by(3, _ => Step {
      area: pick(edit rng, Area.all),
      period: pick(edit rng, Period.all),
    }),
    fallback_percent: if rng.below(2) == 0 { 37.5 } else { none },
  }
}

// Generated lists seldom hold enough samples for two pools to qualify, and only then does the
// contract's order matter.
test "a long history agrees with the model" {
  var rng = random.new(u64(each(0..60)))
  contract = random_contract(edit rng)
  check_history(contract, List.filled_by(110, _ => random_event(edit rng)))
}

// Small costs in few groups give many ties, and many cents to hand out.
test "the portions of crowded groups agree with the model" {
  var rng = random.new(u64(each(0..100))), ledger = Ledger.new(), model = Model {}
  for _ in 0..rng.below(40) { model.apply(random_event(edit rng)) }
  for _ in 0..80 {
    model.apply(:repair(pick(edit rng, Place.all[..2]), u32(rng.below(30))))
  }

  settle_and_compare(edit ledger, random_contract(edit rng), model)
}

// All that one settlement was made from.
data Case { contract: Contract, model: Model }

// Returns the place's share after each of the four steps, or none unless it has a line in both.
fn Case.shares_since(self, earlier: Case, place: Place) -> List<Fraction>? {
  if earlier.model.cents(place) is none or @model.cents(place) is none { return none }

  var before_verdicts = copy @model
  for n, was in earlier.model.parts.first_items(@model.parts.size) {
    if was.is_valid() and before_verdicts.parts[n].is_valid() {
      before_verdicts.parts[n].findings = was.findings
    }
  }

  claims = try earlier.model.share(earlier.contract, place)
  samples = before_verdicts.share(earlier.contract, place) else claims
  verdicts = @model.share(earlier.contract, place) else samples
  [claims, samples, verdicts, try @model.share(@contract, place)]
}

fn Case.owed(self, place: Place) -> Int {
  @model.supplier_cents(@contract, place) else panic("every place has a share")
}

fn Case.amounts_since(self, earlier: Case, place: Place) -> List<Int> {
  shares = @shares_since(earlier, place) else return [@owed(place) - earlier.owed(place), 0, 0, 0]
  cents = @model.cents(place) else panic("it has a line")
  portions = [earlier.owed(place)] + shares.map(share => share.of(cents))
  List.filled_by(4, at => portions[at + 1] - portions[at])
}

fn Model.state(self, n: Int) -> State? {
  part = try @parts.get(n)
  group = part.place.group()
  if part.is_thrown_out { return State { group, outcome: :thrown_out } }
  finding = part.findings.last() else return State { group, outcome: :pending }
  State { group, outcome: :found(finding) }
}

fn Model.changes_since(self, earlier: Model) -> List<PartChange> {
  List
    .filled_by(max(@parts.size, earlier.parts.size), n => PartChange {
      id: "P{n}",
      before: earlier.state(n),
      after: @state(n),
    })
    .filter(part => part.before != part.after)
    .sorted_by(part => part.id[..])
}

fn explain_and_compare(earlier: Case, today: Case, previous: Settlement?, next: Settlement) {
  amounts = Place.all.map(place => (place.group(), today.amounts_since(earlier, place)))
  explanation = explanations.between(previous, next)
  expect explanation.in_cents() == amounts.filter(((_, row)) => row.any(cents => cents != 0))
  expect explanation.groups.filter(row => row.total() != 0).map(row => (row.group, row.total()))
    == next.notes.map(note => (note.group, note.change()))
  expect explanation.parts == today.model.changes_since(earlier.model)

  merged = amounts
    .map(((group, row)) => (group, copy [row[0], row[1..].sum()][..]))
    .filter(((_, row)) => row.any(cents => cents != 0))
  brief = explanations.between(previous, without_states(next))
  expect brief.in_cents() == merged and brief.parts.is_empty()
  if previous is some(settlement) {
    expect explanations.between(without_states(settlement), next) == brief
  }
}

fn explain_place_and_compare(
  earlier: Case,
  today: Case,
  previous: Settlement?,
  next: Settlement,
  place: Place,
) {
  with_line = [earlier, today].filter(case => case.model.cents(place) is not none)
  if with_line.is_empty() {
    expect explanations.for_group(previous, next, place.group()) fails :no_line(_)
    return
  }

  shown = today.shares_since(earlier, place)
    else with_line.filter_map(case => case.model.share(case.contract, place))
  counted = shown.flat_map(share => share.parts.map(n => "P{n}"))
  explanation = explanations.for_group(previous, next, place.group())
  expect explanation.parts
    == today.model.changes_since(earlier.model).filter(part => counted.has(part.id))

  breakdown = explanation.breakdown
  expect breakdown.steps.map(step => step.amount.units)
    == today.amounts_since(earlier, place)[..shown.size]
  expect not explanation.parts.is_empty()
    or (breakdown.amount(:samples) == 0 and breakdown.amount(:verdicts) == 0)
  if with_line.size == 2 {
    expect breakdown.steps.map(step => step.after.basis?.share())
      == shown.map(share => some(Share { numerator: share.faults, denominator: share.out_of }))
  }
}

fn Explanation.in_cents(self) -> List<(Group, List<Int>)> {
  @groups.map(row => (row.group, @causes.map(cause => row.amount(cause).units)))
}

// Changes one of the contract's terms, and may leave the US out of it.
fn Case.renegotiate(edit self, edit rng: random.Rng) {
  other = random_contract(edit rng)
  match rng.below(5) {
    0 => @contract.min_samples = other.min_samples
    1 => @contract.pooling = other.pooling
    2 => @contract.fallback_percent = other.fallback_percent
    3 => @contract.markets["US"] = pick(edit rng, ["America", "Europe"])
    else => _ = @contract.markets.swap_remove("US")
  }
}

// Moves the claims and parts of any market that the contract lacks.
fn Case.keep_within_contract(edit self) {
  for edit repair in @model.repairs {
    if not @contract.markets.has(repair.place.market) { repair.place = :fr_apr }
  }

  for edit part in @model.parts {
    if not @contract.markets.has(part.place.market) { part.place = :fr_apr }
  }
}

test "each explanation in a long history agrees with the model" {
  var rng = random.new(u64(each(0..60)))
  var earlier = Case { contract: random_contract(edit rng), model: Model {} }, today = copy earlier
  var ledger = Ledger.new(), previous: Settlement? = none
  for _ in 0..20 {
    if rng.below(2) == 0 { today.renegotiate(edit rng) }
    for _ in 0..rng.below(12) { today.model.apply(random_event(edit rng)) }
    today.keep_within_contract()

    next = ledger.settle(today.contract, today.model.facts()) catch :no_share(_) { continue }
    explain_and_compare(earlier, today, previous, next)
    for place in Place.all {
      explain_place_and_compare(earlier, today, previous, next, place)
    }

    ledger.record(next)
    previous = next
    earlier = today
  }
}
