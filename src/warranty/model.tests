// Compares whole histories of settlements with a slow model, which shares no code with the library.
import random
import ./contracts { Area, Contract, Percent, Period, Step }
import ./costs { Claim }
import ./fixtures { example_contract }
import ./groups { Group }
import ./refusals { Refusal }
import ./sampling { Finding, Sample, Verdict }
import ./warranty { Facts, Ledger }
import ./shares { Money }

// These are in order of market and month.
table Place | market: Str | region: Str | month: Str | quarter: Str | half: Str | year: Int {
  de_dec    | "DE"        | "Europe"    | "2025-12"  | "25Q4"       | "25H2"    | 2025
  de_jan    | "DE"        | "Europe"    | "2026-01"  | "26Q1"       | "26H1"    | 2026
  de_mar    | "DE"        | "Europe"    | "2026-03"  | "26Q1"       | "26H1"    | 2026
  fr_jan    | "FR"        | "Europe"    | "2026-01"  | "26Q1"       | "26H1"    | 2026
  fr_apr    | "FR"        | "Europe"    | "2026-04"  | "26Q2"       | "26H1"    | 2026
  us_jan    | "US"        | "America"   | "2026-01"  | "26Q1"       | "26H1"    | 2026
  us_jul    | "US"        | "America"   | "2026-07"  | "26Q3"       | "26H2"    | 2026
}

fn Place.group(self) -> Group { fixtures.group("{@market} {@month}") }

fn Place.reaches(self, other: Place, step: Step) -> Bool {
  if step.area is :market and @market != other.market { return false }
  if step.area is :region and @region != other.region { return false }
  match step.period {
    :month => @month == other.month
    :quarter => @quarter == other.quarter
    :half_year => @half == other.half
    :year => @year == other.year
    :all_months => true
  }
}

// A u8 picks one of the claims or parts so far.
type Event =
  | repair(Place, cents: u32)
  | withdraw(u8)
  | send_back(Place, Finding?)
  | overturn(u8, Finding)
  | throw_out(u8)

data Repair { place: Place, cents: Int }
data Part { place: Place, findings: List<Finding>, is_thrown_out: Bool = false }
data Model { repairs: List<Repair> = [], parts: List<Part> = [] }

fn Model.apply(edit self, event: Event) {
  match event {
    :repair(place, cents) => @repairs.push(Repair { place, cents })
    :withdraw(n) => if @repairs.size > 0 { _ = @repairs.remove(n % @repairs.size) }
    :send_back(place, none) => @parts.push(Part { place, findings: [] })
    :send_back(place, some(finding)) => @parts.push(Part { place, findings: [finding] })
    :overturn(n, finding) => if @parts.size > 0 { @parts[n % @parts.size].findings.push(finding) }
    :throw_out(n) => if @parts.size > 0 { @parts[n % @parts.size].is_thrown_out = true }
  }
}

// Returns none if the place has claims and no share.
fn Model.supplier_cents(self, contract: Contract, place: Place) -> Int? {
  repairs = @repairs.filter(repair => repair.place == place)
  if repairs.is_empty() { return 0 }

  cents = repairs.sum(repair => repair.cents)
  valid = @parts.filter(part => part.findings.size > 0 and not part.is_thrown_out)
  pools = [valid.filter(part => part.place == place)]
    + contract.pooling.map(step => valid.filter(part => place.reaches(part.place, step)))
  if pools.first_where(parts => parts.size >= contract.min_samples) is some(pool) {
    faults = pool.count(part => part.findings.last() == :supplier)
    return (2 * cents * faults + pool.size) / (2 * pool.size)
  }

  percent = try contract.fallback_percent
  (cents * percent.units + 5000) / 10_000
}

fn Model.facts(self) -> Facts {
  var facts = Facts { claims: [], samples: [], verdicts: [] }
  for n, repair in @repairs {
    facts.claims.push(Claim {
      id: "C{n}",
      group: repair.place.group(),
      cost: Money.units(repair.cents),
    })
  }

  for n, part in @parts {
    facts.samples.push(Sample {
      part: "P{n}",
      group: part.place.group(),
      status: if part.is_thrown_out { :thrown_out } else { :accepted },
    })

    for at, finding in part.findings {
      facts.verdicts.push(Verdict { part: "P{n}", revision: at + 1, finding })
    }
  }

  facts
}

fn settle_and_compare(edit ledger: Ledger, contract: Contract, model: Model) {
  facts = model.facts()
  if Place.all.first_where(place => model.supplier_cents(contract, place) is none) is some(stuck) {
    _ = ledger.settle(contract, facts) catch refusal {
      expect refusal == Refusal.no_share(stuck.group())
      return
    }

    panic("a group with no share was settled")
  }

  settlement = ledger.settle(contract, facts)
  backwards = Facts {
    claims: facts.claims.reversed(),
    samples: facts.samples.reversed(),
    verdicts: facts.verdicts.reversed(),
  }

  expect ledger.settle(contract, backwards) == settlement
  expect settlement.lines.flat_map(line => line.claims).sorted()
    == facts.claims.map(each => each.id).sorted()

  changes = Place.all.map(place => {
    owed = model.supplier_cents(contract, place) else panic("every place has a share")
    (place.group(), owed - ledger.billed(place.group()).units)
  })

  expect settlement.notes.map(note => (note.group, note.change().units))
    == changes.filter(((_, cents)) => cents != 0)

  ledger.record(settlement)
  for place in Place.all {
    expect ledger.billed(place.group()).units == model.supplier_cents(contract, place)
  }
}

fn check_history(contract: Contract, events: [Event]) {
  var ledger = Ledger.new(), model = Model {}
  for event in events {
    model.apply(event)
    settle_and_compare(edit ledger, contract, model)
  }
}

type FewSamples = Int where 1 <= it <= 4

test "a short history agrees with the model" (
  min_samples: FewSamples,
  pooling: List<Step>,
  fallback_percent: Percent?,
  events: List<Event>,
) {
  check_history(Contract { ..example_contract(), min_samples, pooling, fallback_percent }, events)
}

fn pick<T: Copy>(edit rng: random.Rng, choices: [T]) -> T { choices[rng.below(choices.size)] }

fn random_event(edit rng: random.Rng) -> Event {
  place = pick(edit rng, Place.all)
  finding = pick(edit rng, Finding.all)
  n = u8(rng.below(256))
  match rng.below(12) {
    0..=2 => :repair(place, u32(rng.below(100_000)))
    3 => :withdraw(n)
    4 => :throw_out(n)
    5 | 6 => :overturn(n, finding)
    7 => :send_back(place, none)
    else => :send_back(place, finding)
  }
}

// Generated lists seldom hold enough samples for two pools to qualify, and only then does the
// contract's order matter.
test "a long history agrees with the model" {
  var rng = random.new(u64(each(0..60)))
  contract = Contract {
    ..example_contract(),
    min_samples: 1 + rng.below(5),
    pooling: List.filled_by(3, _ => Step {
      area: pick(edit rng, Area.all),
      period: pick(edit rng, Period.all),
    }),
    fallback_percent: if rng.below(2) == 0 { 37.5 } else { none },
  }

  check_history(contract, List.filled_by(80, _ => random_event(edit rng)))
}
