// Works out how much a household can spend each week, if its money is to last until its paydays.

import ./accounts { Account }
import ./amounts { Cents, max_cents }
import ./calendar { Calendar, Weeks }
import ./contracts { InForce, PlannedCents, max_weeks_between_paydays }
import ./parties { Party }
import ./price_index { Figure }

// One of a household's contracts, as it stands once this week's bills have been paid.
pub data Flow {
  is_income: Bool,
  // The weekly amount.
  amount: Cents,
  not_yet_due: Cents,
  // These are counted from now, so week 0 is this week and `first_week` is the next payday.
  paydays: Calendar,
  next_adjustment: Weeks,
  // The weekly amount from that week on, as the figure that's published now would make it.
  next_amount: PlannedCents,
} where paydays.first_week <= paydays.every_weeks <= max_weeks_between_paydays

const max_weeks_ahead = 52

// With this much, a household could spend a trillion pesos in every week that it looks at.
const plenty = 1 << 62

// A household's cash less its debts.
pub type Spare = Int where -max_cents <= it <= max_cents

// Returns the contracts that each household pays or is paid on, by its name. If they're all
// weekly, nobody looks ahead, so it saves the work of listing them.
pub fn flows_by_household(
  number: Size,
  published: Figure,
  contracts: [InForce],
  accounts: [Account],
) -> Map<Text, List<Flow>> {
  require accounts.size == contracts.size

  claim every name: Text {
    own = flows_of(name, number, published, contracts, accounts)
    (result.get(name) else []) == own or (not result.has(name) and are_weekly(own))
  }

  var flows = Map<Text, List<Flow>>()
  if contracts.all(contract => contract.terms.paydays.every_weeks == 1) { return flows }

  for at, contract in contracts {
    invariant every name: Text {
      (flows.get(name) else [])
        == flows_of(name, number, published, contracts[..at], accounts[..at])
    }

    if contract.terms.payer is :household(name) {
      flows.get_or_insert(name, [])
        .push(flow_of(contract, accounts[at], number, published, is_income: false))
    }

    if contract.terms.payee is :household(name) {
      flows.get_or_insert(name, [])
        .push(flow_of(contract, accounts[at], number, published, is_income: true))
    }
  }

  flows
}

// The account's arrears are left out, since a household doesn't count on what's overdue to it, and
// has already taken its own debts off its cash.
fn flow_of(
  contract: InForce,
  account: Account,
  number: Size,
  published: Figure,
  is_income: Bool,
) -> Flow {
  claim result.is_income == is_income
  claim result.amount == contract.amount() and result.not_yet_due == account.not_yet_due
  claim result.next_adjustment == contract.terms.adjustments.weeks_to_next(number)
  claim result.next_amount == contract.next_amount(published)

  // Its paydays are just the contract's later ones.
  claim result.paydays.every_weeks == contract.terms.paydays.every_weeks
  claim every ahead: Size {
    ahead == 0 or result.paydays.includes(ahead) == contract.terms.paydays.includes(number + ahead)
  }

  paydays = contract.terms.paydays
  Flow {
    is_income,
    amount: contract.amount(),
    not_yet_due: account.not_yet_due,
    paydays: Calendar { ..paydays, first_week: paydays.weeks_to_next(number) },
    next_adjustment: contract.terms.adjustments.weeks_to_next(number),
    next_amount: contract.next_amount(published),
  }
}

// Returns the most that the household could spend in every week that it looks ahead to.
pub fn allowance(spare: Spare, flows: [Flow]) -> Cents {
  claim is_allowance(result, spare, flows)
  claim result <= max(spare, 0)
  claim if are_weekly(flows) { result == max(spare, 0) }

  last = horizon(flows)
  var most: Cents = max(spare, 0)
  for ahead in 1..last + 1 {
    invariant most == 0
      or every done in 0..ahead { most * (done + 1) <= spare + net_due(done, flows) }

    most = min(most, unspent_by(ahead, spare, flows) / (ahead + 1))
  }

  most
}

// Returns how many weeks after this one the household looks at. If its non-weekly contracts share a
// spacing, their next paydays make a whole round. If not, they drift in and out of step, and its
// tightest week can be anywhere in their cycle.
fn horizon(flows: [Flow]) -> Int {
  claim 0 <= result <= max_weeks_ahead
  claim every ahead: Int { looks_ahead_to(ahead, flows) == (0 <= ahead <= result) }

  var furthest = 0, spacing = 1
  for at, flow in flows {
    invariant every done in flows[..at] {
      done.paydays.every_weeks == 1
        or (done.paydays.every_weeks == spacing and done.paydays.first_week <= furthest)
    }

    invariant (spacing == 1 and furthest == 0)
      or (spacing > 1 and any done in flows[..at] {
        done.paydays.every_weeks == spacing and done.paydays.first_week == furthest
      })

    Calendar { first_week, every_weeks } = flow.paydays
    if every_weeks == 1 { continue }
    if spacing > 1 and every_weeks != spacing { return cycle(flows) }
    (furthest, spacing) = (max(furthest, first_week), every_weeks)
  }

  furthest
}

// Returns the least number of weeks that all the spacings divide, or a year if that's less.
fn cycle(flows: [Flow]) -> Int {
  claim 1 <= result <= max_weeks_ahead
    and (result == max_weeks_ahead or repeat_after(result, flows))
  claim every sooner in 1..result { not repeat_after(sooner, flows) }

  for weeks in 1..max_weeks_ahead {
    if flows.all(flow => weeks % flow.paydays.every_weeks == 0) { return weeks }
  }

  max_weeks_ahead
}

// Returns what the household would have by then if it bought nothing, as far as its allowance can
// tell: zero if it would be short, and at most `plenty`.
fn unspent_by(ahead: Int, spare: Spare, flows: [Flow]) -> Int {
  require 0 <= ahead <= max_weeks_ahead

  claim result == min(max(spare + net_due(ahead, flows), 0), plenty)

  // Nothing is paid yet, so this sum has no limit, and enough raises could take it past 128 bits.
  // It's kept exactly, as a number of plenties and what's left over.
  var plenties = i128(spare).floor_div(plenty), left_over = i128(spare).floor_mod(plenty)
  for at, flow in flows {
    invariant 0 <= left_over < plenty and -(at + 1) * plenty <= plenties <= (at + 1) * plenty
    invariant plenties * plenty + left_over == spare + net_due(ahead, flows[..at])

    total = left_over + flow.net_by(ahead)
    plenties += total.floor_div(plenty)
    left_over = total.floor_mod(plenty)
  }

  if plenties < 0 { 0 } else if plenties > 0 { plenty } else { Int(left_over) }
}

// Returns what will have fallen due by then, which is negative for a bill.
fn Flow.net_by(self, ahead: Int) -> i128 {
  require 0 <= ahead <= max_weeks_ahead

  claim result == if @is_income { @due_by(ahead) } else { -@due_by(ahead) }

  proof due_since_last_payday(self, ahead)
  last_payday = @paydays.latest_by(ahead) else return 0
  proof built_up_in_two_runs(self, last_payday)
  weeks_before = min(last_payday, @next_adjustment - 1)
  due = @next_amount * (last_payday - weeks_before) + (@not_yet_due + weeks_before * @amount)
  if @is_income { due } else { -due }
}

// The money lasts at this rate and wouldn't at a cent more. If it can't last at all, this is zero.
pub spec fn is_allowance(allowance: Int, spare: Int, flows: [Flow]) -> Bool {
  (allowance == 0 or lasts(allowance, spare, flows)) and not lasts(allowance + 1, spare, flows)
}

pub spec fn are_weekly(flows: [Flow]) -> Bool {
  every flow in flows { flow.paydays.every_weeks == 1 }
}

// Spending this much every week, the household ends none that it looks ahead to below zero.
spec fn lasts(spending: Int, spare: Int, flows: [Flow]) -> Bool {
  every ahead: Int {
    if looks_ahead_to(ahead, flows) { spending * (ahead + 1) <= spare + net_due(ahead, flows) }
  }
}

// With mixed spacings, it looks up to the end of their cycle or of a year. Otherwise it looks up to
// the furthest of its next paydays that aren't weekly.
spec fn looks_ahead_to(ahead: Int, flows: [Flow]) -> Bool {
  ahead == 0
    or if has_mixed_spacings(flows) {
      0 < ahead <= 52 and every sooner in 1..ahead { not repeat_after(sooner, flows) }
    } else {
      any flow in flows {
        flow.paydays.every_weeks > 1 and 0 < ahead <= flow.paydays.first_week
      }
    }
}

spec fn has_mixed_spacings(flows: [Flow]) -> Bool {
  any one in flows {
    any other in flows { 1 < one.paydays.every_weeks < other.paydays.every_weeks }
  }
}

spec fn repeat_after(weeks: Int, flows: [Flow]) -> Bool {
  every flow in flows { weeks % flow.paydays.every_weeks == 0 }
}

spec fn net_due(ahead: Int, flows: [Flow]) -> Int {
  flows.sum(flow => if flow.is_income { flow.due_by(ahead) } else { -flow.due_by(ahead) })
}

// Going a week at a time, a payday brings the total up to all that has built up by then.
spec fn Flow.due_by(self, ahead: Int) -> Int {
  decreases ahead

  if ahead <= 0 { return 0 }
  since_first = ahead - @paydays.first_week
  is_payday = since_first >= 0 and since_first % @paydays.every_weeks == 0
  if is_payday { @built_up_by(ahead) } else { @due_by(ahead - 1) }
}

// Each week adds its own amount, which is the new one from the next adjustment on.
spec fn Flow.built_up_by(self, ahead: Int) -> Int {
  decreases ahead

  if ahead <= 0 { return @not_yet_due }
  @built_up_by(ahead - 1) + if ahead < @next_adjustment { @amount } else { @next_amount }
}

// The household's own contracts, in the scenario's order.
pub spec fn flows_of(
  name: Str,
  number: Size,
  published: Figure,
  contracts: [InForce],
  accounts: [Account],
) -> [Flow] {
  require accounts.size == contracts.size

  claim if contracts.all(contract => contract.terms.paydays.every_weeks == 1) { are_weekly(result) }

  contract = contracts.last() else return []
  last = contracts.size - 1
  party: Party = :household(name)
  flows_of(name, number, published, contracts[..last], accounts[..last])
    + (if contract.terms.payer == party {
      [flow_of(contract, accounts[last], number, published, false)]
    } else {
      []
    })
    + (if contract.terms.payee == party {
      [flow_of(contract, accounts[last], number, published, true)]
    } else {
      []
    })
}

proof fn due_since_last_payday(flow: Flow, ahead: Int) {
  decreases ahead

  spec first = flow.paydays.first_week
  spec last_payday = ahead - (ahead - first) % flow.paydays.every_weeks

  claim flow.due_by(ahead) == if ahead < first { 0 } else { flow.built_up_by(last_payday) }

  if ahead > 0 { due_since_last_payday(flow, ahead - 1) }
}

proof fn built_up_in_two_runs(flow: Flow, ahead: Int) {
  require ahead >= 0
  decreases ahead

  spec before = min(ahead, flow.next_adjustment - 1)

  claim flow.built_up_by(ahead)
    == flow.not_yet_due + before * flow.amount + (ahead - before) * flow.next_amount

  if ahead > 0 { built_up_in_two_runs(flow, ahead - 1) }
}

pub proof fn weekly_flows_are_ignored(flows: [Flow]) {
  require are_weekly(flows)

  claim every amount: Cents {
    every spare: Int {
      is_allowance(amount, spare, flows) == (amount == max(spare, 0))
    }
  }

  prove net_due(0, flows) == 0
  prove looks_ahead_to(0, flows)
}
