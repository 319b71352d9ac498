// Why no cent is left uncounted at a payday, and why weekly paydays are the same as having none.

part of economy

proof fn accounts_stay_ready(
  before: Ledger,
  after: Ledger,
  number: Size,
  contracts: [InForce],
  weeks: [ContractWeek],
  households: [HouseholdWeek],
) {
  require before.is_ready_for(number, contracts) and after.carries_debts_from(before, weeks)
  require number >= 1 and before.waits_for_paydays(number, contracts, weeks)
  require after.counts_income_from(before, number, contracts, weeks, households)

  claim every next: Size { next != number + 1 or after.is_ready_for(next, contracts) }
}

proof fn weekly_paydays_change_nothing(
  before: Ledger,
  after: Ledger,
  contracts: [InForce],
  week: Week,
) {
  require contracts.all(contract => contract.terms.paydays.every_weeks == 1)
  require week.number >= 1 and before.is_ready_for(week.number, contracts)
  require reports_every_contract(week.contracts, contracts)
  require after.carries_debts_from(before, week.contracts)
  require before.waits_for_paydays(week.number, contracts, week.contracts)
  require after.balances_from(before, week.contracts, week.households)
  require after.counts_income_from(before, week.number, contracts, week.contracts, week.households)
  require after.sets_allowances(week.number, contracts, week.households)

  claim before.works_week_by_week(week.contracts, week.households)

  prove every at, account in after.accounts { account.counted == week.contracts[at].paid }
  prove every party: Party {
    counted_for(party, contracts, after.accounts) == income_of(party, week.contracts)
  }

  prove every household in week.households {
    are_weekly(flows_of(household.name, week.number, contracts, after.accounts))
  }
}
