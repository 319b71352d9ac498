// Why weekly paydays are the same as having none. Each week starts with nothing built up or left to
// count, so a contract counts just what it pays.

part of economy

proof fn weekly_paydays_change_nothing(
  before: Ledger,
  after: Ledger,
  contracts: [InForce],
  week: Week,
) {
  require contracts.all(contract => contract.terms.paydays.every_weeks == 1)
  require week.number >= 1 and before.is_ready_for(week.number, contracts)
  require reports_every_contract(week.contracts, contracts)
  require after.carries_debts_from(before, week.contracts)
  require before.waits_for_paydays(week.number, contracts, week.contracts)
  require after.balances_from(before, week.contracts, week.households)
  require after.counts_income_from(before, week.number, contracts, week.contracts, week.households)
  require after.sets_allowances(week.number, week.published, contracts, week.households)

  claim before.works_week_by_week(week.contracts, week.households)

  prove every at, account in after.accounts { account.counted == week.contracts[at].paid }
}
