# Notes

## Open questions about the spec
None.

## What must always hold
1. A wage or a rent never moves on an index figure that hasn't been published yet.
2. A wage or a rent changes only on its own dates. A trigger never raises one between them, so it can
   delay a raise but never bring one forward.
3. Every payment is in whole cents, and no household gains or loses a cent that wasn't paid.
4. A household never spends more than its allowance. It gives up its least important purchases first,
   and no more than the allowance requires.
5. With no shock or change in costs, prices stay where they are. That's so at the opening, and again
   whenever a shock's echoes have died out.
6. A week that's refused leaves the economy as it was.
7. A household never pays a bill with money that it owes on one that's listed above it.
8. Rounding to the cent doesn't build up from one shock or raise to the next.
9. Paydays change when money moves, never how much. Every cent that a contract has built up is paid,
   owed or not yet due, and falls due only on a payday.
10. Paydays never move a price, the index or a weekly amount. With weekly paydays, each week's amount
    is due that week, counted income is income, and the allowance is cash less debts, or else zero.
11. A contract is never raised for a rise in prices that's smaller than its trigger.
12. A trigger can hold inflation back from a contract, but never drops any. The next raise takes in
    all of it.
13. A trigger of 0% is no clause, and changes no answer.
14. With no indexation above 100%, a single rise in all supplies never takes the index more than a
    cent's worth past it. That's one cent as a percentage of the cheapest good's opening price, rounded
    up to a hundredth of a point.
15. With no shock, a household that could always pay its bills by buying nothing never misses one
    because it went shopping. That's promised where its weekly incomes cover its weekly bills, no
    household pays it, and its cycle is at most 52 weeks.
16. A household plans only on figures that are already published.

## Other rules
- Prices never fall. A fall in costs widens the margin, so the index and contracts only go up too.
- Lists are followed strictly. A household buys nothing that ranks below something it gave up.
- Purchasing power is counted income as a percentage of the bills' weekly amounts and the whole
  shopping list. It leaves out savings and old debts.
- The economy opens at rest, with no past inflation still to be passed on.
- A scenario is refused if a good opens below its cost, a household wants nothing, there are no
  households, a contract's payer is its payee, or a household's, shop's or good's name is repeated or unknown.
- It's also refused, naming the contract, if paydays are more than 52 weeks apart, or the first week
  is greater than the spacing.
- A shop's wages and rent are the weekly amounts of the contracts that it pays, spread over its goods
  by their opening prices. What it's paid on a contract doesn't lower its costs.
- A shop reviews its prices before that week's adjustments, so a raise first counts at its next review.
- Shops never run out of goods or money, and their usual sales don't change when households cut back.
- Shocks and raises compound in ten-thousandths of a cent, and what's charged is the nearest cent.
- Margins, the opening one too, are judged on unrounded supplies, wages and rent. The cost that a week
  reports is in whole cents: the supplies to the nearest, plus the share of the bills rounded up.
- A restored price rounds up if the cent below would leave it behind its supplies, as percentages of
  their opening amounts, and otherwise down. So a shop whose margin is under a cent can be left losing
  a fraction of a cent on a unit.
- The index rounds to the nearest hundredth of a point, and purchasing power down to one.
- The index's basket is fixed at the opening. With a delay of 0, a contract can use that week's survey.
- A contract's raises compound, and there's no back pay for the weeks before an adjustment.
- A trigger is tested on the contract's own dates, against the newest published figure. The rise is
  an exact percentage of the figure that its last raise used, or of the opening one, whatever its
  indexation. Just reaching the trigger is enough.
- A raise that's too small to show in whole cents is still a raise, so the next rise is measured from it.
- A rise that stays below a trigger is held back for good, so a shock's echoes can die out with a
  contract still behind prices.
- Each week's amount builds up, in whole cents and after any adjustment. On a payday all of it falls
  due, that week's included. What isn't due yet is not debt.
- A contract opens with its opening amount built up for (spacing minus first week) weeks, so that the
  first payday is a full one.
- Shops and outsiders pay first. Households then pay their bills in the scenario's order, before any
  shopping. A bill doesn't wait for money from another household that's listed below it. What it
  lacks is kept back for the next week, and only the rest goes to the bills below.
- A household keeps nothing back from a lower bill for a higher one that isn't due yet. So a weekly
  loan can be paid ahead of a monthly rent that's listed above it.
- What a household can't pay is owed without interest, and is due again every week, payday or not. It
  doesn't spend money that it owes. Its landlord's income is what was really paid.
- After paying its bills, a household looks ahead to the furthest of the next paydays of its
  non-weekly contracts, whichever side of them it's on. If it has none, it looks at this week alone.
  If they don't all have the same spacing, it looks at this week and a whole cycle more: the least
  number of weeks that all the spacings divide, or 52 if that's less.
- Its allowance is the most, in whole cents, that it could spend in this week and in every week that
  it looks ahead to, without ending one below zero. If even spending nothing leaves it short, the
  allowance is zero. It's worked out afresh each week.
- The look-ahead starts from cash less debts. It assumes that whatever falls due later is paid in full
  that week. It doesn't count on money that's overdue.
- It counts each contract's next adjustment, from its own date, as this week's published figure would
  make it, by the usual indexation, trigger and rounding. That goes for incomes and bills, weekly ones
  too. It moves no real amount early, and never gets a week refused.
- Each week, a contract counts as income what it has paid but not yet counted, divided by the weeks
  left before its next payday, this one included, and rounded down to a cent. Before its first payday
  it counts its opening amount, which isn't taken off later.
- A line of a shopping list is given up a unit at a time, and isn't made up for in a later week.
- Several shocks in one week apply in order. A shock can be as low as -100%, and indexation and
  triggers can be from 0% to 10,000%. Supplies that cost nothing, as they do after -100%, stay free
  whatever follows.
- A trillion pesos is the limit, and no zeros are ever struck off. It covers every amount that a week
  reports, and some that it doesn't: what a contract opens with built up, all that's due on one in a
  week, the index's basket, a household's cash before it shops, the total of any payer's weekly amounts,
  and what any one shop, or all outsiders together, pay or are paid. Savings and debts count too, so an
  economy can reach it with no shock. Weeks are then refused for as long as they would pass it. Sums in
  the look-ahead have no limit.
- In the sample, a star marks a rise in a household's pay: what its weekly contracts paid it, plus the
  weekly amounts of its others. So it falls in the week of a raise, and not on the payday after.
- The sample's columns are always at least a space apart. An argument that isn't a number, or isn't
  UTF-8, gets the usage line and exit code 2. If its output is closed early, it ends quietly, with code 0.
