# Notes

## Open questions about the spec
- **Should prices ever fall?** The spec only has shops reprice when a margin has worn thin. So here
  a fall in costs widens the margin, and prices, the index and contracts only ever go up.
- **Should a household skip something dear to afford something cheap?** "Lowest-priority purchases
  first" is read strictly: it buys nothing that ranks below something it gave up, and saves the change.
- **What is purchasing power measured against?** Here it's the week's income as a percentage of the
  week's bills and the whole shopping list. It leaves savings and old debts out.
- **Should a bill wait for money that another household pays later that week?** Here it doesn't. If a
  cleaner's rent is listed above her wage, and she has no savings, her landlady is paid a week late
  and may go without. Listing the wage first avoids that. The library could reorder them instead, but
  would need a rule for households that pay each other.
- **Is a trillion pesos enough?** Here weeks past it are refused. The sample barrio gets there in three
  years if supplies rise by 10% a week. The alternative is to strike zeros off the currency.

## What must always hold
1. A wage or a rent never moves on an index figure that hasn't been published yet.
2. A wage or a rent changes only on its own dates.
3. Every payment is in whole cents, and no household gains or loses a cent that wasn't paid.
4. A household gives up its least important purchases first, and no more than it has to.
5. With no shock or change in costs, prices stay where they are. That's so at the opening, and again
   whenever a shock's echoes have died out.
6. A week that's refused leaves the economy as it was.
7. A household never pays a bill with money that it owes on one that's listed above it.
8. Rounding to the cent doesn't build up from one shock or raise to the next.

## Other rules
- The economy opens at rest, with no past inflation still to be passed on.
- A scenario is refused if a good opens below its cost, a household wants nothing, there are no
  households, a contract's payer is its payee, or a household's, shop's or good's name is repeated or unknown.
- A shop's wages and rent are the contracts that it pays, spread over its goods by their opening
  prices. What it's paid on a contract doesn't lower its costs.
- A shop reviews its prices before that week's adjustments, so a raise first counts at its next review.
- Shops never run out of goods or money, and their usual sales don't change when households cut back.
- Shocks and raises compound in ten-thousandths of a cent, and what's charged is the nearest cent.
- Costs and prices round up to a cent, the index to the nearest hundredth of a point, and purchasing
  power down to one.
- The index's basket is fixed at the opening. With a delay of 0, a contract can use that week's survey.
- A contract's raises compound, and there's no back pay for the weeks before an adjustment.
- Shops and outsiders pay first. Households then pay their bills in the scenario's order, before any
  shopping. Money from another household comes too late for the bills that are listed above it. What
  they lack is kept back for the next week, and only the rest goes to the bills below.
- What a household can't pay is owed without interest, and is due again the next week. It doesn't
  spend money that it owes. Its landlord's income is what was really paid.
- A line of a shopping list is given up a unit at a time, and isn't made up for in a later week.
- Several shocks in one week apply in order. A shock can be as low as -100%, and indexation can be
  from 0% to 10,000%. Supplies that cost nothing, as they do after -100%, stay free whatever follows.
- The limit of a trillion pesos also covers totals that a week doesn't report: the index's basket,
  a household's cash before it shops, and what any one shop, or all outsiders together, pay or are
  paid. Savings and debts count too, so an economy can reach it with no shock. Weeks are then refused
  for as long as they would pass it.
