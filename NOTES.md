# Notes

## Open questions about the spec
- **Should prices ever fall?** The spec only has shops reprice when a margin has worn thin. So here
  a fall in costs widens the margin, and prices, the index and contracts only ever go up.
- **Should a household skip something dear to afford something cheap?** "Lowest-priority purchases
  first" is read strictly: it buys nothing that ranks below something it gave up, and saves the change.
- **What is purchasing power measured against?** Here it's the week's income as a percentage of the
  week's bills and the whole shopping list. It leaves savings and old debts out.

## What must always hold
1. A wage or a rent never moves on an index figure that hasn't been published yet.
2. A wage or a rent changes only on its own dates.
3. Every payment is in whole cents, and no household gains or loses a cent that wasn't paid.
4. A household gives up its least important purchases first, and no more than it has to.
5. With no shock or change in costs, prices stay where they are.
6. A week that's refused leaves the economy as it was.
