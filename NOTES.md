# Notes

## Open questions about the spec
- **What are others "still short of"?** We read it as their usual demand, in this round or any earlier one, as far as they ordered it and haven't canceled it. Once nobody is short of that, spare cartons do go to larger orders.
- **May an urgent request go beyond usual demand?** We say no. Otherwise a pharmacy could inflate its order and then call it urgent. So a real emergency above usual demand has to be met outside this program.
- **"The command keeps the order book"** is read as: the Python module stays in charge of back orders, usual demand and fractions owed. Nothing is saved between runs. The file of events is the record.

## Rules that must always hold
1. No carton is lost or invented. Those allocated and those held back add up exactly to those received.
2. Nobody gets more than they still have on order.
3. Ordering more than my usual demand never gets me more while somebody else is short of theirs.
4. If my share is rounded down, I'm owed the fraction, and spare cartons go to whoever is owed most. So a small pharmacy gets its turn.
5. Nothing is held back beyond the urgent reserve while somebody is waiting for it.
6. A recalled carton is never sent out again, and whoever had one is waiting for it again.
