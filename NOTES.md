# Notes

## Open questions about the spec
- **What are others "still short of"?** We read it as their usual demand, in this round or any earlier one, as far as they ordered it and haven't canceled it. Once nobody is short of that, spare cartons do go to larger orders.
- **Should spare cartons from a good round count against a pharmacy in the next shortage?** Today they don't: rule 3 is about what's sent while somebody is short. So inflating can still pay over a whole history. Two pharmacies usually take 10, and 40 cartons arrive and then none. If both are honest, each ends with 20. If one first orders 100, it ends with 30, and the other with 10. The same goes for a recall: if the lot that met their usual demand is recalled, the one that still has 20 spare cartons gets half of the next delivery. Counting spare cartons against later shares would even this out in time. Holding them back would stop it, but would break rule 5.
- **Must a small pharmacy's turn come within some number of rounds?** Today shares go by unmet usual demand, so the share of a pharmacy that orders once shrinks as the others' back orders grow. Beside a pharmacy that orders its usual 100 in each round, with 10 delivered, a single order of 1 is met in round 61. If 1 is ordered in each round, the first comes in round 5. With 7 delivered in each round, the single order is met in round 491, with 5 in round 7,701, and with 1 not in 20,000 rounds. A limit would need shares that go by usual demand itself, or by the age of an order.
- **Should urgent cartons count against a pharmacy's later shares?** Today they only shorten its back order, and each delivery refills the reserve first. Two pharmacies each order their usual 10 in every round, with 10 delivered and a reserve of 10. If one always calls its order urgent, it has 190 cartons after 20 rounds, and the other has none. So whoever enters `urgent` lines has to vet them. The alternatives are to charge them to the next share, or to limit them.
- **Is every delivery a round?** Today it is, even one of 0 cartons, so each one lets everybody order their usual demand again. Two pharmacies order their usual 10, one adds 90, and 12 cartons arrive. In one delivery, they get 6 each. If 2 come before the extra order and 10 after it, they get 8 and 4. So where deliveries come more often than the period of usual demand, ordering more does pay. The alternative is a line that ends the round.
- **May an urgent request go beyond usual demand?** We say no. Otherwise a pharmacy could inflate its order and then call it urgent. So a real emergency above usual demand has to be met outside this program.
- **"The command keeps the order book"** is read as: the Python module stays in charge of back orders, usual demand and fractions owed, and the command stops if its back orders or usual demand disagree with the events. Nothing is saved between runs. The file of events is the record.

## Rules that must always hold
1. No carton is lost or invented. Those allocated and those held back add up exactly to those received.
2. Nobody gets more than they still have on order.
3. Ordering more than my usual demand never gets me more while somebody else is short of theirs.
4. If my share is rounded down, I'm owed the fraction, and spare cartons go to whoever is owed most. So a small pharmacy that keeps ordering gets its turn at the stock that's divided.
5. Nothing is held back beyond the urgent reserve while somebody is waiting for it.
6. A recalled carton is never sent out again, and whoever had one is waiting for it again.

## Other rules
- Cartons ordered beyond usual demand never become usual demand by waiting, and an allowance that isn't used in its round is lost.
- Unmet usual demand builds up, so a pharmacy that has waited longer gets a larger share than a new one of the same size.
- Once nobody is short, what's left is shared in proportion to the orders beyond usual demand. Those cartons neither pay nor earn a rounding debt.
- A tie for a spare carton goes to the pharmacy that's waiting for fewer, and then to the one that was added first.
- A debt only decides who is rounded up. It never lifts a share by more than one carton, and it outlasts a cancellation.
- A cancellation drops cartons beyond usual demand first. Canceled usual demand can be ordered again, but only up to one round's usual demand.
- The reserve is filled before anything is divided, even if that takes the whole delivery.
- An urgent request is met as far as the held stock goes, first come, first served. The rest stays an ordinary back order.
- The oldest lot goes out first, and each lot is divided by itself. Stock that's held back is only divided at a delivery, which may be of 0 cartons.
- A recall takes back every carton of the lot, even from a pharmacy that has since canceled.
- In a replay, both sides handle reserves, cancellations and recalls in the same way. Only the division differs.
- A pharmacy's totals have diverged at the first round that ends with them different. Events after the last delivery count as one more round, which `--rounds` doesn't list. A replay names a round by the lot that ended it, even if a recall or an urgent request made the difference.
- An urgent request that sends nothing has no row in `allocate`.
- In `allocate`, a name that a spreadsheet would run or change, such as `=a` or `007`, has a `'` put before it.
- A `#` begins a comment even inside a word, so no name can have one, and `cancel Elm#2` cancels Elm.
- A mistake on any line refuses the whole file. So do orders, or deliveries, that add up to more than 2^63 - 1 cartons.
- Lines end with LF or CR LF. Any other line break in the middle of one, such as a CR by itself, is a mistake, even in a comment.
