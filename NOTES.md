# Notes

## Open questions about the spec
None.

## Rules that must always hold
1. No carton is lost or invented. Those allocated and those held back add up exactly to those received.
2. Nobody gets more than they still have on order.
3. Ordering more than my usual demand in a round, in however many orders, changes nobody's share or advance while somebody is short of theirs.
4. If my share is rounded down, I'm owed the fraction, and spare cartons go to whoever is owed most. So a small pharmacy gets its turn at the stock that's divided, even if it orders only once.
5. Nothing is held back beyond the urgent reserve while somebody is waiting for it.
6. A recalled carton is never sent out again, and whoever had one is waiting for it again.
7. While I'm waiting for usual demand, my share before rounding, counting what I repay before a ceiling limits it, is at least my part of all the stock that a delivery divides, going by everybody's usual demand, or else all that I'm waiting for within mine. Nobody's back order or advance can push it lower.
8. What I owe is exactly the cartons advanced to me less those repaid, leaving out recalled lots. No advance takes it past my usual demand, and I never repay more than I owe.
9. No order takes my back order past my ceiling, or raises one that's already past it.
10. How the stock is split into lots changes none of my totals for a delivery under the new division.
11. Under a ceiling, no repayment takes my cartons within usual demand plus my repayment, in one delivery, past my ceiling.
12. Under the new division, what's on order beyond usual demand at a delivery never changes which lots carry anybody's cartons within usual demand, repayment or rounding debt in that delivery, or how much each carries.

## Other rules
- A pharmacy is "still short of" usual demand that it ordered, in this round or any earlier one, and that isn't yet met or canceled.
- Every delivery is a round, even one of 0 cartons, so usual demand is per delivery.
- Urgent cartons, and spare ones from a good round, aren't charged to later shares, even after a recall. The distributor vets each urgent request.
- An urgent request never goes beyond usual demand.
- An advance is sent like an urgent request, but is owed. Canceling forgives none of it.
- Stock that can't meet all that's awaited within usual demand is shared twice. First each pharmacy counts as also waiting for what it owes, in ties too, and repays what it can from that share. Then the repaid cartons are shared by what's really still awaited, from the rounding debts that the first sharing left. Borrowers take part in that, and repay nothing from it. The rules on rounding apply to each sharing.
- Stock that can meet it all withholds nothing, and all that's owed counts as repaid from it, as far as a ceiling allows, even if that's more than its cartons, or nobody is waiting.
- Under a ceiling, a repayment in one delivery counts only up to the pharmacy's ceiling, in cartons, less what that delivery sends it within usual demand. If that leaves nothing, nothing counts. The rest stays owed, even when the delivery meets all usual demand. This applies to the totals, before the lots are divided, and changes nobody's total of cartons or rounding debt in that delivery.
- A delivery that leaves nothing above the reserve clears no advance, even if nobody is short.
- A recall undoes the lot's advances and repayments. That can leave a pharmacy owing more than its usual demand, or with a credit. A credit is set against later advances, changes no share, and outlasts a good round.
- Nothing is saved between runs. The file of events is the record.
- The Python module is in charge of back orders, usual demand and fractions owed. The command stops if its back orders or usual demand disagree with the events.
- Cartons ordered beyond usual demand never become usual demand by waiting, and an allowance that isn't used in its round is lost.
- Under a ceiling, an order counts as usual demand just as far as it would if nothing were on order beyond usual demand. If it doesn't fit, it takes those cartons' place, on both sides of a replay.
- Orders use up the round's usual demand as they're written, even where the ceiling cuts them. What a `ceiling` line cuts gives none of it back. Whatever else fits is on order beyond usual demand.
- Every `ceiling ROUNDS` line cuts each back order that's above it, even one that a recall put there, and even if ROUNDS hasn't changed.
- Unmet usual demand builds up, but it only limits a share. A newcomer gets the same share as a pharmacy of its size that has waited longer.
- A pharmacy whose exact share reaches what it's waiting for within usual demand gets just that, and its debt doesn't change.
- There's no fixed number of rounds within which a turn comes. Beside a pharmacy that orders its usual 100 in each round, one that usually takes 1 gets its carton in round 6 if 10 are delivered in each, and in round 11 if 5 are.
- Usual demands may add up to any amount.
- Once nobody is short, what's left is shared in proportion to the orders beyond usual demand. Those cartons neither pay nor earn a rounding debt.
- A tie for a spare carton goes to the pharmacy that's waiting for fewer, and then to the one that was added first. A tie for usual demand ignores cartons ordered beyond it. Cartons beyond usual demand are rounded in the same way, going by what's awaited beyond it.
- Fractions and debts are kept to a millionth of a carton, and the millionths that are left over go to whoever would win a tie. So they never upset a tie between pharmacies with the same debt and the same fraction. They can settle other ties, and near ties: of two pharmacies that are owed 1/6 + 1/2 and 1/3 + 1/3, the first may be a millionth ahead.
- A debt only decides who is rounded up. It never lifts a share by more than one carton, and it outlasts a cancellation.
- A cancellation drops cartons beyond usual demand first. Usual demand that the pharmacy itself cancels can be ordered again, but only up to one round's usual demand.
- The reserve is filled before anything is divided, even if that takes the whole delivery.
- An urgent request is met as far as the held stock goes, first come, first served. The rest stays an ordinary back order.
- The rules on shares, rounding and repaying apply to a pharmacy's totals for a delivery: cartons within usual demand, cartons beyond it, repayment and rounding debt.
- The oldest lot goes out first. The new division divides each by the same rules, from the debts that the earlier lots left, as if each pharmacy were waiting for, and had to repay, only what's left of its totals. The old division divides each lot by itself.
- Under the new division, the first lot that can cover all of a delivery's remaining cartons within usual demand, even if there are none, takes them, with all the remaining repayments and rounding debts. The rest of that lot, and the later lots, supply the cartons beyond usual demand, in proportion to what's left of them. Those later lots carry none of that delivery's repayments or rounding debts.
- A recall undoes just its lot's part of the totals, so it can leave rounding debts from a delivery that filled every order.
- Stock that's held back is only divided at a delivery, which may be of 0 cartons.
- A recall takes back every carton of the lot, even from a pharmacy that has since canceled.
- In a replay, both sides handle reserves, ceilings, cancellations and recalls in the same way. Only the division differs, and the old one treats an advance as an urgent request.
- A pharmacy's totals have diverged at the first round that ends with them different. Events after the last delivery count as one more round, which `--rounds` doesn't list. A replay names a round by the lot that ended it, even if a recall, an urgent request or an advance made the difference.
- An urgent request or an advance that sends nothing has no row in `allocate`.
- In `allocate`, a lot's `repay` rows come before its `send` rows, and one `send` row has both of a pharmacy's sharings. A recall has no row for a repayment.
- A statement rounds the debt that's kept, in millionths, to two decimals, with halves away from zero. It never shows `-0.00`.
- A `#` begins a comment even inside a word, so no name can have one, and `cancel Elm#2` cancels Elm.
- A mistake on any line refuses the whole file. So do orders, or deliveries, that add up to more than 2^63 - 1 cartons. That counts orders as they're written, before a ceiling cuts them.
- Lines end with LF or CR LF. Any other line break in the middle of one, such as a CR by itself, is a mistake, even in a comment.
