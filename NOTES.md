# Notes

## Rules that must always hold
1. No carton is lost or invented. Those allocated and those held back add up exactly to those received.
2. Nobody gets more than they still have on order.
3. Ordering more than my usual demand in a round, in however many orders, changes nobody's share or advance while somebody is short of theirs.
4. If my share is rounded down, I'm owed the fraction, and spare cartons go to whoever is owed most. So a small pharmacy gets its turn at the stock that's divided, even if it orders only once.
5. Nothing is held back beyond the urgent reserve while somebody is waiting for it.
6. A recalled carton is never sent out again, and whoever had one is waiting for it again.
7. While I'm waiting for usual demand, my share before rounding, counting what I repay before a ceiling limits it, is at least my part of all the stock that a delivery divides, going by everybody's usual demand, or else all that I'm waiting for within mine. Nobody's back order or advance can push it lower.
8. What I owe is exactly the cartons advanced to me less those repaid, leaving out recalled lots. No advance takes it past my usual demand, and I never repay more than I owe.
9. No order takes my back order past my ceiling, or raises one that's already past it.
10. How the stock is split into lots changes none of my totals for a delivery under the new division.
11. Under a ceiling, no repayment takes my cartons within usual demand plus my repayment, in one delivery, past my ceiling.
12. Under the new division, what's on order beyond usual demand at a delivery never changes which lots carry anybody's cartons within usual demand, repayment or rounding debt in that delivery, or how much each carries.

## Other rules
- **Orders.** Cartons ordered beyond usual demand never become usual demand by waiting, and usual demand that isn't ordered in its round is lost. A cancellation drops cartons beyond usual demand first. The usual demand that it drops can be ordered again, up to one round's worth.
- **Held stock** is divided only at a delivery, and its oldest lot always goes out first. Urgent requests take it first come, first served, and what they don't get stays an ordinary back order.
- **Spare cartons.** Once nobody is short, what's left is shared in proportion to the orders beyond usual demand. Those cartons neither pay nor earn a rounding debt, and aren't charged to later shares, even after a recall.
- **A rounding debt** only decides who is rounded up, so it never lifts a share by more than a carton. It outlasts a cancellation, and doesn't change when an exact share reaches all that the pharmacy is short. No fixed number of rounds brings a turn: beside a pharmacy that orders its usual 100, one that takes 1 gets its carton in round 6 if deliveries are of 10, and in round 11 if they're of 5.
- **A tie** goes to the pharmacy that's waiting for fewer, and then to the one that was added first. That counts only the kind of cartons being shared, within usual demand or beyond it. Debts are kept to a millionth of a carton, and leftover millionths go to whoever would win a tie. They can settle a later near tie, such as 1/6 + 1/2 against 1/3 + 1/3.
- **Repaying in a shortage** shares the stock twice, with the same rules of rounding. First each pharmacy counts as also waiting for what it owes, in ties too, and repays what it can from that share. Then the repaid cartons are shared by usual demand, up to what each is still short, from the rounding debts that the first sharing left. Nobody repays from those.
- **Clearing advances.** A delivery that leaves nothing above the reserve clears none, even if nobody is short.
- **Ceilings.** Every `ceiling ROUNDS` line cuts each back order that's above it, even one that a recall put there, and even if ROUNDS hasn't changed. A ceiling limits a repayment for the whole delivery, before the lots are divided, and that changes nobody's total of cartons or rounding debt in that delivery.
- **Lots.** The old division divides each lot by itself. The new one works out each pharmacy's totals for the delivery, and then divides each lot by the same rules, from the rounding debts that the earlier lots left, as if each pharmacy awaited, and had to repay, only what's left of its totals. The first lot that can finish the cartons within usual demand, even if there are none, takes them with all that delivery's remaining repayments and rounding debts. The rest of it, and the later lots, supply the cartons beyond usual demand, in proportion to what's left of them.
- **A recall** takes cartons back even from a pharmacy that has since canceled, and puts each on order again within usual demand or beyond it, as it was. It undoes just its own lot's part, so it can leave rounding debts from a delivery that filled every order, or leave a pharmacy owing more than its usual demand. A credit that it leaves changes no share, and outlasts a good round.
- **A replay** handles reserves, ceilings, cancellations and recalls in the same way on both sides. Events after the last delivery count as one more round, which `--rounds` doesn't list. A round is named by the lot that ended it, even if another event made the totals differ.
- **In `allocate`,** one `send` row has both of a pharmacy's sharings of a lot. There's no row for an urgent request or an advance that sends nothing, or for a repayment that a recall undoes.
- **A statement** rounds `fraction` to two decimals, with halves away from zero, and never shows `-0.00`.
- **Lines** end with LF or CR LF. Any other line break in the middle of one, such as a CR by itself, is a mistake, even in a comment. A `#` begins a comment even inside a word, so `cancel Elm#2` cancels Elm.
- **A mistake** on any line refuses the whole file. So do orders, or deliveries, that add up to more than 2^63 - 1 cartons, counting orders before a ceiling cuts them. Usual demands may add up to any amount.
