# Reviews

## 2027-01-08, of 1ab4074
Two bugs. In the inputs below, `;` separates lines.

### Bugs, worst first
**1. With `ceiling 1` and a reserve, a small pharmacy loses nearly half of its share, and isn't owed it.**

    {
      printf 'pharmacy Big 9\npharmacy Small 1\nceiling 1\nreserve 1\ndeliver L0 1\n'
      for i in $(seq 100); do printf 'order Big 9\norder Small 1\ndeliver L%s 9\n' $i; done
    } > tmp/events
    tmp/main statement tmp/events

- **Right answer:** Big is sent 810 and Small 90, give or take one. Both are waiting for exactly their usual demand at each of the 100 deliveries, which brings 90% of it. README.md says that each then stays within n - 1 cartons of its proportion, "with or without a reserve", and SPEC.md's purpose is that small pharmacies get their turn.
- **What it did:** `Big,9,848,0,0,0,-0.40` and `Small,1,52,1,1,0,0.40`. Small is 38 cartons behind, and its statement says that it's owed 0.40. The loss keeps growing: after 1,000 rounds, it has 502 instead of 900.
- It gives 810 and 90 with no reserve, with no ceiling, or with `ceiling 2`. With no ceiling, but `cancel Small` before each of Small's orders, it gives 848 and 52 again.
- Take the made-up shortage's six usual demands, `ceiling 1`, a full reserve of 6, and 52 deliveries of 60. The smallest pharmacy gets 32 instead of 38, and the next 73 instead of 76.

**2. A name that a spreadsheet reads as a date gets no `'`.** This one is minor.

- **Input:** `pharmacy MAR12 2; order MAR12 2; deliver JAN08 1; deliver Jan-08 1`, to `allocate` or `statement`.
- **Right answer:** `'MAR12`, `'JAN08` and `'Jan-08`. NOTES.md promises the `'` for a name that a spreadsheet would change, and `01-08` gets one. A lot's name has to stay as it is, to be found in a recall.
- **What it did:** `1,send,JAN08,MAR12,1` and `2,send,Jan-08,MAR12,1`, and a bare `MAR12` in the statement. I opened no spreadsheet. That such a code is read as a date comes from `stet doc csv.Writer.for_people`.

### For the owner to decide
These follow README.md or NOTES.md, but could hurt somebody. I ran each. Ash and Birch each usually take 10.

1. **Under a ceiling, repeating an order can win cartons from a pharmacy that's short.** `ceiling 1; reserve 4; order Ash 10; order Birch 10; deliver A 8; order Ash 10; order Birch 10; urgent Ash 4; deliver B 19` sends Ash 12 and Birch 11. With one more `order Ash 10` before B, it's 14 and 9. Ash has then asked for twice its usual demand in that round, but by the ticket, what was cut doesn't count. Is that inflating, under SPEC.md and rule 3?
2. **Inflating in a good round takes stock from the next shortage.** `order Ash 100; order Birch 10; deliver A 40; order Ash 10; order Birch 10; deliver B 0` sends 30 and 10, and leaves Birch short of 10. If Ash first orders 10, each gets 20.
3. **Urgent requests can take everything.** With a full reserve of 4, and `urgent Ash 4` before each of 22 deliveries of 4, Ash gets 88 and Birch 0.
4. **One carton can clear a whole advance.** `reserve 10; deliver A 10; order Ash 10; advance Ash 10; deliver B 11` prints a `repay` of 10, though nothing was withheld.
5. **Recalling an advance that was cleared like that gives a credit.** `reserve 4; deliver A 4; order Ash 10; order Birch 10; advance Ash 4; deliver B 20; recall A` leaves Ash a credit of 4, though it never gave up a carton.
6. **With a reserve, a round that fills every order still leaves rounding debts.** After `reserve 1; deliver A 1; order Ash 10; order Birch 10; deliver B 20`, both have all 10, but Birch is owed 0.50. It gets the next spare carton, which would have been Ash's.
7. **Repeating a ceiling silently cancels recalled cartons.** `ceiling 1; order Ash 10; deliver A 10; order Ash 10; recall A; ceiling 1` leaves 10 on order, not 20.
8. **A recall revives a canceled order.** `order Ash 10; deliver A 5; cancel Ash; recall A; deliver B 5` sends B to Ash.
9. **Stock waits for a delivery.** `deliver A 50; order Ash 10` holds all 50 while Ash is short, with no reserve. Rule 5 only holds just after a delivery.
10. **`cancel Ash#2` cancels Ash,** with no warning.
11. **A turn can take a long time.** Beside a pharmacy that orders its usual 100, with 1 carton in each round, one that usually takes 1 waits until round 51.

### What else I tried, without finding a bug
- 3,000 random histories, with every kind of event, up to 8 pharmacies and usual demands up to 2^63 - 1. The rows of `allocate` and `statement`, and `replay`'s totals and rounds of divergence, all matched a model of the rules that I wrote in Python. So bug 1 isn't one that a model of those rules would show.
- 300 shortages with ceilings, advances and recalls, against copies with larger orders. No share changed. The example in NOTES.md's open question, and those under "When to lend", come out as written.
- Names with commas, quotes, formulas, keywords and other scripts. Odd numbers and line endings, a file that's empty or not UTF-8, a folder, a pipe, a full disk, running through a link, and a stray backorders.py in the working folder.
- Large files, through `replay`: a year for 5,000 pharmacies (49 s, 385 MB), 300,000 pharmacies (14 s), 100,000 lots that are all recalled (8 s), and 20,000 ceilings (3 s). Small deliveries are slow in a large book: 2,000 of 2 cartons, among 5,000 pharmacies, took a minute.
