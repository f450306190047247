# Reviews

## 2027-01-08, of 1ab4074
Two bugs. In the inputs below, `;` separates lines.

### Bugs, worst first
**1. With `ceiling 1` and a reserve, a small pharmacy loses nearly half of its share, and isn't owed it.**

    {
      printf 'pharmacy Big 9\npharmacy Small 1\nceiling 1\nreserve 1\ndeliver L0 1\n'
      for i in $(seq 100); do printf 'order Big 9\norder Small 1\ndeliver L%s 9\n' $i; done
    } > tmp/events
    tmp/main statement tmp/events

- **Right answer:** Big is sent 810 and Small 90, give or take one. Both are waiting for exactly their usual demand at each of the 100 deliveries, which brings 90% of it. README.md says that each then stays within n - 1 cartons of its proportion, "with or without a reserve", and SPEC.md's purpose is that small pharmacies get their turn.
- **What it did:** `Big,9,848,0,0,0,-0.40` and `Small,1,52,1,1,0,0.40`. Small is 38 cartons behind, and its statement says that it's owed 0.40. The loss keeps growing: after 1,000 rounds, it has 502 instead of 900.
- It gives 810 and 90 with no reserve, with no ceiling, or with `ceiling 2`. With no ceiling, but `cancel Small` before each of Small's orders, it gives 848 and 52 again.
- Take the made-up shortage's six usual demands, `ceiling 1`, a full reserve of 6, and 52 deliveries of 60. The smallest pharmacy gets 32 instead of 38, and the next 73 instead of 76.

**2. A name that a spreadsheet reads as a date gets no `'`.** This one is minor.

- **Input:** `pharmacy MAR12 2; order MAR12 2; deliver JAN08 1; deliver Jan-08 1`, to `allocate` or `statement`.
- **Right answer:** `'MAR12`, `'JAN08` and `'Jan-08`. NOTES.md promises the `'` for a name that a spreadsheet would change, and `01-08` gets one. A lot's name has to stay as it is, to be found in a recall.
- **What it did:** `1,send,JAN08,MAR12,1` and `2,send,Jan-08,MAR12,1`, and a bare `MAR12` in the statement. I opened no spreadsheet. That such a code is read as a date comes from `stet doc csv.Writer.for_people`.

### For the owner to decide
These follow README.md or NOTES.md, but could hurt somebody. I ran each. Ash and Birch each usually take 10.

1. **Under a ceiling, repeating an order can win cartons from a pharmacy that's short.** `ceiling 1; reserve 4; order Ash 10; order Birch 10; deliver A 8; order Ash 10; order Birch 10; urgent Ash 4; deliver B 19` sends Ash 12 and Birch 11. With one more `order Ash 10` before B, it's 14 and 9. Ash has then asked for twice its usual demand in that round, but by the ticket, what was cut doesn't count. Is that inflating, under SPEC.md and rule 3?
2. **Inflating in a good round takes stock from the next shortage.** `order Ash 100; order Birch 10; deliver A 40; order Ash 10; order Birch 10; deliver B 0` sends 30 and 10, and leaves Birch short of 10. If Ash first orders 10, each gets 20.
3. **Urgent requests can take everything.** With a full reserve of 4, and `urgent Ash 4` before each of 22 deliveries of 4, Ash gets 88 and Birch 0.
4. **One carton can clear a whole advance.** `reserve 10; deliver A 10; order Ash 10; advance Ash 10; deliver B 11` prints a `repay` of 10, though nothing was withheld.
5. **Recalling an advance that was cleared like that gives a credit.** `reserve 4; deliver A 4; order Ash 10; order Birch 10; advance Ash 4; deliver B 20; recall A` leaves Ash a credit of 4, though it never gave up a carton.
6. **With a reserve, a round that fills every order still leaves rounding debts.** After `reserve 1; deliver A 1; order Ash 10; order Birch 10; deliver B 20`, both have all 10, but Birch is owed 0.50. It gets the next spare carton, which would have been Ash's.
7. **Repeating a ceiling silently cancels recalled cartons.** `ceiling 1; order Ash 10; deliver A 10; order Ash 10; recall A; ceiling 1` leaves 10 on order, not 20.
8. **A recall revives a canceled order.** `order Ash 10; deliver A 5; cancel Ash; recall A; deliver B 5` sends B to Ash.
9. **Stock waits for a delivery.** `deliver A 50; order Ash 10` holds all 50 while Ash is short, with no reserve. Rule 5 only holds just after a delivery.
10. **`cancel Ash#2` cancels Ash,** with no warning.
11. **A turn can take a long time.** Beside a pharmacy that orders its usual 100, with 1 carton in each round, one that usually takes 1 waits until round 51.

### What else I tried, without finding a bug
- 3,000 random histories, with every kind of event, up to 8 pharmacies and usual demands up to 2^63 - 1. The rows of `allocate` and `statement`, and `replay`'s totals and rounds of divergence, all matched a model of the rules that I wrote in Python. So bug 1 isn't one that a model of those rules would show.
- 300 shortages with ceilings, advances and recalls, against copies with larger orders. No share changed. The example in NOTES.md's open question, and those under "When to lend", come out as written.
- Names with commas, quotes, formulas, keywords and other scripts. Odd numbers and line endings, a file that's empty or not UTF-8, a folder, a pipe, a full disk, running through a link, and a stray backorders.py in the working folder.
- Large files, through `replay`: a year for 5,000 pharmacies (49 s, 385 MB), 300,000 pharmacies (14 s), 100,000 lots that are all recalled (8 s), and 20,000 ceilings (3 s). Small deliveries are slow in a large book: 2,000 of 2 cartons, among 5,000 pharmacies, took a minute.

## 2027-01-08, a second review, of db631d1
One new bug, and two more ways to meet bug 1 above. The code hasn't changed since that review.

### The bug
**Under `ceiling 1`, with uneven deliveries, a borrower gets 900 cartons and its equal 500, and it owes nothing.**

    {
      printf 'pharmacy Ash 10\npharmacy Birch 10\nceiling 1\nreserve 9\ndeliver S 9\n'
      for i in $(seq 50); do
        printf 'order Ash 10\norder Birch 10\nadvance Ash 9\ndeliver A%s 9\n' $i
        printf 'order Ash 10\norder Birch 10\ndeliver B%s 19\n' $i
      done
    } > tmp/events
    tmp/main statement tmp/events

- **Right answer:** about 700 each, with Ash ahead only by what it still owes, which is at most 10. Both order their usual demand in every round, and each of those deliveries leaves somebody short, so none forgives an advance. README.md says that an advance brings cartons sooner, and that `urgent` is for getting more than one's share. In its example, the borrower "still owes the difference".
- **What it did:** `Ash,10,900,1,1,0,0.50` and `Birch,10,500,0,0,0,-0.50`. `allocate` shows all 450 advanced cartons as repaid. With `urgent` it's 925 and 475, so lending is nearly free. After 1,000 rounds it's 9,000 and 5,000, and after just two it's 18 and 10.
- It gives 700 each without the advances, with `ceiling 2`, or with no ceiling.
- The rows follow the steps for repaying in NOTES.md, which come from the owner's ticket (eacf240), written before there were ceilings. So the written rules conflict here, and the owner should see whichever one changes.

### Bug 1 above reaches further
In both cases, begin with `pharmacy Big 9; pharmacy Small 1; ceiling 1`, and give each lot a new name. The fair totals are 810 and 90, which `ceiling 2` gives. The statement says that Small is owed only 0.40.

- **It needs no reserve,** though README.md's warning names one. Repeat `order Big 9; order Small 1; deliver A 1; deliver B 8` 100 times, as when a week's supply comes in two parts. Big gets 848 and Small 52.
- **It needs no second lot, if somebody borrows.** After `reserve 1000; deliver S 1000`, repeat `order Big 9; order Small 1; advance Big 2; deliver L 9` 100 times. Every carton comes from S, and Big gets 825 and Small 75, with no advance left owing. Without the advances it's 810 and 90.

### For the owner to decide
These break no written rule, but could hurt somebody. I ran each. Ash and Birch each usually take 10.

1. **One urgent request can take several rounds' demand.** After three rounds of `order Ash 10` with nothing sent, `urgent Ash 30` takes all of a reserve of 30. NOTES.md's "never goes beyond usual demand" could be read as a limit of 10.
2. **An urgent request with no order behind it vanishes.** `reserve 4; deliver A 4; urgent Ash 4` sends nothing, leaves nothing on order, and gives no row or warning.
3. **A borrower that repaid a recalled advance stays behind, unless it borrows again.** `reserve 10; deliver A 10; order Ash 10; order Birch 10; advance Ash 10; reserve 0; deliver B 0; order Ash 10; order Birch 10; deliver C 20; recall A` leaves Ash with 5 cartons and Birch with 15. In the next round, 20 are split 10 and 10, despite Ash's credit of 10.
4. **`replay < events` ignores the events.** It prints the made-up shortage and exits with 0, and nothing in the output says that the figures are made up.
5. **A file that's cut short can pass.** If `deliver A 12` loses its last digit and its line ending, 1 carton is divided, with no warning.
6. **Names that look the same can be two pharmacies.** `Zoë` can be added twice, once with a combining accent. Also, the CSV has no byte-order mark, without which Excel garbles such letters, says `stet doc csv.Writer.for_people`. I opened no spreadsheet.

### What else I tried, without finding a bug
- 3,000 shortages of 200 rounds, judged against plain proportion, not against a model of the rules. With `ceiling 2`, `ceiling 3` or none, nobody ended a carton behind, with or without a reserve. Beside a steady borrower, the most was 4.3 cartons, while the borrower still owed 25.
- 500 random histories. Adding lines, even new pharmacies, never changed an earlier row of `allocate`. Recalling every lot, forwards or backwards, brought every total, advance and fraction back to zero.
- Killing the Python process in mid-run, and a missing main.foreign. Both fail with a message and print no result. Also an empty environment, a wrong PYTHONHOME, closed standard streams, 20 runs at once, wrong command lines, a file joined to itself, and the program piped into itself.
- Large files, through all three commands, with `--rounds`: a name of 20 MB (under 1 s), 100,000 held lots released at once (2 s), usual demands from 1 to 2^61 among 20,000 pharmacies (under 1 s), and a year for 1,000 with a ceiling, advances and cancellations (7 s). A statement for a million pharmacies took 15 s.
