# Reviews

## 2027-01-09, at a44e07f
Two bugs were found, and neither is in the products' margins. Both were seen in the built program.

Unless a case says otherwise, plant.csv is `2,999,0.1`, the products are `A,200,g,0.4` and
`B,200,g,0.4`, and maintenance.csv has no rows. So the target is 204 g. Batches have density 1 and
run at 25 °C. A *round* is a sample from each of the twelve nozzles, at setting 510 and 25 °C, with
weights `203.6 204.0 204.4`.

### Bug 1: a nozzle that fails after an interruption starts 10% short, with no warning
Input: the batches are `L1,A`, `L2,B` and `L3,A`. These rounds are all on one day:

| Time | Batch | Weights |
|-|-|-|
| 08:00 | L1 | as usual |
| 09:00 | L1 | as usual |
| 10:00 | L2 | as usual |
| 11:00 | L1 | as usual, but nozzle 5 has `183.2 183.6 184.0` |

Right answer: nozzle 5's start for L3 has a warning, or is about 567. Its latest sample is 10% short,
and it hasn't been weighed since. NOTES.md allows batches to overlap, and says that a nozzle whose last
samples in a batch are far off has a warning until the next batch. L2 was sampled before the change,
so it can't show that the change is over. Without L2's rows, the start does have a warning.

The program printed a plain start that would fill 184 g into a 200 g bottle, and exited 0. The same
report tells the operator to raise that nozzle:

    Next batch: L3, A, at 25 °C
         5      511  204.38 g
    Current batch: L1, A, last sampled 2025-01-01 11:00
         5      510  183.60 g  -20.40 g  ±0.85 g  RAISE to 567 (+57), and find out why it's so short (…)

It also happens after five ordinary batches, and with a second short round at 12:00. And if all three
batches are of A, and the whole line is 10% short in the last round, the product gets no warning.

### Bug 2: reweighing an erratic nozzle, as advised, hides another nozzle's shortfall
Input: one batch, `L1,A`, with these samples:

    2025-01-01 08:00,L1,1,510,25,195.6 196.0 196.4
    2025-01-01 08:00,L1,2,510,25,203.6 204.0 204.4
    2025-01-01 08:00,L1,9,510,25,198.0 204.0 210.0
    2025-01-01 08:05,L1,9,510,25,198.0 204.0 210.0
    2025-01-01 08:10,L1,9,510,25,198.0 204.0 210.0

Right answer: nozzle 1 gets `RAISE to 531`, and nozzle 9 is listed for servicing. Nozzle 1 is 8 g
under the target and 4 g under the label, and its bottles, like nozzle 2's, agree to 0.4 g. Nozzle 9
scatters 15 times as much as they do. See rule 4 and the rule for servicing in NOTES.md, and README.md's
"a wild bottle doesn't hide a shortfall, its own or another nozzle's". With just the first three rows,
the program gives that answer, and asks for nozzle 9 to be weighed again.

Once that has been done twice, it withdraws both, and exits 0:

         1      510  196.00 g  -8.00 g   ±8.40 g  leave
         2      510  204.00 g  +0.00 g   ±8.40 g  leave
         9      510  204.00 g  +0.00 g  ±10.39 g  leave
    Servicing: none is called for.

A new product on a line with five ordinary batches does the same. If all twelve nozzles were sampled,
ten reweighs do it. On a product with five ordinary batches of its own, twelve reweighs widen nozzle
1's normal scatter from ±0.84 g to ±2.01 g, so a shortfall of 2 g goes from RAISE to `leave`.

### For the owner to decide
README.md or NOTES.md names each of these gaps. They were tried, and could hurt a user.
- **A new nozzle's first sample is believed.** With its setting typed as 450 for 510, its next start is
  451, which is 12% short. There's no warning, and no check of the dial.
- **A product's first density isn't checked.** With 0.9 typed for 1 on a 200 ml product, and copied
  down, good bottles get LOWER, and the next start is 10% short with no warning.
- **Two nozzles that fail alike outvote a third.** On a new product, with two of the three 10% heavy,
  the sound nozzles start 9% short with no warning.
- **An early mistyped temperature is believed.** With an effect of 0.5% a degree, a batch at 25 °C and
  then one at 30 typed as 20, a start at 20 °C is 498 for 523. That's 5% short, with no warning.
- **One bottle from each nozzle in each batch never teaches scatter.** On a well-set line whose bottles
  vary by 1.5%, 64 of 240 checks advised a change, in batches 21 to 40. Nothing says that the figure for
  normal scatter is still a guess.
- **A wrong batch name makes that batch current.** One such row got a good nozzle `LOWER to 485`, by
  another product's target.
- **Twelve nozzles that wear alike aren't listed,** even at 15 times their old scatter. Normal scatter
  grew from under ±1 g to ±18 g, with no remark.
- **A product's margin below the plant's isn't used.** With 1% and the plant's 2%, the target is 204 g.
  This is the open question in NOTES.md.
- **One product's margin can stop every product's advice.** B had an old bottle of 45 g. Giving B a
  margin of 15% gets that row refused, with exit 2, though the next and the current batch are of A.
- **A misspelled heading is ignored.** A column `margin` with 6 leaves the product at the plant's 2%.

These are smaller, and aren't written down:
- The servicing figure understates a bad nozzle. At 15 times the others' scatter for twenty batches,
  it's said to scatter `3.9 times as much`.
- In a sheet that's typed by hand, a ditto mark (`"`) as the `note` of two rows in turn drops the second
  row silently. That's valid CSV for one long note.
- In a sheet saved as Windows-1252, `’`, `–` and `™` in a name print as `�`, and the name doesn't match
  the same one in a UTF-8 sheet. That mismatch is refused with its line.

### Also tried, with nothing found
- Margins at their limits, malformed and in both kinds of sheet. Repeated columns, short rows, byte
  order marks, CRLF, tabs, UTF-16, and odd times, weights and names.
- A sheet cut short, rows pasted twice, a folder reached by a link, and a full disk for the output.
- 600 drawn plants. A margin changed no estimate and no other product's advice, and gave the advice that
  it would in plant.csv. `--at` matched an edit of batches.csv, and the rows' order didn't matter.
- 30,000 drawn histories with known answers and no typos, among them warming, few nozzles and
  maintenance. Every start with no warning was within 2% of its target.
- 20,000 plants with extreme or senseless numbers. None crashed it.
- Ten years of records took 0.4 s. The same 480,000 samples' worth in one batch took under 4 s.

## 2027-01-09, second review, at 559fbba
Four more bugs were found, and each was seen in the built program. The code is as it was for the review
above, so bugs 1 and 2 are still open. The cases use that review's plant, products and *round*. Each
batch has a day of its own, and an *ordinary* batch has one round at 08:00. Every case exits 0.

### Bug 3: after the whole line is serviced, other products start 5% short with no warning
Input: the batches are `L1,A`, `L2,B`, `L3,A` and `L4,B`, and the first two are ordinary. All twelve
nozzles are `serviced` at 09:00 on L2's day. In L3's round, every nozzle has `193.6 194.0 194.4`.

Right answer: L4's starts have a warning, or are about 537. Every bottle weighed since the service has
been 5% short, and the service is on record. See rule 6 in NOTES.md, and README.md's "a start with no
warning can be trusted". With `replaced` for `serviced` after six ordinary batches, the starts are 533.

The program printed twelve plain starts that would fill 194 g into a 200 g bottle:

    Next batch: L4, B, at 25 °C
         1      510  204.00 g

A longer history does the same. After six such batches of A, B still has no warning, and `--estimates`
shows every bias as +0.00%, and A's flow as 5% lower.

With no maintenance, it can also cut a sound nozzle. After ordinary batches of A, B, A, B, A and B, give
a batch of A two rounds in which nozzles 1 to 7 have `193.6 194.0 194.4`. Nozzle 12 has averaged 204 g
at 510 in every sample of both products, but its start for B is 485, with no warning.

### Bug 4: a nozzle that's short and uneven starts 10% short with no warning, batch after batch
Input: five ordinary batches of A, and a sixth in which nozzle 5 has `174.0 184.0 194.0`. The next
batch is of A.

Right answer: nozzle 5's start has a warning, or is about 566. All three bottles are under the label,
and the same report says `RAISE to 566 (+56), and find out why it's so short`. With `183.6 184.0 184.4`,
which has the same average, the start does have a warning. So the worse nozzle gets less notice.

The program printed `5  511  204.38 g`, with no remark, and `Servicing: none is called for.`

If each later batch has that same sample, the nozzle is listed for servicing from the second. But its
start is still a plain 511 after ten batches, and a plain 518 after forty. `192.0 196.0 200.0` does the
same at 4% short, and gets a plain 513 for 531 after ten. Reweighing the 10% case within its batch, as
the report asks, does bring the warning.

### Bug 5: one mistyped bottle hides its own nozzle's shortfall, even after a clean reweigh
Input: one batch, `L1,A`, with these samples. The first has 169 typed for 196, and gets `weigh again`.

    2025-01-01 08:00,L1,1,510,25,195.6 169.0 196.4
    2025-01-01 08:05,L1,1,510,25,195.6 196.0 196.4

Right answer: `RAISE to 531`, which is what it says without the typo. The reweigh is 4 g under the
label, and its bottles agree to 0.4 g. README.md says that "a wild bottle doesn't hide a shortfall, its
own or another nozzle's". Unlike bug 2, this takes just one wild bottle.

The program printed this, and no longer asks for a reweigh. It does list the nozzle for servicing.

         1      510  196.00 g  -8.00 g  ±8.80 g  leave

With all twelve sampled it hides less. If nozzle 1 has `202.1 220.5 202.9` and then `202.1 202.5 202.9`,
its normal scatter is ±1.91 g for ±0.88 g, and `RAISE to 514` becomes `leave`.

### Bug 6: with one bottle to a sample, half the line can go under the label and be left alone
Input: five ordinary batches of B, and then A's first batch. At 08:00 every nozzle has the one weight
`204.0`. At 09:00 nozzles 1 to 6 have `196.0`, and the rest have `204.0`. The next batch is of A.

Right answer: nozzles 1 to 6 get `RAISE to 531`, by rule 4. They're 8 g short, all alike, and an hour
earlier all twelve agreed. It does say RAISE if five nozzles drop, or seven.

The program took the drop for normal scatter, which thus excused it:

         1      510  196.00 g  -8.00 g  ±17.54 g  leave
    Servicing: none is called for.

Those nozzles' next starts are 516, which is 3% short, with no warning. Weights that vary by 0.2 g
give the same advice.

### More for the owner to decide
README.md or NOTES.md allows each of these. They were tried, and could hurt a user.
- **A wrong setting that's copied down is believed.** A learned nozzle has 450 typed for 510 in two
  rounds of a batch. The second row ends the warning, and its next start is 450, which is 12% short.
- **A late drop can pass for the temperature.** After five batches at 25 °C, the line drops 5% in a
  batch while the tank warms by 2 °C. The next start at 25 °C is a plain 511. If the drop lasts, that's
  5% short.
- **"Followed over several batches" can mean thirty.** On a product whose bottles vary by 1.5%, a nozzle
  drops 4%, and gets `RAISE to 531` in every batch. Its start is 520 after ten, and 527 after thirty,
  with no warning.

These aren't written down:
- **Wear that all twelve share is put down to the product that's running.** After 5% of wear over 100
  batches of A, B starts 5% short with no warning. A product's flow is trusted however old it is.
- **Bottles typed into the next cells are dropped silently,** if those columns have no heading. A row
  that ends `204.0,190.0,191.0`, under `weights,,`, counts as one good bottle and gets `leave`.
- On a line's first batch, with one bottle to a sample, a nozzle that drops once is listed for
  servicing. If seven drop, it's the five steady ones that are listed.
- A scale that's too coarse gets no remark. With 1 g steps on a 10 g product, starts with no warning
  were up to 3.4% short.
- An inch mark in a hand-typed note, as in `1/2" tip`, stops all advice. It's refused with its line.

### Also tried, with nothing found
- An operator who follows every start and correction, on 120 simulated lines of 14 batches, with fine and
  coarse dials and scales, and one or three bottles. Except on the scale above, no start without a warning
  was over 1.1% short, and under 1% of checks in the last six batches advised a change.
- Replacing 3 to 12 nozzles at once, or servicing 3 to 11, with a change in their fill.
- Thousands marks, unquoted decimal commas, separators in notes and headings, stray quotes, bare CRs, a
  repeated heading row, line numbers after a long note, ten ways to write a time, and look-alike names.
- A sheet that's empty, missing, a folder, a pipe or the program's own output. Each is refused.
- 5,000 products in 20,000 batches, 120,000 maintenance notes, and 100,000 bottles to a sample. Each
  took under half a second.
