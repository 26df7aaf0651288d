# Notes

## Open questions
- **Two of the spec's rules meet when a nozzle weighs a little under the target, but within normal
  scatter.** It's left alone, since those bottles don't show that it's short. "Never aim below"
  applies to every setting that the command tells someone to dial.
- **Is the fill proportional to the dial?** It's taken to be, as on a timed or a piston filler.
- **Is the margin a percentage of the label?** It's taken to be, and the same for every product.
- **Does temperature affect all products alike?** The spec names one effect, so one is learned.
- **Where are the estimates kept?** Each run works them out again from the plant's records, batch by
  batch, and saves nothing. So mending a typo or adding a late note mends the estimates too, but old
  rows have to stay in the sheets.

## Rules that must always hold
1. A recommended setting is a whole step on the dial, and never aims below the labeled amount plus
   the plant's margin. If the dial can't reach that, I'm told so, and get no setting.
2. A starting setting gives away no more product than it has to.
3. I'm never told to correct a difference that's within normal scatter.
4. A nozzle that's short by more than normal scatter is never left alone.
5. Replacing a nozzle resets what was learned about that nozzle, and nothing else.
6. A nozzle's bias, a product's flow and the temperature aren't mistaken for one another.
7. A record that can't be right is refused with its file and line, and never silently skipped.
