# Notes

## Open questions
None.

## Rules that must always hold
1. A recommended setting is a whole step on the dial, and never aims below the labeled amount plus
   the plant's margin, or plus its product's own. If the dial can't reach that, I'm told so, and get
   no setting.
2. A starting setting gives away no more product than it has to.
3. I'm never told to correct a difference that's within normal scatter.
4. A nozzle that's short by more than normal scatter is never left alone. With two steady nozzles
   sampled, reweighing an erratic one never hides their shortfall.
5. Replacing a nozzle resets what was learned about that nozzle, and nothing else.
6. A nozzle's bias, a product's flow and the temperature aren't mistaken for one another.
7. A record that can't be right is refused with its file and line, and never silently skipped.
8. A start always has a warning unless three nozzles have measured its product, three have measured it
   that warm and three that cold, to within 2 °C, and its nozzle has been weighed since any service.
9. A warning changes no estimate and no setting.
10. I'm never told to correct a nozzle by a sample taken before another batch's sample, or before work
    that changed that nozzle.
11. Running a batch of one product, after the others, never changes another product's own temperature
    effect.
12. A product's margin changes nothing that's learned, and no other product's advice.

## Other rules

### Settings and corrections
- The fill is proportional to the dial.
- Starting settings have no allowance beyond the margin. A doubtful one gets a warning instead.
- A nozzle that weighs a little under the target, but within normal scatter, is left alone. "Never aim
  below" applies to every setting that the command tells someone to dial.
- An overfill is cut only if one step less would still reach the target with normal scatter taken off
  the average. The cut stops a third of that scatter short. A raise has no limit.
- A nozzle that isn't judged, because it has been worked on or another batch has run since, doesn't cause
  exit code 1. If both apply, its row tells of the work.

### Scatter
- Normal scatter is three standard errors of that sample's average, and never less than one bottle's
  standard deviation. The deviation is the larger of the learned one and the sample's own, so one
  wild bottle asks for a reweigh and not for a correction. A reweigh is also asked for whenever it's
  only the sample's own deviation that excuses a difference.
- A bottle's deviation is taken as 0.5% until it has been learned. No sample counts as scattering by
  less than half of the scale's step.
- A product's scatter comes from the middle of its samples in each batch, and is never more than most of
  the sampled nozzles have shown. A nozzle that scatters twice as much as a typical one in the batch
  counts by its first sample alone, and reweighing doesn't take it off the list for servicing. Once it's
  listed, it counts only in a batch where three nozzles show their scatter.
- If half or more of a batch's nozzles show no scatter, having only single bottles, the rest teach the
  product's scatter by their first samples alone.
- Single bottles teach about scatter only when at least four nozzles are sampled repeatedly in a
  batch, at about the same times.
- A nozzle is listed for servicing when it has lately scattered twice as much as a typical one does
  on the same products. Wear that all twelve share ends up as the product's scatter, but they may be
  listed until it has. If all go at once from bottles 0.4 g apart to 6 g apart, after three to five
  sound batches, all are listed from the second such batch to at least the tenth, and none by the
  fifteenth. After ten sound batches, none is listed at all.

### Biases and flows
- A nozzle or a product counts as learned once its estimate is sure, which means a standard deviation
  of at most 1%. That takes a batch with a learned product or a good sample from a learned nozzle,
  since otherwise a bias can't be told from the flow. So one nozzle to a batch teaches very slowly.
- Biases are measured from the average of the nozzles in the line's first sure batch, so sample all
  twelve in it. If all twelve are new, and are sampled on a new product or at an untried temperature,
  their average becomes the standard. Each product is then measured afresh, with a warning till then.
- `serviced` clears a nozzle's scatter. `inspected` changes nothing.
- A sample with the same time as a replacement or a service counts as before it. A nozzle's earlier
  samples are then not judged. They're taken to be sound, and still count toward the product, the
  temperature and the other nozzles, even if it's sampled again in that batch. Its later samples in that
  batch teach about itself, about scatter and about warming, but not about the product's flow.
- A batch is learned from once, with all of its samples, even if another batch's rows come between
  them. Batches are taken in the order of their middle samples.

### Odd batches and samples
- A batch that's far from its product's history moves the estimate only a little, and its starts carry
  a warning, until the next one agrees. A second odd batch that's unlike the first confirms nothing,
  and nor does one that's too vague to make the estimate sure. "Far" is four standard deviations,
  which for a flow is 2% to 3%. A smaller change is followed over several batches, with no warning.
- The same goes for a nozzle, unless it has several samples in the batch that agree, and two other
  nozzles, or one and the product's history, agree on how the batch ran.
- A nozzle or a product also counts as odd if its last samples in a batch are far from what was
  learned, as after a change partway through. It gets the same warning until the next batch.
- An odd batch can make every sampled nozzle's latest sample unusual too. Those nozzles' starts then say
  so on every product, until they're weighed again.

### Temperature
- A product's own effect begins from the one that it's borrowing at that time. It's learned from that
  product's batches, including the earlier ones, and from warming or cooling within them that three
  nozzles, or most of those sampled, have seen. It compounds by the degree.
- One odd batch or mistyped temperature leaves a well-known effect nearly as it was, though less sure.
  Two batches that miss it the same way make it unsure enough for the next ones to settle it.
- A product without its own effect, even a new one, borrows the median of the others' own effects as they
  now stand, or 0 if there are none. With an even count, that's halfway between the middle two percentages.
- A product keeps its effect and its tried temperatures even when it's measured afresh.
- `--estimates` says whether an effect is borrowed, and how well an own one is known.

### Warnings
- A start gets one warning about its product and one about each nozzle, which are the first that apply in
  README.md's tables. The checks of the density and the temperature come as well, in that order, and the
  current batch gets those two alone.
- The three nozzles that measure a product are counted by number, over all of its batches since it was
  new or measured afresh.
- "Little is known" goes by the doubt in the effect, between the start's temperature and the `At` of
  `--estimates`. For a borrowed effect that's 1% a degree, so the warning comes at over half a degree.
- A batch whose samples are far from its planned temperature casts doubt on its product however long
  ago it ran, and wherever it's listed. The last such batch in batches.csv is named, whatever `--at` says.
- An overhaul is ten or more different nozzles that were serviced or replaced at or after the time of the
  product's latest sample, with at least one serviced.
- A nozzle's last sample is also unusual if its average is over 3% from the weight that the estimates now
  expect at its setting, density and temperature.
- A sample calls for its setting times the target, divided by its average. A RAISE or LOWER asks for a
  check of the dial if that's over 5% and over one step from the start that `--next` would give that
  nozzle, for the same batch at the sample's own temperature. With no such start, it doesn't ask.

### Records and options
- Besides malformed cells and unknown or repeated names, these are refused: a weight under a fifth of
  its target or over five times it, a setting above the dial, two samples from a nozzle at the same
  time, samples from two batches at the same time, a time more than a day in the future, and anything
  under a blank heading in samples.csv.
- A margin is from 0 to 100, with up to two decimals and no `%`. A blank cell in products.csv means the
  plant's, and one that can't be used is refused even if its product has no batch. The target's line shows
  the margin that was used.
- A product's margin isn't dated, so its old weights are checked against today's target too. A change
  of margin can get one refused, if it was already near a fifth of the target or five times it. Like
  any bad record, that stops all advice and `--estimates` until it's mended.
- Batches may overlap. So a row with the wrong batch's name isn't refused unless another batch has a
  row at that very time, and a mistyped past date isn't either.
- A weight may have a decimal comma in any sheet, so a quoted `204,190` is one bottle and not two.
- Names, actions and units may be in any case, and an hour may have one digit.
- `--at` takes -20 to 150, with up to two decimals after a point or a comma, and refuses a third even if
  it's 0. Neither it nor `--next` goes with `--estimates`.
