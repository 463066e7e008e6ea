# Notes

## Open questions
None.

## Rules that must always hold
1. Every marble ends in exactly one cup. None is lost, counted twice or left circling.
2. With rotors, the cups hold precisely the proportions that I asked for, whenever the number of
   marbles delivered is a multiple of the proportions' sum in lowest terms. This outranks using the
   spare outlets.
3. With rotors, no junction's exits ever differ in use by more than one.
4. The drawing shows the run that was simulated: a tree of junctions with four exits each.
5. The comparison is fair. The coins give each cup its share on average, and the chart never misses
   a moment at which any run strayed further.
6. Ten million marbles through a few hundred junctions take seconds, in one run or in a thousand.
   Memory may grow with the runs, but not with the marbles. It levels off at a ceiling, by about ten
   million in a run: a billion take no more than a hundred million, give or take noise. With `--runs`,
   a billion in all may take up to about 1 MB more.
7. A seed gives the same report on any processor and any number of cores.
8. With `--runs`, every figure for the coins is what I'd get by running each seed alone and working it
   out by hand. No run is left out or counted twice, and none ever strayed outside the chart's range.
9. No design sends a larger share of its launches back, or has a longer way down, than it would with
   its parts in lowest terms and not multiplied.
10. The share that the report says goes back is just what the drawing's "back to top" outlets add up to.
11. The seed that the report prints repeats that report exactly.
12. A typed seed keeps the design, figures and chart that it gives today.
13. "Chance can beat taking turns for a while" appears just when the printed row "at their furthest"
    has more runs under "less than the rotors" than under "further". So a draw doesn't get it, nor
    does a single run.

## Other rules
- A junction flips two fair coins for each marble, so that each of its four exits is equally likely.
- 0 is a proportion. That cup is listed and stays empty.
- There's no search for the smallest exact design. 2:3 gets three junctions, though two can do it.
- A marble that goes back to the top is launched again at once, and counts only when it lands.
- Every rotor starts at its first exit, which is the highest in the drawing, and works downward.
- The design is made for the proportions in lowest terms, so 50:30:10 gets the same one as 5:3:1.
- The shares are in the coarsest of quarters, sixteenths and so on that fit the sum in lowest terms.
  The parts are multiplied by the largest whole number with which they still fit, unless the rotors
  would then miss the proportions at some multiple of that sum. In that case they aren't multiplied,
  and no smaller multiplier is tried.
- Multiplying the parts may make the rotors stray further between those multiples, as it does for 21:11.
- The heading and the table of cups give the parts as they were typed.
- There's always at least one junction. A lone cup gets all four of its exits.
- A stray is the number of marbles by which one cup is above or below its ideal share of those
  delivered. The chart shows the furthest so far, so its lines never fall.
- On the chart, a label is shortened only if that loses nothing, as in 1M. So 1,500,000 stays in full.
- In the tables, a number without decimals is exact. Any other is rounded to two places, so "+0.00"
  is a near miss.
- The heading gives the number of cups if the proportions would take more than 40 characters.
- A fresh seed is equally likely to be any number below its limit. That's a million for one run, even
  with `--runs 1`, and a billion for more. Later runs' seeds may pass the limit.
- Coin runs are ranked and scored by their exact strays, so two that are printed alike may not tie.
  Those that do tie stay in the order in which they were run, even where the seed goes round to 0.
- Of an even number of runs or strays, the median is the earlier of the two in the middle.
- The stray at the last marble is that of the cup that's furthest from its ideal then, above or below.
- The chart's scale fits the highest stray of any run. A dot never hides an o, an x or a *.
- Any whole number outside the range of `-n`, `--runs` or `--seed` is told that range, whatever its
  length and sign. The message that says "billion" is for two that are each allowed, but are too many
  together.
- A seed is typed without a sign. `+5` and `-0` are refused, but aren't told the range, as they're in it.
- A bad command line exits with 2, and prints nothing on standard output.
