# Notes

## Open questions
None.

## Rules that must always hold
1. Every marble ends in exactly one cup. None is lost, counted twice or left circling.
2. With rotors, the cups hold precisely the requested proportions, whenever the number of marbles
   delivered is a multiple of the proportions' sum in lowest terms. This outranks using the spare
   outlets.
3. With rotors, no junction's exits ever differ in use by more than one.
4. The drawing shows the run that was simulated: a tree of junctions with four exits each. Its "back to
   top" outlets add up to just the share that the report says goes back.
5. The comparison is fair. The coins give each cup its share on average, and the chart never misses
   a moment at which any run strayed further.
6. Ten million marbles through a few hundred junctions take seconds, in one run or in a thousand.
   Memory may grow with the runs, but not with the marbles. It levels off at a ceiling, by about ten
   million in a run: a billion take no more than a hundred million, give or take noise. With `--runs`,
   a billion in all may take up to about 1 MB more.
7. The seed that a report prints repeats that report exactly, on any processor and any number of cores.
8. With `--runs`, every figure for the coins is what running each seed alone and working it out by hand
   would give. No run is left out or counted twice, and none ever strayed outside the chart's range.
9. No design sends a larger share of its launches back, or has a longer way down, than it would with
   its parts in lowest terms and not multiplied.
10. "Chance can beat taking turns for a while" appears just when the printed row "at their furthest"
    has more runs under "less than the rotors" than under "further". So a draw doesn't get it, nor
    does a single run.

## Other rules
- A cup whose proportion is 0 is listed, and stays empty.
- There's always at least one junction. A lone cup gets all four of its exits.
- Every rotor starts at its first exit, which is the highest in the drawing, and works downward.
- If the largest multiplier would leave the rotors inexact, no smaller one is tried.
- Multiplying the parts may make the rotors stray further between multiples of the sum, as it does
  for 21:11.
- The heading and the table of cups give the parts as they were typed. If they'd take more than 40
  characters, the heading gives the number of cups instead.
- In the tables, a number without decimals is exact. Any other is rounded to two places, so "+0.00"
  is a near miss.
- On the chart, a label is shortened only if that loses nothing, as in 1M. So 1,500,000 stays in full.
- On the chart, a dot never hides an o, an x or a *.
- Coin runs are ranked and scored by their exact strays, so two that are printed alike may not tie.
- Of an even number of runs or strays, the median is the earlier of the two in the middle.
- A fresh seed is equally likely to be any number below its limit, and `--runs 1` has the limit for
  one run. Later runs' seeds may pass the limit.
- A whole number outside an option's range is told that range whatever its length and sign. The message
  that says "billion" is for `-n` and `--runs` that are each allowed, but are too many together.
- A seed is typed without a sign. `+5` and `-0` are refused, but aren't told the range, as they're in it.
- A bad command line exits with 2, and prints nothing on standard output.
