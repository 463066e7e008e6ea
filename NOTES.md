# Notes

## Open questions
- The spec has junctions "that flip coins", but a junction has four exits. Here a junction flips two
  fair coins for each marble, so that each exit is equally likely, and both runs use one design.
- The spec doesn't say whether 0 is a proportion. Here it is: that cup is listed and stays empty.
- The spec wants "memory that doesn't grow with the marble count". Here it has a ceiling, but it rises
  until about ten million marbles: from 2 to 3 MB for 250 cups, and from 2 to 7.5 MB for some designs
  with 1,000. Is that enough? Rolling the coins one marble at a time would keep it flat, but be slower.
- The spec doesn't ask for the fewest junctions, and the design doesn't always have them. 2:3 gets
  three, though two are exact if their exits are in the right order: B, A, B and the second junction,
  which has A, B, A and the top. Should it search for such designs?

## Rules that must always hold
1. Every marble ends in exactly one cup. None is lost, counted twice or left circling.
2. With rotors, the cups hold precisely the proportions that I asked for, whenever the number of
   marbles delivered is a multiple of the proportions' sum.
3. With rotors, no junction's exits ever differ in use by more than one.
4. The drawing shows the run that was simulated: a tree of junctions with four exits each.
5. The comparison is fair. The coins give each cup its share on average, and the chart never misses
   a moment at which either run strayed further.
6. Ten million marbles through a few hundred junctions take seconds, and memory doesn't grow with the
   number of marbles: a billion take no more than a hundred million, give or take noise.
7. A seed gives the same report on any processor and any number of cores.

## Other rules
- A marble that goes back to the top is launched again at once, and counts only when it lands.
- Every rotor starts at its first exit, which is the highest in the drawing, and works downward.
- The design is made for the proportions in lowest terms, so 50:30:10 gets the same one as 5:3:1.
- There's always at least one junction, even for a single cup.
- A stray is the number of marbles by which one cup is above or below its ideal share of those
  delivered. The chart shows the furthest so far, so its lines never fall.
- On the chart, a label of a million or more is shortened, as in 1M.
- In the tables, a number without decimals is exact. Any other is rounded to two places, so "+0.00"
  is a near miss.
- The heading gives the number of cups if the proportions would take more than 40 characters.
- A bad command line exits with 2, and prints nothing on standard output.
