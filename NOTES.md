# Notes

## Open questions
- The spec has junctions "that flip coins", but a junction has four exits. Here a junction flips two
  fair coins for each marble, so that each exit is equally likely, and both runs use one design.
- The spec doesn't say whether 0 is a proportion. Here it is: that cup is listed and stays empty.

## Rules that must always hold
1. Every marble ends in exactly one cup. None is lost, counted twice or left circling.
2. With rotors, the cups hold precisely the proportions that I asked for, whenever the number of
   marbles delivered is a multiple of the proportions' sum.
3. With rotors, no junction's exits ever differ in use by more than one.
4. The drawing shows the run that was simulated: a tree of junctions with four exits each.
5. The comparison is fair. The coins give each cup its share on average, and the chart never misses
   a moment at which either run strayed further.
6. Ten million marbles through a few hundred junctions take seconds, and more marbles need no more
   memory.
