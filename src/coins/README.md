# How a run with coins is worked out

The answer is the one that rolling each marble in turn would give. But that's slow, so most launches are
only counted, on all cores. Counting gives the cups, and not the moment at which a cup strayed furthest.
So the few stretches that could hold such a moment are then rolled marble by marble.

`run` in src/coins.stet has a *survey* count the bulk of the launches, and a *roller* finish the last
few thousand marbles. A run shorter than that is only rolled.

## How the launches are cut up
Each of these is made of the next. A size is often given as an *order*, which stands for 2^order.

| Piece | What it is |
|-|-|
| wave | The chunks that are handed to the cores at once, up to 128. They're joined in order afterward. |
| chunk | Consecutive launches that one core counts. The flips can skip ahead to its start. |
| lane | An eighth of a chunk. The eight are counted side by side in vectors, a launch from each per *step*. |
| block | The part of a lane between two checks of the cups. |

A *bucket* is where a launch is counted, with a count for each lane. All the launches in a bucket left by
the same outlet, so a cup's buckets add up to its marbles.

## Three ways to count a chunk
They give the same counts for each outlet. tally.stet takes the first that suits the design.

| By | When | How |
|-|-|-|
| planes | Up to 8 levels and 48 junctions | It follows 64 launches at once, as the bits of a word. Each outlet has a bucket. |
| paths | Up to 8 levels | It works out each launch's bucket from its turns, by arithmetic. An outlet may have several. |
| the table | Any other design | It looks up the first 7 levels, and walks the rest. Each exit has a bucket. |

## Finding the furthest strays
1. After each block, a *gauge* looks at the cups, and bounds how far they could have strayed within it.
2. The survey joins the chunks end to end. That gives the exact stray after each, and a *ceiling* that no
   cup passed inside it.
3. A chunk whose ceiling is above the chart's next reading is a *suspect*. Most are cleared when a later
   chunk raises that reading.
4. Any other is counted again, and each of its lanes may become a smaller suspect. One that's too short
   to be worth counting is rolled.

## The modules
| Module | Its job |
|-|-|
| survey | Plans the waves, runs them and joins their chunks. |
| suspects | Keeps, clears and examines the suspects. |
| roller | Rolls launches one at a time, with a meter on every marble. |
| tally | Counts one chunk. It chooses the way and the size of the blocks, and has the loop for the table. |
| planes, paths | Count a chunk in those two ways. |
| outlets | Finds a launch's outlet by the table, for the tally and the roller. |
| buckets | Knows each bucket's cup, and shows the counts to the gauge after each block. |
| gauge | Bounds the cups' surpluses, and turns the bounds into ceilings. |
| chunk | Says where a chunk starts, and how long its lanes and blocks are. |
| flips | Makes the coin flips, and skips ahead in them. |
| model | Says what the claims mean by a run with coins. It isn't built into the program. |
| fairness | Proves that each cup gets its share on average. It isn't built in either. |

A file in proofs/ has the longer proofs for the module of the same name.
