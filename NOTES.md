# Notes

## Open questions
- Which way is the board turned over? We assume left to right, so a strip keeps its letter and
  its holes are counted from the other end.
- May a pin that is in no net touch anything? We assume not, since that is how a forgotten cut
  under a chip shows up.
- What does "symmetric" mean for a part with more than two legs? We have the layout name the two
  legs that can be swapped, such as the ends of a potentiometer.

## Rules that must always hold
1. Swapping the legs of a part that I declared symmetric is never a fault.
2. Every short comes with a continuous path of copper and wire that I can follow on my board.
3. A suggested cut never separates two pins that should stay connected.
4. No suggested fix makes a new short or a new break.
5. My board passes only if it connects exactly the pins that I listed, and a right board passes.
6. The two coordinates of a hole name the same hole, from the front and from the back.
