# Notes

## Open questions
- SPEC.md doesn't say whether rock to the side holds a ledge up. Here it does: a block's overhang is
  the number of steps, along and across the valley, to the nearest soft rock that's left.
- It doesn't say what follows if a village falls. Here the game is lost at once.
- It doesn't say how long an age is. Here it's 1,000 years, which take 20 seconds.

## Rules that must always hold
1. A cap block falls only when it hangs out further than the overhang limit on the screen, and then
   it always does.
2. Every fallen block becomes exactly one boulder, and no boulder comes from anywhere else.
3. The water units along the lip always add up to the river's flow.
4. Water that lands on a boulder doesn't wear the cliff, and only water grinds a boulder down.
5. I win only by reaching the lake with every village standing.
6. Every valley can be won, and none wins itself.
