# Notes

## Open questions
- SPEC.md doesn't say whether rock to the side holds a ledge up. Here it does: a block's overhang is
  the number of steps, along and across the valley, to the nearest soft rock that's left.
- It doesn't say what follows if a village falls. Here the game is lost at once.
- It doesn't say how long an age is. Here it's 1,000 years, which take 20 seconds.
- Should `q` ask first during a game? It quits at once, and it's next to `a`, which steers. It could
  work only from a pause, as `r`, `n` and `m` do.
- Should par be given in years? It's in ages, rounded down to a tenth, but the praise goes by years. So
  the finish can show 7.4 ages against a par of 7.4, and still call the river "patient".
- May a block fall where it doesn't touch the gorge? Here any block that has lost its support does, and a
  hole in the last row would win. That hasn't been seen in a real valley, and a hole of any kind appeared in
  only one of 6,000 made-up ones. The alternative is to count only what's joined to the mouth.

## Rules that must always hold
1. A cap block falls only when it hangs out further than the overhang limit on the screen, and then
   it always does.
2. Every fallen block becomes exactly one boulder, and no boulder comes from anywhere else.
3. The water units along the lip always add up to the river's flow.
4. Water that lands on a boulder doesn't wear the cliff, and only water grinds a boulder down.
5. I win only by reaching the lake with every village standing.
6. Every valley that I'm dealt can be won, and none wins itself.
7. A village that's shown as "safe for good" never falls.

## Other rules
- The lip has at most one ledge in a column: the head of the gorge, and the side walls next to it. A
  ledge dries up once its pool is more than two rows behind the head, and if the main current was on it,
  that slides to the nearest ledge, or to the left one in a tie.
- The water is divided 34 to 2 to 1 among the main current, each of its neighbors and each other ledge.
  The main current takes what rounding leaves over.
- Water wears one prop at a time: the nearest, and of those the weakest. A tie goes to the one furthest
  downstream, and then to the left. What's left of a stream when its prop gives way is lost.
- A boulder takes at least two seconds to grind. One that the lip leaves behind stays in the gorge.
- The first age is mild. A wet age has 130% of the river's usual flow, and a dry one 80%.
- A village that falls in the same turn as the lake is reached is still a loss.
- A village is "safe for good" once each of its homes has a prop that the water can no longer reach.
- A home that's also a ledge is drawn as `⌂▼` or `⌂▾`, without its digit. The panel has the village's worst
  overhang.
- If a valley fails the pilots' trial, as about one in 700 does on The Old Thunder, that river deals the
  next number instead, even with `--valley`. The other rivers still deal the one that was asked for. The
  number after the largest is 0.
- Par is the time of a pilot that doesn't dodge rubble. The expert's time is that of one that does, and
  is shown only if that pilot won, and was quicker.
- Time stands still while the terminal is smaller than 80 by 24.
