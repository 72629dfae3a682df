# Notes

## Rules that must always hold
1. A cap block falls only when it hangs out further than the overhang limit on the screen, and then
   it always does.
2. Every fallen block becomes exactly one boulder, and no boulder comes from anywhere else.
3. The water units along the lip always add up to the river's flow on the screen, in every state of the
   sluice.
4. Water that lands on a boulder doesn't wear the cliff, and only water grinds a boulder down.
5. The sluice neither makes nor loses water. All that the lake has supplied in a game has gone over the
   lip or is in the store, which is never below empty or above full.
6. Whatever I do with the current or the sluice, the game never stalls, and a village that's shown as
   "safe for good" never falls. It's shown so once each of its homes has a prop that the water can no longer
   reach.
7. I win only by reaching the lake with every village standing. One fallen village loses the game at once,
   even in the turn that reaches the lake.
8. No game goes on past the ice's year that's on the screen. The ice never ends a game before that year,
   and never takes away a win. The turn that brings it counts in full: reaching the lake in it wins, and a
   village that falls in it is what the game is lost by. After that nothing moves.
9. Every valley that I'm dealt can be won before the ice ends it, and none wins itself. If a valley fails
   the pilots' trial, as about one in 700 does on The Old Thunder, that river alone deals the next number
   instead, even with `--valley`, and even if a person could win it, as on The Old Thunder 119723. Any pilot's
   win with the ice will do, even the wary one's, whose time isn't shown, as on The Old Thunder 1134. The
   number after the largest is 0.
10. Apart from Ctrl-C, no single key quits or replaces a game that's running, however often I press it.
11. The praise on the finish always agrees with the years that are shown there. A win is "a river of legend"
    if it's no slower than the expert's time, or else "swift" if it's no slower than par, or else "patient".
12. Every overhang that the screen shows, from above or from the side, is that block's own. A hanging
    block's digit is amber exactly when it's at the limit, but on the map, ledges and homes have colors of
    their own. The side view has five blocks, and no digit for an overhang of 0, for a block that has fallen,
    or for one that would be in the lake.
13. I'm told that par loses to the ice exactly when it does. For as long as the game is shown, the panel then
    reads `Par 14,770 loses to the ice`, in red. A par in the ice's very year wins, and like any other it
    reads `Par is 14,500 years`.
14. No block falls that wasn't on the map in the turn before. The map reaches far enough downstream for every
    block that can still fall, and never scrolls back. That's eight rows behind the head of the gorge on The
    Old Thunder, and six on the other rivers. A taller terminal shows more upstream.

## Other rules

### Rock and water
- Rock to the side holds a ledge up. A block's overhang is the number of steps, along and across the
  valley, to the nearest soft rock that's left.
- A block that has lost its support falls even where it doesn't touch the gorge, and any fall in the last
  row reaches the lake.
- The lip has at most one ledge in a column: the head of the gorge, and the side walls next to it. A
  ledge dries up once its pool is more than two rows behind the head, and if the main current was on it,
  that slides to the nearest ledge, or to the left one in a tie.
- The water is divided 34 to 2 to 1 among the main current, each of its neighbors and each other ledge.
  The main current takes what rounding leaves over. A share of 0 is shown, and does nothing.
- Water wears one prop at a time: the nearest, and of those the weakest. A tie goes to the one furthest
  downstream, and then to the left. What's left of a stream when its prop gives way is lost.
- A boulder loses the water that lands on it, up to 3 units a turn, or 6 in every turn of a flood, including
  the last. One that the lip leaves behind stays in the gorge.
- An age is 1,000 years, which take 20 seconds. The first is mild. A wet age supplies 130% of the river's
  usual flow, and a dry one 80%.

### The sluice
- In each turn the lake supplies that age's flow, and the river's flow is what passes the sluice. Every
  game starts with the sluice open and nothing stored.
  - Open, it passes the whole supply.
  - Shut, it passes a quarter, rounded down, and stores the rest. The store holds 30 times the river's
    usual flow, whatever the climate, and what doesn't fit flows too. Once it's full, the next turn is a
    flood.
  - A flood passes the supply, and twice the usual flow from the store, or all that's left if that's less.
    Once the store is empty, the sluice is open.
- Only an open sluice can be shut, and only a shut one let go, which just opens it if nothing is stored. In
  any other state, or when no game is running, its keys do nothing and aren't remembered. A key counts from
  the next turn, and the water on the screen changes at once.

### Par and the expert
- Par is the time of a pilot that doesn't dodge rubble, and never touches the sluice. The expert dodges,
  and plays once with the sluice and once without. Its time is that of its quicker win, and is shown only if
  that beats par. Both are measured with no ice. No pilot presses more than one key in three turns.

### Keys
- Keys that arrive together count in the order typed.
- On every screen, a capital does what its small letter does, unless the key just before it was `[` or `O`,
  with or without Alt, however long ago. A paste isn't a key.
- `q` does nothing in the two seconds that show how a game ended. While a game runs, the bottom line offers
  `space pause or quit`.
- While the terminal is smaller than 80 by 24, time stands still, and `q` quits.

### Screens
- The menu gives the ice's year on each river, and says that the lake must be reached in time.
- While a game is shown, so are the sluice's state and its store. Both are red exactly while a shut sluice is
  three quarters full or more. A trickle looks thin and a flood fierce, on the map and from the side.
- The water's sum is always shown whole. Where a flood on a very wide lip leaves no room for the words
  around it, those are left out.
- Where the map draws a rock's mark on a standing block, it's the mark of the rock at that spot. The key
  gives each rock its own mark, and shows it as it is on the banks and then in the river. On the banks the
  four rocks are easy to tell apart, and none looks like river.
- A home that's also a ledge is drawn as `⌂▼` or `⌂▾`, without its digit. The panel has the village's worst
  overhang.
- The side view shows a boulder exactly when the main current lands on one.
- When a game ends, the map stays up for two seconds, with a banner such as `The ice has come back!`.
- The finish gives the gorge, the tally, and the player's time in both ages and years. A win adds the praise,
  with par and the expert's time in exact years, with commas. A loss adds the distance to the lake, and has no
  praise.
- On the finish, each age that a game can reach has its own color, and neighbors are easy to tell apart.
