# Notes

## Open questions
- Should a broken key that has digits in it be lost too? Only a capital straight after `[` or `O` is dropped.
  So if Ctrl-← arrives as Esc and then `[1;5D`, its `D` still swings the current right, and in the menu a
  Delete that arrives as Esc and then `[3~` starts The Old Thunder.

## Rules that must always hold
1. A cap block falls only when it hangs out further than the overhang limit on the screen, and then
   it always does.
2. Every fallen block becomes exactly one boulder, and no boulder comes from anywhere else.
3. The water units along the lip always add up to the river's flow on the screen, in every state of the
   sluice.
4. Water that lands on a boulder doesn't wear the cliff, and only water grinds a boulder down.
5. I win only by reaching the lake with every village standing.
6. Every valley that I'm dealt can be won before the ice ends it, and none wins itself.
7. A village that's shown as "safe for good" never falls.
8. Apart from Ctrl-C, no single key quits or replaces a game that's running, however often I press it.
9. The praise on the finish always agrees with the years that are shown there.
10. The sluice neither makes nor loses water. All that the lake has supplied in a game has gone over the
    lip or is in the store, which is never below empty or above full.
11. Whatever I do with the sluice, the game never stalls, and rule 7 still holds.
12. No game goes on past the ice's year that's on the screen.
13. The ice never ends a game before that year, and never takes away a win.
14. Every overhang that the screen shows, from above or from the side, is that block's own.
15. I'm told that par loses to the ice exactly when it does.
16. No block falls that wasn't on the map in the turn before.

## Other rules
- Rock to the side holds a ledge up. A block's overhang is the number of steps, along and across the
  valley, to the nearest soft rock that's left.
- A block that has lost its support falls even where it doesn't touch the gorge, and any fall in the last
  row reaches the lake.
- One fallen village loses the game at once.
- The ice comes back in year 10,000 on Alder Beck, 12,500 on Heron Water and 14,500 on The Old Thunder, and
  a game that's still running then is lost. The turn that brings that year counts in full: reaching the lake
  in it wins, and a village that falls in it is what the game is lost by. After that nothing moves.
- A loss to the ice is like any other: the map stays up for two seconds, with `The ice has come back!`, and
  the finish gives the time, the distance to the lake, the gorge and the tally, and no praise.
- While a game is shown, the heading gives the ice's year. It's red from 1,000 years before then. The menu
  gives each river's year, and says that the lake must be reached in time.
- An age is 1,000 years, which take 20 seconds.
- `q` and `Q` do nothing while a game is running, or in the two seconds that show how it ended. They
  quit at once from the menu, a pause, the finish, and the message that the terminal is too small. Ctrl-C
  quits from anywhere. While a game runs, the bottom line offers `space pause or quit`.
- Keys that arrive together count in the order typed.
- On every screen, a capital letter does nothing if the key just before it was `[` or `O`, with or without
  Alt, however long ago. That goes for `Q`, and for every other capital in these notes. A paste isn't a key.
- In each turn the lake supplies that age's flow, and the river's flow is what passes the sluice. Every
  game starts with the sluice open and nothing stored.
  - Open, it passes the whole supply.
  - Shut, it passes a quarter, rounded down, and stores the rest. The store holds 30 times the river's
    usual flow, whatever the climate, and what doesn't fit flows too. Once it's full, the next turn is a
    flood.
  - A flood passes the supply, and twice the usual flow from the store, or all that's left if that's less.
    It can't be stopped. Once the store is empty, the sluice is open.
- `↑`, `w` or `k` shuts an open sluice. `↓`, `s` or `j` turns a shut one into a flood, or just opens it if
  nothing is stored. Capitals work too. In any other state, or when no game is running, they do nothing and
  aren't remembered. A key counts from the next turn, and the water on the screen changes at once.
- While a game is shown, so are par, the sluice's state and its store. The last two are red exactly while
  a shut sluice is three quarters full or more. A trickle looks thin and a flood fierce, on the map and from
  the side.
- The lip has at most one ledge in a column: the head of the gorge, and the side walls next to it. A
  ledge dries up once its pool is more than two rows behind the head, and if the main current was on it,
  that slides to the nearest ledge, or to the left one in a tie.
- The water is divided 34 to 2 to 1 among the main current, each of its neighbors and each other ledge.
  The main current takes what rounding leaves over. A share of 0 is shown, and does nothing.
- Water wears one prop at a time: the nearest, and of those the weakest. A tie goes to the one furthest
  downstream, and then to the left. What's left of a stream when its prop gives way is lost.
- The water's sum is always shown whole. Where a flood on a very wide lip leaves no room for the words
  around it, those are left out.
- A boulder loses the water that lands on it, up to 3 units a turn, or 6 in every turn of a flood, including
  the last. One that the lip leaves behind stays in the gorge.
- The first age is mild. A wet age supplies 130% of the river's usual flow, and a dry one 80%.
- A village that falls in the same turn as the lake is reached is still a loss.
- A village is "safe for good" once each of its homes has a prop that the water can no longer reach.
- The map reaches far enough downstream for every block that can still fall, and never scrolls back. That's
  eight rows behind the head of the gorge on The Old Thunder, and the other rivers show six. A taller
  terminal shows more upstream.
- Where the map draws a rock's mark on a standing block, it's the mark of the rock at that spot. The key
  gives each rock its own mark, and shows it as it is on the banks and then in the river. On the banks the
  four rocks are easy to tell apart, and none looks like river.
- A hanging block's digit is amber exactly when it's at the limit. Ledges and homes keep their own colors.
- The side view's five blocks are the main current's ledge, and then those straight upstream of it in the same
  column of the map. Each shows its own overhang, in amber exactly when that's the limit. There's no digit for
  an overhang of 0, for a block that has fallen, or for one that would be in the lake.
- The side view shows a boulder exactly when the main current lands on one.
- A home that's also a ledge is drawn as `⌂▼` or `⌂▾`, without its digit. The panel has the village's worst
  overhang.
- If a valley fails the pilots' trial, as about one in 700 does on The Old Thunder, that river deals the
  next number instead, even with `--valley`. The other rivers still deal the one that was asked for. The
  number after the largest is 0.
- Par is the time of a pilot that doesn't dodge rubble, and never touches the sluice. The expert dodges,
  and plays once with the sluice and once without. Its time is that of its quicker win, and is shown only if
  that beats par. No pilot presses more than one key in three turns.
- Par and the expert's time are measured with no ice, so they can be later than it. A valley passes the
  trial only if some pilot also wins it with the ice. Where par's and the expert's can't, as on The Old
  Thunder 1134, a more wary one tries, whose time isn't shown. If that fails too, rule 6 comes first, and
  the valley is passed over, even if a person could win it, as on The Old Thunder 119723.
- Where par is later than the ice's year, the panel's line reads `Par 14,770 loses to the ice`, in red, for as
  long as the game is shown. A par in the ice's very year wins, and reads `Par is 14,500 years`.
- The finish of a win gives par and the expert's time in exact years, with commas, and the player's own time
  in both ages and years.
- On the finish, each of the first 20 ages has its own color, and neighbors are easy to tell apart. The
  colors start again at age 21.
- A win is "a river of legend" if it's no slower than the expert's time, or else "swift" if it's no slower
  than par, or else "patient".
- Time stands still while the terminal is smaller than 80 by 24.
