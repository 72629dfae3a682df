# Reviews

## 2027-01-07, at e8d8b77
**No bug found.** Three things are for the owner to decide. The first goes against the last ticket.

### For the owner to decide
1. **A valley that can be won in time is no longer dealt.** Run `--valley 119723`, and press `3`. Before
   the ice, that dealt The Old Thunder 119723, with a par of 14,685. Now it deals 119724, with a par of
   13,235. The ticket says that a valley's number gives the same valley. NOTES.md makes an exception for a
   valley that no pilot wins in time, for the sake of rule 6. But this one can be won with the ice: the
   `thrifty` pilot does it in 12,270 years if its first key is `↑`, in year 0. It's the only such valley from
   80,000 to 119,999, and a random valley is always below 10,000. Is the exception acceptable?
2. **Par can be a losing time.** This is the open question in NOTES.md. The Old Thunder 34 shows
   `Par is 14,770 years` under `ice in 14,500`. With par's own keys, the ice came back when the lake was 3
   blocks away. README.md warns of this, but no screen does.
3. **On The Old Thunder, a block can fall below the bottom of the map.** In valley 0, hold `←` until year
   5,000, and `→` from then on. Four blocks fall in year 5,490, and the map shows three. The fourth is one
   row below it, so its digit wasn't showing either, and a taller terminal doesn't help. It happened in 5 of
   3,000 random games on that river, and in 128 of 4,600 that hold one arrow and then the other. No rule
   forbids it, though a test in map.tests does, in its 36 games. I couldn't make a home fall out of view in
   100,000 games steered close to a village, but three fell on the map's last line.

### What I tried
- The built program in a terminal: a held key, which doesn't slow the clock; control and function keys;
  Ctrl-Z and `fg`; a terminal that shrinks, grows or closes; losing twice in a row; `r`, `n` and `m` typed in
  a burst; and bad arguments.
- 9,000 whole games with random steering, two thirds of them with the sluice, drawn after every fall.
  Nothing panicked, and no village fell without first hanging at the limit.
- Holding either arrow, with and without `↑`, and holding `↑` alone, in 500 valleys of each river. None won.
- The gap that README.md names, of a win whose breach isn't joined to the gorge. There was none in 48,942
  wins with random steering over the last six rows.

## 2027-01-07, second review, at 7a045e8
**No bug found.** Two more things are for the owner to decide. The three above are still open.

### For the owner to decide
1. **The side view can show less overhang than the map does.** Run `--valley 1`, press `3` and no other key,
   and pause in year 2,250. On the map, the home just upstream of `▼▼` is `⌂3`, at the limit, and the next is
   `⌂2`. From the side, the two blocks behind the ledge are a gray `2` and `1`. On Alder Beck 1 in year 1,900,
   the map has a `1` there, and the side view has a block with no digit. Only the side view's first digit is
   measured, and the rest count down from it. They're right for the way to the nearest prop, which needn't be
   upstream. In par's games of 100 valleys a river, the second block differed from the map in 6% of turns on
   Alder Beck, 3% on Heron Water and 2% on The Old Thunder. The map and the villages' warnings are right, and
   a test asks for the countdown, so it looks deliberate. But neither README.md nor NOTES.md says so, and
   README.md says that these digits are compared with the game. Is the side view meant as a sketch?
2. **An arrow key that arrives in two pieces can steer the wrong way.** In a running game, send Esc, and `[D`
   100 ms later, as a poor connection might for `←`. The current swings right. `↑` sent that way swings it
   left, and leaves the sluice open. The terminal library gives up waiting for the rest of the key, and the
   game takes the `D` or `A` as a letter. A gap of 20 ms is fine. Are the capitals worth that?

### What I tried
- Every valley that can be picked at random, 0 to 9,999, on each river. All are dealt under their own number,
  but for 12 on The Old Thunder. Holding either arrow, at three presses a turn, won none. Par is later than the
  ice in 3 on Heron Water and 289 on The Old Thunder, where 4140 is the worst, at 15,270. The expert never is.
- 30,000 games that favor odd ledges, such as the furthest back or the weakest, with random use of the sluice.
  The lip grew to 21 ledges. Nothing panicked, each of the 1,160 wins had an unbroken gorge, and no home fell
  out of view. In these, and in 30,000 more that turn back on a home, no village fell without first hanging at
  the limit.
- A whole game in the built program, by the real clock: Alder Beck 3, holding `←`. The warning came in year
  9,000, the ice after 200 seconds, and the finish 2 seconds later.
- Terminals with 256 colors, 16 and none. No words or digits are lost. With 16, sandstone on the banks is
  plain red, without its mark, and granite has the same red behind its own.
- A key held on large terminals. The clock keeps time up to 500 by 200, and falls far behind at 1,000 by 500.
  It also keeps time while a window is dragged, and while the terminal takes no output for 10 seconds.
- Keys, Ctrl-C and signals while a valley is being dealt; a paste; keys with Alt or Shift; and a byte that
  isn't UTF-8. Memory stayed under 4 MB through 200 seconds in the menu, and then 100 valleys in a row.
