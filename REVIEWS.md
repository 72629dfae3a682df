# Reviews

## 2027-01-07, at e8d8b77
**No bug found.** Three things are for the owner to decide. The first goes against the last ticket.

### For the owner to decide
1. **A valley that can be won in time is no longer dealt.** Run `--valley 119723`, and press `3`. Before
   the ice, that dealt The Old Thunder 119723, with a par of 14,685. Now it deals 119724, with a par of
   13,235. The ticket says that a valley's number gives the same valley. NOTES.md makes an exception for a
   valley that no pilot wins in time, for the sake of rule 6. But this one can be won with the ice: the
   `thrifty` pilot does it in 12,270 years if its first key is `↑`, in year 0. It's the only such valley from
   80,000 to 119,999, and a random valley is always below 10,000. Is the exception acceptable?
2. **Par can be a losing time.** This is the open question in NOTES.md. The Old Thunder 34 shows
   `Par is 14,770 years` under `ice in 14,500`. With par's own keys, the ice came back when the lake was 3
   blocks away. README.md warns of this, but no screen does.
3. **On The Old Thunder, a block can fall below the bottom of the map.** In valley 0, hold `←` until year
   5,000, and `→` from then on. Four blocks fall in year 5,490, and the map shows three. The fourth is one
   row below it, so its digit wasn't showing either, and a taller terminal doesn't help. It happened in 5 of
   3,000 random games on that river, and in 128 of 4,600 that hold one arrow and then the other. No rule
   forbids it, though a test in map.tests does, in its 36 games. I couldn't make a home fall out of view in
   100,000 games steered close to a village, but three fell on the map's last line.

### What I tried
- The built program in a terminal: a held key, which doesn't slow the clock; control and function keys;
  Ctrl-Z and `fg`; a terminal that shrinks, grows or closes; losing twice in a row; `r`, `n` and `m` typed in
  a burst; and bad arguments.
- 9,000 whole games with random steering, two thirds of them with the sluice, drawn after every fall.
  Nothing panicked, and no village fell without first hanging at the limit.
- Holding either arrow, with and without `↑`, and holding `↑` alone, in 500 valleys of each river. None won.
- The gap that README.md names, of a win whose breach isn't joined to the gorge. There was none in 48,942
  wins with random steering over the last six rows.
