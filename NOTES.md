# Notes

## Open questions about the spec
- **How much is a household owed?** The spec gives no ration. Each draft divides what the week can
  deliver, after old shortfalls, equally among the households. The operator may name another share.
- **When can a sector "be served"?** When it isn't suspended, and a turn fits the tank, the valves
  and its incompatible neighbors. The neediest such sector always picks first. But night hours
  rotate, so it may pick the next morning, and leave the night before to a less needy sector.
- **Is a shortfall a household's or a sector's?** A sector's, since one valve serves all of its
  households. If 10 of 40 had dry taps, the sector is owed a quarter of that turn again.
- **What if a sector gets more than it was owed?** It's ahead, and that comes off its next share.
- **Who is the operator?** Anyone who can reach the port. There's no sign-in, so the server listens
  only on its own machine.

## Rules that must always hold
1. No planned turn draws the tank below its reserve.
2. No plan has incompatible sectors open together, or more valves open than the pipes can supply.
3. Among the sectors that can be served, the greatest shortfall per household gets the next turn.
4. Water that we're owed stays owed, to the liter, until it reaches our taps or the committee
   cancels it. Filling the pipes doesn't count, and nor does a turn at a dry tap.
5. We aren't given night hours while a waiting sector has had fewer, unless the days have no room.
6. What the console has confirmed is never lost, and sending it again doesn't count it twice.
