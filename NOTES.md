# Notes

## Open questions about the spec
None.

## Rules that must always hold
1. No planned turn draws the tank below its reserve.
2. No plan has incompatible sectors open together, or more valves open than the pipes can supply.
3. Among the sectors that can be served, the greatest shortfall per household gets the next turn.
4. Water that we're owed stays owed, to the liter, until it reaches our taps or the committee
   cancels it. Filling the pipes doesn't count, and nor does a turn at a dry tap.
5. We aren't given a new turn at night while another sector has had fewer night hours, unless the
   days have no room. A night turn that's posted stays, and counts toward our nights.
6. What the console has confirmed is never lost, and sending it again doesn't count it twice.
7. A reading is never displaced by an older one unless the operator says so.
8. No turn is planned in the week's last night while the tank can hold that night's inflow. A move
   into it is refused too.
9. Water that's too little for a turn, held for the morning or cut from a posted turn stays owed to
   the liter.
10. A standing turn that's still owed, and still fits in full when its sector tries it, is planned
    exactly as posted, however little water it gives.
11. Only `APPROVE`, `POST`, `REPLAN` and `MOVE` change what's posted, so a turn that's lost may come
    back.
12. `CHANGES` misses no turn to come that differs from what's posted.
13. A sector that has had no water may keep a sliver of its posted turn, since we're home for those
    hours anyway.
14. A move is made exactly as asked or not at all. The turn keeps its length, and no debt and no other
    planned turn changes.
15. A moved turn's new hours are posted, in place of its sector's posted turns that overlap its old
    hours. If there are none, that sector's standing turns that none of its planned turns overlapped
    are withdrawn. The rest of what's posted stays.
16. A valve that opens as both posted and planned keeps its hours, if that's safe and owed, even when
    later reports come first.
17. A drafted share skimps nobody if half of it wouldn't. A share that the operator names is never
    altered.
18. A share that's worked out leaves aside what suspended sectors are owed, as far as the starting
    level has it above the reserve. Those debts never come off the inflow that's still to come.
19. A withdrawn turn stays withdrawn, even after a restart. Withdrawing it changes no debt and no
    planned turn.

## Other rules
- A shortfall is a sector's, since one valve serves all of its households. If 10 of 40 had dry taps,
  the sector is owed a quarter of that turn again.
- A sector that gets more than it was owed is ahead, and that comes off its next share.
- A sector can be served if it isn't suspended, isn't owed too little for a turn, and a turn fits the
  tank, the valves and its incompatible neighbors. The neediest such sector always picks first. But
  night hours rotate, so it may pick the next morning, and leave the night before to a less needy one.
- An open valve finishes its turn, unless that's unsafe or no longer owed. It doesn't give way to a
  needier sector, so after a low `READING` it may take the last water.
- Reports of dry taps don't add up. `DRY` gives the turn's total, so `DRY 1 1` after `DRY 1 10` lowers
  the debt.
- An approval can't be undone. A share that was mistyped can be canceled, but a week that was approved
  for the wrong date keeps its days, and no other week can overlap them.
- Requests have no ids, so a repeat is known by the records. If a turn has been voided, or a debt is
  back at the figure that a `CANCEL` named, the same line counts as a new request.
- The operator is anyone who can reach the port. There's no sign-in, so the server listens only on
  its own machine.
- The server never reads the clock. "Now" is the latest time reported for the week, and a turn that
  hasn't been reported hasn't happened: it has drawn no water, and is planned again once it's past.
- While reports match the plan to the minute, the remaining turns stay as they are. Any other
  report, or a change to the settings or to a debt, revises them, keeping what it can of the posted
  turns. Only `REPLAN` plans them afresh.
- A reported turn takes the place of a posted one by the time that it really opened, even if it was
  reported in the week before.
- A sector tries its standing turns in time order, which may not be the order that it picked them in.
  So if the notice left a sector short, a revision may give it part of a less needy one's posted
  turn, even though nothing has changed.
- A watered sector that's owed too little for a turn doesn't try its standing turns, and a posted turn
  that would only fill the pipes isn't kept.
- If a sector keeps a sliver and the rest is too little for a turn, that carries forward, though one
  whole turn might have fitted later.
- A turn may be moved into any other night, whoever has had more of them. It's agreed and posted, so
  it isn't a new turn under rule 5.
- A move doesn't withdraw a standing turn that its sector's open valve is planned to run into. Nor
  does it withdraw, or name, one whose very hours the turn is moved to, since those are posted again.
- A posted turn that's over doesn't stand, so a move doesn't withdraw it. If `VOID` or `NOW` then puts
  the time back, it may come back at the moved turn's cost.
- A move has to keep an hour from its sector's closed turns too, even those of the week before or
  after. An open valve counts until the time that it's planned to close.
- A new turn keeps clear of the hours of a standing turn even if there are valves enough for both. A
  sector that's owed too little for a turn is still waiting until its pick comes.
- `REPLAN` prints only the changes. `PLAN` has the warnings, and the times to close open valves.
- A report that breaks the plan is still recorded. The tank's estimate takes it in.
- If two of a sector's posted turns start at the same minute, a late `OPEN` gets the longer, so that
  rule 16 holds whichever was planned.
- If the tank can't hold the last night's inflow, that night goes to whoever's turn needs its water,
  which may be the same sector every week.
- If two open valves can't both go on, the needier one does. The plan assumes that "Close … now" is
  obeyed.
- In a week that needs any nights, a sector that has had no more than any other takes the earliest
  time that's clear of standing turns, even if that's at night and the next morning is free.
  Suspended sectors are left out of that comparison, and so are retired ones that are owed nothing.
- A plan or a draft that an earlier version saved is shown, and can be approved, as it was. If it has
  a turn in a last night that's now spared, the next report revises the turns.
- In a running week that an earlier version saved, the planned turns that aren't yet open count as
  posted. A week that it finished has none, so after `REOPEN` every turn is a change until `POST`.
- After a gap, the last week before it still counts as "last week" for night hours.
- A turn waters its sector only in the week that it was opened in, even if it closed in the next. An
  open valve that will deliver nothing doesn't water it, so its next turn may be cut very short.
- `NOTICE` says "suspended" of a suspended sector, however little it's owed.
- A sector's last turn is rounded up to a whole minute, so it may end a few liters ahead.
- A drafted share comes from the water that's left once the week has repaid all that it can of the old
  shortfalls. So it may be 0, unless the operator names one. The part of a sector that's ahead, or
  can't be served, stays in the tank.
- The starting level, which suspended sectors' debts come off, is the one that the plan begins from.
  If last week's valve was closed after 06:00, that takes in what flowed in and out until then.
- For skimping, a sector can be served if it isn't suspended and would get some water with the
  hillside to itself. What it's owed includes its old shortfall, so retired sectors count too.
- A sector that's added midweek gets its first share in the next week. A change in its households
  doesn't change what it's owed. It can't be changed while its valve is open, or ever be removed.
- A draft ignores the previous week's readings, even one that's later than its own 06:00. Such a
  reading has to be entered again once the new week is approved.
- A draft is dropped when anything that it depends on changes.
- Weeks can't overlap, but may have gaps, which earn no share. A week can't be finished while a valve
  is open, and the next can't be drafted until it is. A valve may close up to a day after the week.
- A draft's level is the one at 06:00. If last week's valve was closed after that, what it drew since
  comes off the level, and the plan begins when it closed. A sector's turns can't overlap, even in
  different weeks.
- If the tank is made bigger midweek, its estimated level and the plan both stay within the old size
  until a `READING`, and the replies say so. Putting back a mistyped size needs a `READING` too.
- The last `NOW` that was entered replaces the one before, whatever its time.
- Names ignore case, but not accents.
- An unknown word, or a web page's `POST /…`, closes a connection only if it hasn't yet sent a valid
  request. An hour of silence closes it too.
- The quotas are 200 sectors, 16 open valves and 20,000 reported turns a week. The ranges of the
  numbers are in src/units.stet.
