# Notes

## Open questions about the spec
None.

## Rules that must always hold
**Safety**

1. No planned turn draws the tank below its reserve.
2. No plan has incompatible sectors open together, or more valves open than the pipes can supply.

**Debts and shares**

3. Water that we're owed stays owed, to the liter, until it reaches our taps or the committee cancels
   it. That includes water that's too little for a turn, held for the morning or cut from a posted
   turn. Filling the pipes doesn't count, and nor does a turn at a dry tap.
4. A share that's worked out skimps nobody if half of it wouldn't. It leaves aside what suspended
   sectors are owed, as far as the starting level has it above the reserve, and never takes that from
   the inflow that's still to come. A share that the operator names is never altered.

**Who gets a turn, and when**

5. Among the sectors that can be served, the greatest shortfall per household gets the next turn.
6. We aren't given a new turn at night while another sector has had fewer night hours, unless the days
   have no room. A night turn that's posted stays, and counts toward our nights.
7. No turn is planned in the week's last night, or moved into it, while the tank can hold that night's
   inflow.

**Posted turns**

8. A standing turn that's still owed, and still fits in full when its sector tries it, is planned
   exactly as posted, however little water it gives. A sector that has had no water may keep even a
   sliver of one, since we're home for those hours anyway.
9. Only `APPROVE`, `POST`, `REPLAN` and `MOVE` change what's posted, so a lost turn may come back. A
   move is made exactly as asked or not at all: the turn keeps its length, and no debt and no other
   planned turn changes. Its new hours are posted, in place of just its sector's posted turns that
   overlap the old ones. If there are none, it withdraws that sector's standing turns that none of its
   planned turns overlapped, and they stay withdrawn, even after a restart.
10. `CHANGES` misses no turn to come that differs from what's posted.
11. A valve that opens as both posted and planned keeps its hours, if that's safe and owed, even when
    later reports come first.

**The records**

12. What the console has confirmed is never lost, and sending it again doesn't count it twice.
13. A reading is never displaced by an older one unless the operator says so.

## Other rules
These are the ones that neither SPEC.md nor README.md gives.

### Sectors and debts
- A shortfall is a sector's, since one valve serves all of its households. If 10 of 40 had dry taps,
  the sector is owed a quarter of that turn again.
- A sector that gets more than it was owed is ahead, and that comes off its next share. Its last turn
  is rounded up to a whole minute, so it may end a week a few liters ahead.
- A sector that's added midweek gets its first share in the next week. A change in its households
  doesn't change what it's owed. It can't be changed while its valve is open, or ever be removed.
- `NOTICE` says "suspended" of a suspended sector, even if it's owed too little for a turn.

### Weeks and drafts
- Weeks may have gaps between them, which earn no share. A week can't be finished while a valve is
  open, and the next can't be drafted until it is. A valve may close up to a day after the week.
- If last week's valve was closed after 06:00, the plan begins when it closed, from a level that takes
  in what flowed in and out until then. That's the starting level, which suspended sectors' debts come
  off.
- A draft ignores the previous week's readings, even one that's later than its own 06:00. Such a
  reading has to be entered again once the new week is approved.
- A draft is dropped when anything that it depends on changes.
- A share comes from the water that's left once the week has repaid all that it can of the old
  shortfalls, so it may be 0. The part of a sector that's ahead, or can't be served, stays in the tank.
- For skimping, a sector can be served if it isn't suspended and would get some water with the
  hillside to itself. What it's owed includes its old shortfall, so retired sectors count too.

### Picking turns
- For rule 5, a sector can be served if it isn't suspended, isn't owed too little for a turn, and a
  turn fits the tank, the valves and its incompatible neighbors.
- A turn waters its sector only in the week that it was opened in, even if it closed in the next. An
  open valve that will deliver nothing doesn't water it, so its next turn may be cut very short.
- A new turn keeps clear of the hours of a standing turn even if there are valves enough for both. A
  sector that's owed too little for a turn is still waiting until its pick comes.

### Nights
- The neediest sector picks first, but it may pick the next morning, and leave the night before to a
  less needy one.
- In a week that needs any nights, a sector that has had no more than any other takes the earliest
  time that's clear of standing turns, even if that's at night and the next morning is free.
  Suspended sectors are left out of that comparison, and so are retired ones that are owed nothing.
- After a gap, the last week before it still counts as "last week" for night hours.
- If the tank can't hold the last night's inflow, that night goes to whoever's turn needs its water,
  which may be the same sector every week.

### Posted turns
- A reported turn takes the place of a posted one by the time that it really opened, even if it was
  reported in the week before.
- A sector tries its standing turns in time order, which may not be the order that it picked them in.
  So if the notice left a sector short, a revision may give it part of a less needy one's posted
  turn, even though nothing has changed.
- A watered sector that's owed too little for a turn doesn't try its standing turns, and a posted turn
  that would only fill the pipes isn't kept.
- If a sector keeps a sliver and the rest is too little for a turn, that carries forward, though one
  whole turn might have fitted later.
- `REPLAN` prints only the changes. `PLAN` has the warnings, and the times to close open valves.
- In a running week that was saved before turns were posted, the planned turns that aren't yet open
  count as posted. A week that was finished then has none, so after `REOPEN` every turn is a change
  until `POST`.

### Moves
- A turn may be moved into any night that rule 7 allows, whoever has had more of them. It's agreed and
  posted, so it isn't a new turn under rule 6.
- The closed turns that a move keeps an hour from include those of the week before or after. An open
  valve counts until the time that it's planned to close.
- A move doesn't withdraw a standing turn that its sector's open valve is planned to run into. Nor
  does it withdraw, or name, one whose very hours the turn is moved to, since those are posted again.
- A posted turn that's over doesn't stand, so a move doesn't withdraw it. If `VOID` or `NOW` then puts
  the time back, it may come back at the moved turn's cost.

### Valves and reports
- An open valve doesn't give way to a needier sector, so after a low `READING` it may take the last
  water. But if two open valves can't both go on, the needier one does. The plan assumes that
  "Close … now" is obeyed.
- If two of a sector's posted turns start at the same minute, a late `OPEN` gets the longer, so that
  rule 11 holds whichever was planned.
- A sector's reported turns can't overlap, even in different weeks.
- The last `NOW` that was entered replaces the one before, whatever its time.
- If the tank is made bigger midweek, its estimated level and the plan both stay within the old size
  until a `READING`, and the replies say so. Putting back a mistyped size needs a `READING` too.

### The console
- Requests have no ids, so a repeat is known by the records. If a turn has been voided, or a debt is
  back at the figure that a `CANCEL` named, the same line counts as a new request.
- Names ignore case, but not accents.
- An unknown word, or a web page's `POST /…`, closes a connection only if it hasn't yet sent a valid
  request. An hour of silence closes it too.
- The quotas are 200 sectors, 16 open valves and 20,000 reported turns a week. The ranges of the
  numbers are in src/units.stet.
