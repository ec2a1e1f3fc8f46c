# Neighborhood Water Turns
This program helps a neighborhood's water committee to share a tank that can supply only a few
hillside sectors at a time. It drafts a week of turns at the valves, for the committee to approve and
post. An operator then reports what really happens, and it revises the turns that remain, keeping to
the posted hours where it can. Water that a sector doesn't get stays owed, and carries into the next
week's notice.

## Running a week
The program is a server, and the operator types at it over TCP. Build it and start it like this. It
keeps its records in the folder that `--data` names.

    stet build
    tmp/main --port 7000 --data data

Then connect to it, as with `nc 127.0.0.1 7000`. There's no sign-in, so anyone who can reach the port
is an operator, and the server listens only on its own machine. In the examples, you type what comes
after `>`.

**Describe the hillside,** which you only have to do once. This tank holds 60,000 L, of which 5,000 L
are a reserve that no planned turn may use. Two valves can be open at once, but Alto and Peñas can't
run together. Alto has 40 households and draws 50 L a minute, and its pipes take 20 minutes to fill.

    > TANK 60000 5000
    OK
    > VALVES 2
    OK
    > SECTOR Alto 40 50 20
    OK
    > SECTOR Peñas 20 60 5
    OK
    > CLASH Alto Peñas
    OK

**Draft the week, and approve it.** A week begins at 06:00 on the day that you name. Give the tank's
level at that time, and the inflow that you expect in liters a minute. The draft works out a *share*,
which is what each household is promised for the week, and prints the notice for the neighbors.
Approving it adds the shares to what the sectors are owed, and the notice's turns are then *posted*.

    > DRAFT 2027-01-11 25000 1
      Water turns for the week of 2027-01-11: 454 L per household.
      sector  carried in  share   owed  planned  left over
      Alto             0  18160  18160    18150         10
      Peñas            0   9080   9080     9120        -40
      Alto:
        Mon 2027-01-11 06:00-09:22, 9100 L
        Sun 2027-01-17 18:15-21:36, 9050 L
      Peñas:
        Mon 2027-01-11 09:30-12:07, 9120 L
    OK draft 1
    > APPROVE 1
    OK week of 2027-01-11

**Report what happens, and finish the week.** Here Alto's valve opens ten minutes late and closes
early, and ten of its households have dry taps in that turn.

    > OPEN Alto 2027-01-11 06:10
      The remaining turns have been revised.
      Changed from the notice: Peñas.
      Close Alto on Mon 2027-01-11 09:32.
    OK turn 1
    > CHANGES
      Peñas:
        was Mon 2027-01-11 09:30-12:07
        now Mon 2027-01-11 09:32-12:07
    OK 1 sector
    > CLOSE Alto 2027-01-11 09:00
      The remaining turns have been revised.
    OK turn 1 delivered 7500 L, owed 10660 L
    > DRY 1 10
    OK Alto owed 12535 L
    > PLAN
      As of Mon 2027-01-11 09:00: about 16680 L in the tank, gaining 1 L/min.
      Peñas  Mon 2027-01-11 09:30-12:07, 9120 L
      Alto   Sun 2027-01-17 18:15-21:36, 9050 L
    OK 2 turns
    > FINISH 2027-01-11
      Liters carried into the next week:
      Alto   12535
      Peñas   9080
    OK between weeks

While reports match the plan to the minute, the remaining turns stay as they are. Any other report is
recorded too, and the turns are revised, as they are after a change to the settings or to a debt.
`CHANGES` shows who has to be told, and `POST` records that they have been.

The server never reads the clock. To it, "now" is the latest time that has been reported for the week,
so send `NOW` if it has been quiet for a while. A turn that hasn't been reported hasn't happened: it
has drawn no water, and is planned again once it's past.

## What's proved and what's only tested
A rule is *proved* if a computer has checked that it holds for every possible input. One that's only
*tested* has been tried on many examples, which could have missed a case.

- Every plan is put to a safety check before it's saved. It's proved that a plan that passes never
  opens incompatible sectors together, and never takes the tank below its reserve, so long as the
  plan is followed and what was entered is true.
- It's proved that what a sector is owed changes only when a share is approved, a turn is reported or
  corrected, or the committee cancels water, and then by exactly those liters.
- It's proved that of the sectors that are waiting for a turn, the one that's owed the most per
  household picks first. Keeping track of who is waiting, and for how much, is only tested.
- It's only tested that a sector gets a turn whenever one would fit, that night hours rotate, that the
  console reads and prints correctly, and that the records survive a power failure.

"The proofs and tests in full", near the end, has the whole list, and says where each proof stops.

## Commands
A request is one line, in upper or lower case. A reply is any number of indented lines, and then one
that begins with `OK`, or with `ERR` and a code (src/rejection.stet). A refused request changes
nothing. After `ERR down` or no reply, send the request again: nothing is counted twice, unless
somebody has undone it in between (NOTES.md).

| Command | What it does |
|-|-|
| `TANK capacity reserve` | Sets the tank's size and reserve, in liters. |
| `VALVES count` | Sets how many sectors can run at once. It starts at 1. |
| `LONGEST minutes` | Sets the longest turn, not counting pipe filling. It starts at 240. |
| `SECTOR name households flow fill` | Adds or changes a sector. |
| `CLASH a b`, `UNCLASH a b` | Says that two sectors can't, or can, run together. |
| `SUSPEND sector` | Stops its turns, as for a broken pipe. Its shares build up. |
| `RETIRE sector` | Stops its shares. It still gets what it's owed. |
| `RESUME sector` | Undoes both. A sector that's suspended and retired is listed as `dormant`. |
| `DRAFT date level inflow [share]` | Drafts the week from 06:00 that day. A share is in liters per household. |
| `APPROVE draft` | Adds the draft's shares to what's owed, posts its turns, and begins its week. |
| `CHANGES` | Lists the sectors whose turns differ from what's posted: `was` for each standing turn that isn't planned exactly so, and `now` for each turn, not yet open, that wasn't posted exactly so. |
| `POST` | Replaces what's posted with the planned turns that aren't yet open. It changes no turn. |
| `REPLAN` | Plans afresh, ignoring what's posted. It prints those changes, and posts the new plan. |
| `MOVE sector date time TO date time` | Moves the planned turn that starts at the first time to the second, and posts its new hours. |
| `OPEN sector date time`, `CLOSE …` | Reports a valve's actual times. `OPEN` gives the turn its number. |
| `DRY turn households` | Reports how many in all got nothing in a turn, even weeks later. It replaces any earlier count. |
| `READING level inflow date time [INSTEAD]` | Reports the gauge, and the inflow expected from then on. It replaces the reading in force, but is refused if it's older than that, unless it ends with `INSTEAD`. |
| `NOW date time` | Moves time on, so that missed turns are planned again. |
| `VOID turn` | Strikes out a turn that was reported wrongly. |
| `FINISH date`, `REOPEN date` | Ends the week that began that day, or goes back to it. |
| `CANCEL sector liters OF owed reason` | Gives up some water. `owed` has to be what the sector is owed now. |
| `NOTICE`, `PLAN` | Show the turns to come, by sector or by time. |
| `SECTORS`, `TURNS [date]` | Show the settings, or the reported turns of the week that began that day. |
| `LEDGER sector [entry]` | Shows a sector's last 100 entries, up to that one. |
| `HELP`, `QUIT` | List the commands, or hang up. |

### Correcting a mistake
To correct a turn's times, `VOID` it, and report it again with `OPEN` and `CLOSE`.
- `VOID` also strikes out the turn's dry taps, so `DRY` has to be sent again, with the new number.
- A turn that's reported again is charged at the sector's flow of today, even if `SECTOR` has changed
  that since the turn ran.

A week's first valve can't be reported as opening before 06:00, even if it really did, since that's
when the week begins.

To correct a count of dry taps, send `DRY` again with the turn's whole count. Reports don't add up, so
`DRY 1 1` after `DRY 1 10` lowers the debt.

An approval can't be undone. A share that was mistyped can be canceled, but a week that was approved
for the wrong date keeps its days, and no other week can overlap them.

### Moving a turn
This example starts on empty records, with three sectors that share one valve.

    > TANK 60000 5000
    OK
    > SECTOR Alto 40 50 20
    OK
    > SECTOR Bajo 20 60 5
    OK
    > SECTOR Cerro 30 40 10
    OK
    > DRAFT 2027-01-11 60000 0 200
      Water turns for the week of 2027-01-11: 200 L per household.
      sector  carried in  share  owed  planned  left over
      Alto             0   8000  8000     8000          0
      Bajo             0   4000  4000     4020        -20
      Cerro            0   6000  6000     6000          0
      Alto:
        Mon 2027-01-11 06:00-09:00, 8000 L
      Bajo:
        Mon 2027-01-11 09:00-10:12, 4020 L
      Cerro:
        Mon 2027-01-11 10:15-12:55, 6000 L
    OK draft 1
    > APPROVE 1
    OK week of 2027-01-11

Name the turn by its start, as `PLAN` shows it. The new start may be any minute, earlier or later. The
turn keeps its length, and no debt and no other planned turn changes.

    > MOVE Cerro 2027-01-11 10:15 TO 2027-01-11 10:00
    ERR bad no valve is free beside Bajo Mon 2027-01-11 09:00-10:12
    > MOVE Cerro 2027-01-11 10:15 TO 2027-01-11 10:30
    OK Cerro Mon 2027-01-11 10:30-13:10

The new hours are posted, in place of any of that sector's posted turns that overlap the old ones. So
`CHANGES` doesn't list the turn, and revisions and `REPLAN` treat it like any other that's posted.

If the old hours overlap none, the move also withdraws each of that sector's standing turns that none
of its planned turns overlapped, so that they can't come back in place of the agreed hours. The reply
names them in time order. Here Alto opens so late that Bajo loses its posted turn, and is given 13:15
instead.

    > OPEN Alto 2027-01-11 06:31
      The remaining turns have been revised.
      Changed from the notice: Bajo.
      Close Alto on Mon 2027-01-11 09:31.
    OK turn 1
    > CHANGES
      Bajo:
        was Mon 2027-01-11 09:00-10:12
        now Mon 2027-01-11 13:15-14:27
    OK 1 sector
    > MOVE Bajo 2027-01-11 13:15 TO 2027-01-13 15:00
      No longer posted: Mon 2027-01-11 09:00-10:12.
    OK Bajo Wed 2027-01-13 15:00-16:12

A posted turn that was only cut can still grow back, at a moved turn's cost.

A move is made exactly as asked or not at all. It's refused with:
- `ERR state` unless an approved week is running.
- `ERR missing` if that sector has no planned turn that starts then and isn't yet open. That's also
  the answer when a move to another time is sent twice.
- `ERR bad` if the new start is before now, or the turn would:
  - end after the week, or after 22:00 on the seventh day while the tank can hold that night's inflow
  - come less than an hour from another of that sector's turns, whether planned, open or closed
  - run together with an incompatible sector, or need more valves than `VALVES` allows
  - take the tank below its reserve, or make a later turn do so

### How long a valve stays open
An `OPEN` gets the length of a turn, and the valve runs for as much of that as is safe and owed.

1. If it's dated before now, and takes the place of a posted turn that no other opening has taken (see
   "Posted turns"), it gets that turn's posted length. Of two such turns, it takes the one that starts
   nearer to it, and the earlier in a tie.
2. Otherwise it gets the length of its sector's planned turn that starts nearest to it, and the earlier
   in a tie. A turn counts only if it starts no later than an hour after now, where now includes this
   opening. One that's planned exactly as posted has to start no later than an hour after the opening
   itself.
3. If there's no such turn, the valve is out of turn, and the operator is told to close it.

A late `OPEN` can't tell whether its posted turn had been lost.

### If the tank ran dry
A turn counts in full, since the estimate may be wrong. But `CLOSE` warns if the estimate has the tank
at 0 L at any time from the opening until before the closing, or if the reading in force is 0 L at the
very time of closing. It gives the first such time.

This example starts on empty records too. Alto's valve is left open overnight.

    > TANK 60000 5000
    OK
    > SECTOR Alto 40 50 20
    OK
    > DRAFT 2027-01-11 40000 0 500
      Water turns for the week of 2027-01-11: 500 L per household.
      sector  carried in  share   owed  planned  left over
      Alto             0  20000  20000    20000          0
      Alto:
        Mon 2027-01-11 06:00-09:40, 10000 L
        Mon 2027-01-11 10:45-14:25, 10000 L
    OK draft 1
    > APPROVE 1
    OK week of 2027-01-11
    > OPEN Alto 2027-01-11 06:00
      Close Alto on Mon 2027-01-11 09:40.
    OK turn 1
    > CLOSE Alto 2027-01-12 09:00
      WARNING: the tank may have been empty from Mon 2027-01-11 19:20.
      If so, VOID 1, report the turn as ending when the water did, and give a READING.
      The remaining turns have been revised.
      WARNING: the tank is below its reserve, at about 0 L.
    OK turn 1 delivered 80000 L, owed -60000 L

Nothing is known from before the reading in force. So after a `READING` that's dated later than the
opening, the warning may give too late a time, or not come at all.

## How a share is worked out
There's no fixed ration. Unless the operator names a share, a draft divides what the week can deliver,
after old shortfalls, equally among the households.

First, what suspended sectors are owed comes off the starting level, but never below the reserve, and
never from the week's inflow. Dormant sectors are left out, and so are those that are ahead. This may
make the share 0. Turns may still use all the water above the reserve. A full tank can hold no more
for a suspended sector, and the operator can name a share or retire it.

A sector is *skimped* if it can be served, but the draft gives it at most one turn, and less than nine
tenths of what it's owed. If the share skimps somebody, and half of it, rounded up, skimps nobody,
it's lowered to one between those two that skimps nobody, where one liter more would. Otherwise it
stays, so with very little water a sector may still be skimped.

## How turns are chosen
This is how a draft and `REPLAN` choose. Any other revision also keeps the posted turns, as below.

1. Valves that are open finish their turns. Then the sector that's owed the most per household picks.
   In a tie, it's the one with more night hours, and then the one that was entered first.
2. What it's owed is split into as few even turns as `LONGEST` allows, and it asks for one, plus the
   time to fill its pipes.
3. It gets as much of that as fits anywhere in the week without disturbing the turns already picked,
   at the earliest quarter hour, and at least an hour from its other turns.
4. If another sector has had fewer night hours (22:00 to 06:00, this week and last), it gets the
   earliest such time that's wholly by day, if there is one.
5. A turn that had to be cut short must give 15 minutes of water, and at least as many as it spends
   filling, unless the sector isn't watered. A sector that gets no turn stops waiting.
6. The turn comes off what the sector is owed, and the neediest picks again.
7. If that gives anybody a night, they all pick again, each preferring the day. That plan is used if
   it has no nights, and nobody gets less water.

**Too little for a turn.** A sector is *watered* if any turn this week, closed, open or planned, gives
it at least a liter. A watered sector gets no further turn while what it's still owed, in minutes of
its flow rounded up, is both less than the greater of 15 and its filling time, and less than half of
`LONGEST`. Those liters stay owed. If that leaves it no turn to come, `NOTICE` says so.

**The last night.** If the tank can hold the last night's inflow, planned turns end by 22:00 on the
week's seventh day. It can if 480 times the expected inflow is no more than the size that the plan
counts on, less the reserve. A drafted share then divides only what can be delivered by that time,
and what's left owed carries forward. An open valve still finishes its turn, and reports of that
night are still accepted.

### Posted turns
A posted turn *stands* while its end is later than now, unless its sector has a reported turn that
opened before that end, and no earlier than an hour before its start. Revisions never alter what's
posted, so a lost turn may come back. Sectors pick in the same order as above, but:

1. A sector first tries its earliest standing turn that it hasn't tried in this round of picking. It
   asks for the posted length, but for no more than its filling time plus the lesser of `LONGEST` and
   what it's owed, in minutes rounded up.
2. It runs as much of that as fits inside the posted hours. It starts at the earliest minute from
   which it runs at most 30 minutes less than it could at any quarter hour left in the week. Only
   open valves and turns already picked are in its way, and the rules on tiny turns, rests and the
   last night still apply. Whatever is cut stays owed.
3. If no minute will do, it tries its next standing turn at once. With none left, it picks a new one.
4. Among times that are equally long, and equally good by the night rule, a new turn takes the
   earliest that overlaps no untried standing turn of a sector that's still waiting. If there's
   none, it takes the earliest, and may displace a less needy sector's.
5. A kept night turn stays, and counts toward its sector's nights. Only new turns count in deciding
   whether everybody picks again by day, and whether that plan has no nights.

When a reply says that the turns have been revised, its next line names any sectors that `CHANGES`
would list.

Records from before turns were posted still open (NOTES.md), but that version can't read the ones
that this one saves.

## The proofs and tests in full
### Proved
- **The reserve and the valves.** A plan that passes the safety check never has too many valves open,
  or incompatible sectors open together. Nor does it draw the real tank below its reserve, if the
  plan is followed and what was entered is true: the tank's size, the sectors' flows, the reading,
  the inflow and every turn that has run.
- **The tank's estimate** is the last reading, plus the inflow, less overflow and what the saved turns
  have drawn since. Each turn counts once, even one that ran on from the week before.
- **An empty tank.** The search behind `CLOSE`'s warning finds the first time in a turn at which the
  estimate is 0 L. That it's given the right turn is only tested.
- **Readings.** A `READING` is saved as it's given. While a week runs, only `READING … INSTEAD` can put
  an older one in force.
- **Debts.** Only `APPROVE`, `CLOSE`, `DRY`, `VOID` and `CANCEL` change a debt. `APPROVE` adds the
  draft's shares. The others change one sector's debt, by exactly the turn's liters, the difference
  that the dry taps make, or the liters canceled.
- **Drafts.** A draft carries in each whole debt, and adds one share for each household, unless its
  sector has retired. It isn't proved that the week can deliver the share that's worked out, and it's
  only tested that a draft uses that share.
- **Suspended sectors.** A share that's worked out promises no more, in all, than the week's inflow
  and what the tank holds beyond its reserve and those sectors' debts. That it's no lower than it
  has to be is only tested.
- **Skimping.** The share that's worked out is lowered just as described above, so it skimps nobody if
  half of it wouldn't. That goes by a trial of each share, and it's only tested that the trial finds
  the same skimping as the draft shows.
- **Deliveries.** A turn delivers its flow for the minutes after its pipes fill, less the dry
  households' part, rounded down to the liter.
- **Priority.** No sector picks a turn while one that's owed more per household is waiting. Picking
  starts from the ledger's debts. Who counts as waiting, and the running total of what each is owed
  as shares are added and turns are picked, are only tested. Open valves go ahead of all picking.
- **Posting.** `APPROVE`, `POST` and `REPLAN` post just the planned turns that aren't yet open, and
  `POST` changes no turn. While a week runs, `MOVE` is the only other command that alters what's
  posted.
- **Keeping a posted turn.** When a sector tries one, what it keeps is inside the posted hours. It
  keeps them exactly if the planner finds room for them all, and they give some water, but no more
  than `LONGEST` allows or than it's owed, rounded up to a minute.
- **Opening on time.** `OPEN` saves the valve's sector and time as given. If that's the start of one of
  its planned turns, and isn't before now, the valve is saved as due to close at that turn's end. If
  it's before now, and the start of a posted turn that no other opening has, it's due no sooner than
  that turn's end. The length for any other opening is only tested.
- **Moves.** An accepted move takes the named turn, which isn't open, to just the time asked, with the
  same length. New hours are in what's left of the week, and an hour from the sector's other planned
  or open turns. No other planned turn changes. The new hours are posted, in place of just that
  sector's posted turns that overlap the old ones, or if there are none, of its standing turns that
  none of its planned turns overlapped. Every move is put to the safety check, and refused if it
  fails. That a valid move is accepted, the hour from closed turns, and that a repeat changes nothing
  are only tested. A later revision may still cut or drop the turn.
- **Changes.** The list behind `CHANGES` has every standing turn that isn't planned, and every turn
  not yet open that wasn't posted. A posted turn stands at least until it's over, or its sector opens
  during its hours or in the hour before. That such an opening does end it is only tested.
- **The last night.** While the tank can hold that night's inflow, no command plans a turn that ends
  after 22:00 on the seventh day, unless its valve is already open. A plan or a draft that an
  earlier version saved may have such a turn until the next report.
- **Refusals.** `DRY`, `VOID`, `READING`, `NOW` and `FINISH` are refused exactly when they're invalid.
  `CANCEL` is accepted exactly when it names what's owed now, and cancels from 1 L up to that much.
  That the checks below then let them be saved is only tested.

### Where the proofs stop
The proofs are about commands that finish, and they trust the store. These parts of the rules above
are only tested.
- **The console** reads a line, finds the sector and the time that it names, passes them to the
  command, and prints the reply.
- **The rest of the planner** decides which posted turns a sector tries, where there's room and how a
  turn is cut, and puts every picked turn in the plan. So it isn't proved that a sector gets a turn
  whenever one would fit.
- **An open valve** runs until it's due while that's safe and owed. The plan shows every open valve,
  which the safety check and `FINISH` rely on.
- **The records** keep a draft's level, an opened valve's flow, the time from `NOW`, a change in the
  tank's size, and what a finished week had posted.

### Checked on every change
A change isn't saved if one of these checks fails.
- The plan passes the safety check. That the planner's plans always do is only tested.
- What a sector is owed is the sum of its ledger entries, which are never changed or removed. No
  share is taken back, and what counts as delivered is the sum of the reported turns.

### Only tested
Everything else is only tested, including how nights rotate.
- The planner is compared with a slow model, also when valves are open or resting, and when turns are
  posted.
- Generated sessions change settings midweek, report out of order and reopen weeks. They keep their
  own account of the tank, the debts and the nights. Each request has to be accepted exactly when
  it's valid, and change nothing if it's sent again at once. The printed plan has to be safe, and be
  either the one that was kept or what the planner makes of that account.
- Those sessions also look for a turn that isn't worth filling the pipes, read why `NOTICE` gives a
  sector none, and check each `CLOSE` for the warning of an empty tank. They keep their own note of
  what's posted, and compare it with `CHANGES`, `POST`, `REPLAN` and each revision's reply.
- They move turns too, often to within a minute of a limit, and work out for themselves whether the
  tank, the valves and the rests allow it. A turn that replaced a lost one, and was moved, has to
  stay when the lost hours fall free.
- Valves are opened on time after later reports and missed turns, and have to keep their hours.
- With valves up to ten minutes late and plenty of water, every turn runs inside its posted hours.
- Other sessions look in the printed plan for a sector that's left short by a less needy one, or
  given a new night turn that it should have been spared.
- Generated plans are searched for a night that could have been by day, and drafted shares are
  compared with the water in the tank, and with what the notice then gives each sector.
- Simulations try crashes, disk faults and operators who race.
- The examples on this page are run, and have to get the replies that are shown.
- The largest week, of 10,752 turns, is drafted in about two seconds, or about ten if its share has
  to be lowered. A revision or a move takes under a second.

## The code
Each of these is a .stet file in src/.

| Modules | What they do |
|-|-|
| main, talk, protocol, reply, rejection | They listen, read each line, and send its reply or its refusal. |
| commands, weeks, reports, moving | They carry out the requests that write. All of a move is in moving. |
| queries, notice | They answer the requests that read, and word the notice. |
| share | It works out how much to promise, and the draft that comes of a share. |
| planner, timetable | The planner decides who picks, and the timetable finds where a turn fits. |
| posting | It says which posted turns stand, and how the plan differs from them. |
| matching | It finds the turn that a valve was opened for, and ticks off reports that go as planned. |
| estimate | It works out the tank's level, and when it may have been empty. |
| plan | It has the safety check. |
| ledger, debts | The ledger keeps what's owed, and debts states what each command may do to that. |
| state | It has everything that's saved, and the rules that each change is checked against. |
| network, week, run, calendar, units | They define the values that the rest work on. A *run* is a turn as it really happened, and can give its times in another week's minutes. |

Most tests are beside their module, in a .tests file of the same name. They type requests with the
helpers in console.tests, and many start from a hillside in hillsides.tests. The generated sessions are
in commands.tests: operator.tests types their steps, logbook.tests keeps their own account, and
checks.tests compares the replies with it. readme.tests runs this page's examples, and test/run.py runs
the built server on the largest weeks.

A change has to pass `stet prove --thorough`, and then `stet test --thorough --scripts`.
