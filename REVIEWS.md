# Reviews

## 2027-01-09, at 1af239c
Two bugs were found. Each input starts on empty records.

### Bug 1: a drafted share promises water that the week can't deliver, and a sector gets none
    TANK 60000 5000
    SECTOR Alto 60 70 10
    SECTOR Bajo 30 60 20
    SECTOR Cerro 10 70 30
    DRAFT 2027-01-11 20000 0

**Right:** a share of about 110 L, and a turn for each sector. A draft "divides what the week can
deliver, after old shortfalls, equally among the households" (NOTES.md). The tank can spare 15,000 L,
and filling each sector's pipes once takes 4,000, which leaves 11,000 for 100 households. With 109
named as the share, the program serves all three in full.

**Seen:** a share of 130 L, which no plan could deliver. Alto and Bajo get it all, and Cerro has no
water all week: `no turn fits, so its 1300 L carry forward`. The debt is kept.

It's common when water is scarce. In 53 of 600 random first drafts, with 2 to 8 ordinary sectors, some
sector got no water. In 44 of those, a smaller named share served every sector in full.

### Bug 2: a posted turn that opens exactly on time is given another turn's length
    TANK 60000 5000
    SECTOR Alto 40 50 20
    DRAFT 2027-01-11 60000 0 500
    APPROVE 1
    MOVE Alto 2027-01-11 10:45 TO 2027-01-13 08:00
    OPEN Alto 2027-01-11 06:00
    CLOSE Alto 2027-01-11 09:40
    DRY 1 4
    OPEN Alto 2027-01-13 08:00

Before the last line, `PLAN` has the agreed turn, Wed 08:00-11:40. It also has a make-up turn of 40
minutes on Monday, which is never posted and never happens.

**Right:** `Close Alto on Wed 2027-01-13 11:40.` The turn was agreed and posted, is still owed, fits in
full, and opened to the minute (rules 10 and 14). A missed turn "is planned again once it's past".
This is the answer if `NOW 2027-01-13 08:00` is sent just before, which only repeats the time.

**Seen:** `Close Alto on Wed 2027-01-13 08:40.` Alto gets 1,000 L of the agreed 10,000, and has to fill
its pipes again at 09:45-13:25 for the rest. NOTES.md gives a valve that opens late or early the
length of its sector's first planned turn, but this one opened on time.

If the missed turn is the longer one, the valve runs over, and takes a neighbor's agreed hours:

    TANK 60000 5000
    SECTOR Alto 40 50 20
    SECTOR Bajo 20 60 5
    DRAFT 2027-01-11 60000 0 200
    APPROVE 1
    OPEN Alto 2027-01-11 06:00
    CLOSE Alto 2027-01-11 08:30
    MOVE Alto 2027-01-11 10:15 TO 2027-01-12 08:00
    MOVE Bajo 2027-01-11 09:00 TO 2027-01-12 09:00
    DRY 1 40
    OPEN Alto 2027-01-12 08:00

Alto should close at 08:50, as agreed, and Bajo keep 09:00-10:12, as they do after a `NOW`. Instead
Alto is to close at 10:30, and Bajo is pushed to 10:30-11:42.

### For the owner to decide
README.md or NOTES.md names each of these, but each could hurt somebody. They start from the ticket's
week, in which Alto has Monday 06:00-09:00, Bajo 09:00-10:12 and Cerro 10:15-12:55.

- **An agreed move can be undone by an ordinary report.** Alto opens at 06:31, and Bajo's new turn is
  moved from 13:00 to Wednesday. Alto then closes at 09:00. Bajo loses Wednesday, and is put back at
  Monday 09:00, that very minute. The reply names Bajo, but `CHANGES` has no `now` line for it.
- **A move into the last night is refused,** as for Bajo to Sunday at 21:00. The ticket allows it.
- **A late reading hides an empty tank.** With 3,000 L in the tank and no inflow, Alto opens at 06:00.
  A `READING` of 2,000 L at 09:30 is entered before its `CLOSE` at 09:00. Alto is charged 8,000 L and
  owed nothing. The reply warns of the reserve, but not that the tank may have been empty.
- **Turns that ran but weren't reported are planned again.** With a draft level of 26,000 L, `NOW` at
  13:00 plans all three again on 26,000 L. If they did run, 6,280 L are left, and nothing warns of it.
- **A second report of dry taps replaces the first.** `DRY 1 10` and then `DRY 1 1` take Alto's debt
  from 2,000 L to 200 L, and the reply doesn't say that ten households were dropped.
- **An open valve takes the last water.** A `READING` of 7,000 L at 08:00 gives Alto the spare 2,000 L
  on top of its 5,000, while Bajo and Cerro get none.
- **A week approved for the wrong day blocks the right one.** Once a week of Tuesday 2027-01-12 is
  approved and finished, neither that Monday's week nor the next can be drafted.

### What else was tried, without finding a bug
- 879 random sessions of three weeks each (105,000 steps), with repeats and kills, against a separate
  account of the debts, the reserve, the valves and the clashes. Each of their 15,500 moves was
  accepted exactly when README.md says, and changed no other turn.
- 700 drafts revised with no news, most of them also after a move. No turn changed.
- Sixteen operators moving two turns into the same hours, and then a kill and a restart.
- A second server on the same folder, the folder through a link, and each of its files cut short. The
  server either had all the records, or refused to start.
- Web requests, bytes that aren't UTF-8, a line that's too long or cut off, names that look alike or
  look like commands, and the ends of the ranges for numbers and dates.
- 200 sectors with 16 valves and about 2,800 clashes. No command took a second.

## 2027-01-09, at db268fa
One more bug was found. The code is the same as in the review above, so its two bugs are still there.

### Bug 3: a valve that opened on time is shut off early if another report is entered first
On empty records:

    TANK 60000 5000
    VALVES 2
    SECTOR Alto 40 50 20
    SECTOR Bajo 20 60 5
    SECTOR Cerro 30 40 10
    DRAFT 2027-01-11 60000 0 200
    APPROVE 1
    OPEN Bajo 2027-01-11 06:00
    CLOSE Bajo 2027-01-11 07:12
    OPEN Alto 2027-01-11 06:00

The notice has Alto at 06:00-09:00, Bajo at 06:00-07:12 and Cerro at 07:15-09:55. Both valves keep to
it to the minute, but word from Alto's keeper comes last.

**Right:** `Close Alto on Mon 2027-01-11 09:00.`, with no warning. That's the answer if the same three
reports are entered in time order. The turn is posted, owed and safe. NOTES.md says that a reported
turn "takes the place of a posted one by the time that it really opened", and that an open valve
"finishes its turn, unless that's unsafe or no longer owed".

**Seen:** `WARNING: it isn't this sector's turn.` and `Close Alto now.` Alto's water stops 108 minutes
early, at 2,600 L of its 8,000. The rest stays owed, but needs its pipes filled again, in hours that
were never posted. It depends on the other turns: without Cerro, the reply is right.

Unlike in bug 2, no turn was missed, and a `NOW` beforehand brings it on. These start from the ticket's
week, with one valve:
- After `READING 57750 0 2027-01-11 06:45`, `OPEN Alto 2027-01-11 06:00` gets the same wrong reply.
- After `NOW 2027-01-11 06:20`, it gets `Close Alto on Mon 2027-01-11 08:40.`, with no warning. That's
  20 minutes and 1,000 L short of the posted turn.
- It also goes the other way. Cerro is moved to 15:00, and Alto and Bajo run as posted. After `NOW` at
  14:00, `OPEN Cerro 2027-01-11 13:00` is two hours early, so the operator should be told to close it,
  as happens without the `NOW`. Instead it may run until 15:40, with no warning.

### For the owner to decide
Each of these may be meant, but could hurt somebody. All but the last use the ticket's tank and sectors.

- **A suspended sector's water is set aside for only a week.** The next draft shares it out again. With
  Alto suspended, 5,000 L in the tank and 2 L a minute, the share climbs from 213 L to 379 L in six
  weeks, though the inflow supports about 205 L. Alto is then owed 80,080 L, and the tank can spare
  15,000. After `RESUME Alto`, Bajo and Cerro get no water at all for three weeks.
- **Correcting a turn's time drops its dry taps.** The only way is to `VOID` it and report it again.
  After `DRY 1 10`, changing Alto's closing from 09:00 to 08:59 takes its debt from 2,000 L to 50 L. No
  reply says that `DRY` has to be sent again.
- **A corrected turn is charged at today's flow.** Alto runs 06:00-09:00 at 50 L a minute, and its flow
  is later changed to 80. The same correction then turns its 8,000 L into 12,720 L.
- **A week's first valve can't be reported as opening early.** Once the week of 2027-01-18 is approved,
  `OPEN Alto 2027-01-18 05:55` for its 06:00 turn gets `ERR bad`. Reopening the week before takes the
  report, but says `Close Alto now.`, and the new week can't go on until it's closed.
- **A draft ignores a later reading without a warning.** After a `READING` of 6,000 L at 06:05 on
  2027-01-18, that week can be drafted from 60,000 L, and plans to deliver 50,900 L.
- **With a small tank, the last night doesn't rotate.** This takes a tank that can't hold a night's
  inflow. In one such network of four similar sectors, one had that night in all 16 weeks, and another
  in none. Their night hours in all were 79 and 53.

### What else was tried, without finding a bug
- 450 networks of 3 to 30 sectors, each run as planned for 16 weeks with the tank's level carried on.
  No turn was revised. The nights went round, though a sector that runs longer gets more of them.
- 1,000 drafts, half of them after an unpaid week, to see if a larger share could have been delivered.
  Shares from 15% to 200% larger were tried, and one fitted in only one of those drafts.
- 600 random sessions (95,000 requests) with extreme settings changed midweek, times at the week's ends
  and reopened weeks. None got `ERR down` or a panic.
- 300 sets of records saved by three earlier versions, including the first, then opened and used by
  this one. The settings, ledgers and planned turns were all kept.
- Writes that fail and then work again. The data folder deleted, or its files replaced or overwritten,
  while the server ran: it answered `ERR down`. If the whole folder is swapped for a copy, a report sent
  at once is still confirmed, and is saved only in the old folder. Two seconds later it's refused.
- The console's replies fed back to it, CRLF and tabs, 500 idle callers and one that never reads.
- Five years of weeks (6,240 turns) and a restart, and 60 random networks of 200 sectors. The slowest
  command was a draft, at six seconds on a busy machine.
