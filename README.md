# Dual scorer correction log

Two scorers, A and B, keep the book at a cricket match, each on a device that works while it's
disconnected. This program has the rules by which their devices, and any scoreboards, reach the same
scorecard, and show the scorers where they disagree. It's a command that runs those rules on a
simulated network, which loses, delays and repeats messages while devices crash and restart.

## The words used here
- A **node** is a scorer's device (A or B), or a scoreboard (C, D and so on), which writes nothing.
- A **record** is one thing that a scorer writes: a delivery, an undo, a replacement or a move. It
  never changes, and it has an identity, such as A3 for A's third record. A node's **log** is all
  the records that it holds.
- An **undo** takes out an earlier record, which is its **target**. A **replacement** is an undo
  that also gives the right delivery. A **move** renumbers the balls of a scorer who has lost count.
- An **entry** is a record that says what happened on a ball, so it's a delivery or a replacement. A
  scorer's latest entry is the one with the highest number in its identity, wherever it was moved.
- An entry **stands** on a node if the node holds it, and holds no undo or replacement of it. The
  node's scorecard, or **card**, is worked out from the entries that stand.
- A ball is **disputed** if two entries that stand for it differ, even if one scorer wrote both.
- A **tick** is one step of simulated time. A message takes at least one tick to arrive.

## An example
Build the program, and give `play` a script. Here the scorers disagree about the first ball, and B
corrects it. `settle` waits for the nodes to catch up, and `show C` prints the scoreboard's card.

    stet build
    tmp/main play <<'END'
    A records 1: 4 wd
    B records 1: 6 wd
    settle
    show C
    B undoes B1: 4
    settle
    show C
    END

The program prints each record as it's written, and each card that the script asks for:

    A1 ball 1: 4
    A2 ball 2: wd
    B1 ball 1: 6
    B2 ball 2: wd
    Card on C:
      Over  Balls  Runs  Score  Deliveries
         1  1-2       5    5/0  4? wd
      Total: 5/0 in 0.1 overs
      Ball 1 is disputed: A1 says 4, B1 says 6 (counting A1)
    B3 ball 1: replace B1 with 4
    Card on C:
      Over  Balls  Runs  Score  Deliveries
         1  1-2       5    5/0  4 wd
      Total: 5/0 in 0.1 overs

A ball that both scorers record counts once. The `?` marks the disputed ball, where A's entry counts
until the dispute ends.

`play` also reads a script from a file. `simulate` needs no script: it makes up an innings, has the
scorers make and correct mistakes while things go wrong, and checks the result. With `--slips`, they
also lose count, and mend that by moves.

    tmp/main play examples/dispute.txt
    tmp/main simulate
    tmp/main simulate --overs 50 --loss 60 --nodes 5 --seed 7
    tmp/main simulate --slips 5

Both commands take `--trace`, which prints every message, save and crash, and `--help` lists the
other options. The same seed gives the same run. The exit code is 1 if a device refuses a step of a
script or the nodes break a rule, and 2 for a bad script or option.

## Scripts
| Line | What happens |
|-|-|
| `A records 7: 0 4 wd` | A records balls 7, 8 and 9. Each record gets an identity, such as A3, which is printed. |
| `B undoes A3` | B undoes an entry or a move, which may be either scorer's. |
| `B undoes A3: nb` | B undoes an entry, with a replacement for the ball where B's device has it. |
| `B moves 10-127 to 11` | B's own entries on balls 10 to 127 go to 11 to 128. For one ball, write `B moves 3 to 5`. |
| `disconnect B`, `connect B` | B leaves or joins the network. It works in either state. |
| `crash B`, `restart B` | B loses its memory, or starts again from its disk. |
| `wait 10` | Ten ticks pass. Messages only move during `wait` and `settle`. |
| `settle` | Time passes until the nodes that are up and connected hold the same records. |
| `show C`, `log C` | Prints C's scorecard, or all its records. |

A delivery is up to three parts joined by `+`, in this order: `wd` or `nb`, the runs, and
`out:NAME`. So `nb+4` is worth five runs, and `1+out:Root` is a single and a wicket. A script's
network is perfect unless you give `--loss`, `--repeat` or `--delay`.

CR, LF and CRLF each end one line, in any mix. `#` begins a comment, which may hold any further `#`.
But if a line's first `#` is inside a word, as in `out:Khan#2` or `4##`, that's a bad script.
`4# boundary`, `4 #boundary` and `4#` all begin comments.

## When a scorer loses count
Missing a ball, or entering one twice, is called a slip. Here B misses ball 3, so each later entry
is one ball early:

    A records 1: 1 0 4 wd 2 out:Root 0 6 1
    B records 1: 1 0 wd 2 out:Root 0 6 1
    settle
    show C

The card points that out after the total, and folds the six disputes into one line:

      Total: 15/1 in 1.2 overs
      Out of step: A's balls 4-9 match B's 3-8
      Balls 3-8 are disputed: A says 4 wd 2 out:Root 0 6, B says wd 2 out:Root 0 6 1 (counting A)
      Only A has ball 9

One move makes room for the missed ball, and then no dispute is left:

    B moves 3-8 to 4
    B records 3: 4

Move first, or the move takes the new entry too. For a ball that was entered twice, move the second
entry and all that follow back by one, so that it lands on the first. Undo the second entry too.
Otherwise it can count in place of a later correction.

A wrong move can be undone. But undoing the earlier of two moves doesn't shift back the entries that
the later one took.

Any three or more consecutive balls are folded into one line if A's latest entry for each differs
from B's. The line gives those entries in ball order, and `log` has their identities. If one
scorer's own entries for a folded ball differ, that ball also keeps its own line, so that none is
hidden.

"Out of step" is only a hint, and changes no total. It has these limits:
- It needs a run of A's consecutive balls that equals a run of B's, 1 to 6 balls earlier or later,
  with at least four of A's disputed. So it misses a count that's out by more than six, a slip in
  the last few balls, and one among deliveries that are mostly alike.
- It compares each scorer's latest entry for a ball. A mistake or a gap ends a run, so the run may
  start well after the slip, or stop short of the last ball to move.
- It names one run, the one with the most disputes. Mend that, and the card may show another.
- It doesn't say who slipped, and runs can match by chance. If both slip alike, nothing shows.

## When a correction is left behind
Mend the count before you correct entries, because a replacement doesn't follow its target. If a
correction crosses a move, or a move is undone after a correction, the two end up on different
balls. Only the scorers know which was meant, so the card keeps its total, and ends with:

      A1 is on ball 2, but replaces B2, which is on ball 3

If ball 3 was meant, the replacement's scorer moves it there, with `A moves 2 to 3`. That takes all
of A's entries on ball 2, so if one of them belongs there, undo A1 instead, and record it again on
ball 3. If ball 2 was meant, A1 can stay, but undo any other correction of B2 that's on ball 3, or
the delivery counts twice.

The card has this line for each standing replacement whose own target is on the device and sits on
another ball. It leaves out one that was itself taken by a move that isn't undone, since its scorer
put it there.

The line has two limits:
- A move doesn't take an entry that's already replaced on that device. So the other scorer's
  replacement can stay behind, along with its target, without this line.
- Correcting a replacement that was left behind removes the line, though the delivery can still
  count twice.

## When a card lacks records
A device that has missed some records can show a score that neither scorer ever had. If it holds a
later record by the same scorer, the card says so straight after the total:

      Total: 4/1 in 0.2 overs
      Still waiting for A2-A4, B2

The line goes once they arrive. But a card that lacks only a scorer's newest records has no such
line, so a card without it may still be behind.

## How it works
- **The log** (src/book.stet) is a set of records that only grows. An undo is a record too, so
  neither repeats nor the order of arrival matter.
- **Entries are matched and ordered by ball number.** Ball 7 is the seventh one bowled, counting
  wides and no-balls, so correcting an earlier ball never renumbers it.
- **A move** is one record that lists the entries it took and the ball where each goes. An entry
  sits where the latest move that took it, and isn't undone, put it, so repeats and the order of
  arrival don't matter here either. Making a move reads the log once, however wide its range.
- **The card** (src/scorecard.stet) is worked out afresh from the entries that stand. If a ball's
  entries differ, the card shows them all, and counts A's until a scorer undoes the wrong one. It
  also lists the balls that only one scorer has, and earlier ones that nobody has. Disputes are
  grouped into runs (src/folding.stet) only as the card is printed (src/display.stet). The remarks
  under its total are put in order in src/remarks.stet.
- **A node** (src/node.stet) saves a new record and then sends it to everyone. When it starts, and
  every five ticks, it tells the others how far it holds each scorer's records without a gap, and
  they reply with all that they have beyond that. That's how it catches up after any fault.

## What's proved
In short, it's proved that nodes with the same records work out the same card, that an undo acts
once, that each ball number counts once and is disputed if its entries differ, and that the overs
and totals add up. On the simulated devices, no crash loses an accepted record, and two nodes catch
up if their messages get through. `stet prove` checks all of this.

The proofs cover what a node holds and the card that it works out. The words and numbers that are
printed from those, including the text of every dispute line, are only tested.

**The card**
- Two nodes that hold the same records, moves included, in any order, work out the same overs,
  totals, disputes, missing records and replacements left behind.
- An entry stands, and so is on the card, exactly when the node holds it and holds no undo of it.
  It doesn't matter how many undos name it, or which came first.
- Of the entries that sit on the same ball, just one counts: A's latest, or else B's latest.
  The runs and wickets are those that count, plus a run for each wide or no-ball. A ball that the
  scorers give two different numbers can count twice.
- Every over ends on its sixth legal delivery, except that the last may be unfinished. A ball that
  nobody has isn't among the six.
- An over's runs are those of its own balls, its score adds up the overs so far, and the last over's
  score is the total. The overs figure is the number of finished overs, and the legal balls after
  them.
- A ball is disputed exactly when two of its entries differ, and the card then has a line for it:
  its own, or a folded one. If one scorer's entries for it differ, it always has its own. That the
  printed line shows both entries is only tested.
- A folded run is three or more consecutive balls on each of which A's latest entry differs from
  B's, and it's as long as it can be. Each scorer's version of it is their latest delivery for each
  ball, in order, and A's is the one that counts.
- The card waits for exactly the records that the node lacks although it holds a later one by the
  same scorer. Each scorer's come lowest first, in ranges that are as long as they can be.
- It points out a replacement exactly when that stands, no move that isn't undone took it, and its
  own target is on the node and sits on another ball. Each comes once, with both balls, in order of
  its ball, then A's before B's, then lowest number first.

**Moves**
- A move takes just its scorer's own entries that stand in its range on that device. A scorer's
  node refuses it exactly when there are none, and a scoreboard always does.
- On the node that makes a move, each entry that it takes goes the move's distance, once, and
  nothing else moves. This assumes that a new move isn't already undone, which is only tested.
- On any node, whatever has arrived and however often, each entry is on one ball: where the latest
  move that took it, and isn't undone, put it, or else where it was recorded.
- Neither a move, nor the undo of one that the node holds, loses, changes or brings back an entry.
- An undo or a replacement of an entry is for the ball where that device has the entry.

**Crashes.** These hold for the simulated devices (src/ground.stet) after any mix of steps, lost and
repeated messages, and crashes, even partway through a step. Their disks are simulated too: they
write whole records in order, and keep them until the command ends. A real device would have to
save before it sends, as these do.
- A scorer's device that's running, and doesn't crash meanwhile, accepts any delivery, an undo of
  any entry or move that it holds, and any move with something to take. What it accepts is on its
  disk, under an identity that no device had.
- No disk loses a record, and a running node, restarted or not, holds just what's on its disk.
- A record is on its author's disk before it's in any message or on any other disk.
- No identity names two records, on one device or on two.

**Catching up**
- A node asks for what it lacks at its first tick and at every fifth after that, whatever else it
  does. It asks by a summary of exactly how far it holds each scorer's records without a gap.
- If a summary and its reply both arrive, the node that asked then holds exactly the records that
  either node held.
- So any two running nodes work out the same card after one such exchange each way, if neither gets
  another record meanwhile. That the messages do get through is only tested.

## What's checked as it runs
- `settle` only succeeds once the nodes that are up and connected hold the same records. If they
  still don't after far longer than the network could explain, the run ends with 1.
- `simulate` (src/audit.stet) also ends with 1 unless each record's author holds it too, every node
  has every accepted record unchanged and the same card, the moves have put every accepted entry
  that stands on the ball that it was about, and the corrected card has every ball that was bowled
  and no wrong entry.

The tests make each of these checks fail, by giving it bad books or too little time.

## What's only tested
In short, the tests alone cover reading scripts, all that's printed, the "Out of step" hint, and the
simulated network's delivery of messages. `stet test --scripts` runs them.

- The simulation ticks each node and gets its messages to the right nodes, so exchanges do happen on
  a bad network, and all nodes end up with every record.
- Cards and logs are printed with the right text. Only disputed balls are listed as disputed, and
  the lists of balls that one scorer or nobody has are right.
- Folding leaves the printed overs, total and hint alone, and the dispute lines come in order.
- The lines on missing records and replacements left behind are printed in their places, and change
  no other line. Amid faults, each node's are compared with a simple model's.
- The "Out of step" hint is compared with a search of every pair of balls.
- A new move isn't already undone. Amid faults, each node is compared with a simple model.
- Options and scripts are read correctly, with their line ends and comments, and each step of a
  script is handed to the right device.
- A refusal gives the right reason and advice.
- The network keeps to its odds, and the simulated innings and scorers behave as asked.
- `settle` stops as soon as the nodes agree, and its ticks don't slow as the log grows.

A module's tests are beside it, in a .tests file of the same name. Those that run the whole command
are in src/end_to_end/, by subject, and the scripts in test/ run the built program on large inputs.
