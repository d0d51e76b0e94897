# Dual scorer correction log

Two cricket scorers, A and B, record and undo deliveries on devices that work while disconnected.
This is the set of rules by which their devices, and any scoreboards (C, D and so on), reach the
same scorecard. A command runs them on a simulated network that loses, delays and repeats messages
while nodes crash and restart.

    stet build                              # writes tmp/main
    tmp/main simulate                       # a random innings, with mistakes and faults
    tmp/main simulate --overs 50 --loss 60 --nodes 5 --seed 7
    tmp/main play examples/dispute.txt      # a script
    printf 'A records 1: 4 wd\nB records 1: 6 wd\nsettle\nshow C\n' | tmp/main play

The last one ends with:

    Card on C:
      Over  Balls  Runs  Score  Deliveries
         1  1-2       5    5/0  4? wd
      Total: 5/0 in 0.1 overs
      Ball 1 is disputed: A1 says 4, B1 says 6 (counting A1)

Both commands take `--trace`, which prints every message, save and crash, and `--help` lists the
other options. The same seed gives the same run. The exit code is 1 if a device refuses a step of a
script or the nodes break a rule, and 2 for a bad script or option.

## Scripts
| Line | What happens |
|-|-|
| `A records 7: 0 4 wd` | A records balls 7, 8 and 9. Each record gets an identity, such as A3, which is printed. |
| `B undoes A3` | B undoes a record, which may be either scorer's. |
| `B undoes A3: nb` | The same, with a replacement for that ball. |
| `disconnect B`, `connect B` | B leaves or joins the network. It works in either state. |
| `crash B`, `restart B` | B loses its memory, or starts again from its disk. |
| `wait 10` | Ten ticks pass. Messages only move during `wait` and `settle`. |
| `settle` | Time passes until the nodes that are up and connected hold the same records. |
| `show C`, `log C` | Prints C's scorecard, or all its records. |

A delivery is up to three parts joined by `+`, in this order: `wd` or `nb`, the runs, and
`out:NAME`. So `nb+4` is worth five runs, and `1+out:Root` is a single and a wicket. `#` begins a
comment. A script's network is perfect unless you give `--loss`, `--repeat` or `--delay`.

## How it works
- **The log** (src/book.stet) is a set of records that only grows. An undo is a record too, and an
  entry stands if no undo names it, so neither repeats nor the order of arrival matter.
- **Entries are matched and ordered by ball number.** Ball 7 is the seventh one bowled, counting
  wides and no-balls, so correcting an earlier ball never renumbers it.
- **The card** (src/scorecard.stet) is worked out afresh from the entries that stand. If a ball's
  entries differ, the card shows them all, and counts A's until a scorer undoes the wrong one. It
  also lists the balls that only one scorer has, and those that nobody has.
- **A node** (src/node.stet) saves a new record and then sends it to everyone. When it starts, and
  every five ticks, it tells the others how far it holds each scorer's records without a gap, and
  they reply with all that they have beyond that. That's how it catches up after any fault.

## What's proved
- Two nodes that hold the same records, in any order, work out the same overs, totals and disputes.
- The entries on a card are exactly those whose record is held and is named by no undo that's held,
  however many undos name it and whichever came first.
- Each ball has one line on the card, with all of its entries. The runs and wickets are those of one
  entry from each line, plus a run for each wide or no-ball.
- A ball is marked as disputed exactly when two of its entries differ.
- Every over ends on its sixth legal delivery, except that the last may be unfinished.
- No step of a running node drops or changes a record, and each record that it gains is handed over
  to be saved. A restarted node holds every identity on its disk, and a new record's identity is one
  that its node doesn't hold.
- After one summary and its reply, the node that asked holds every identity that the other does.

## What's only tested
- That records reach the disk before they're sent, so that a crash, even partway through a step,
  loses no accepted record and reuses no identity.
- That nodes keep asking, and so all end up with every record on a bad network.
- Which entry counts during a dispute, the printed text of cards and logs, the lists of balls that
  one scorer or nobody has, reading scripts, and the simulator itself.

Each run of `simulate` also checks that every node has every accepted record and the same card, and
that the card, once corrected, is what was bowled.
