# Dual scorer correction log

Two cricket scorers, A and B, record and undo deliveries on devices that work while disconnected.
This is the set of rules by which their devices, and any scoreboards (C, D and so on), reach the
same scorecard. A command runs them on a simulated network that loses, delays and repeats messages
while nodes crash and restart.

    stet build                              # writes tmp/main
    tmp/main simulate                       # a random innings, with mistakes and faults
    tmp/main simulate --overs 50 --loss 60 --nodes 5 --seed 7
    tmp/main play examples/dispute.txt      # a script
    printf 'A records 1: 4 wd\nB records 1: 6 wd\nsettle\nshow C\n' | tmp/main play

The last one ends with:

    Card on C:
      Over  Balls  Runs  Score  Deliveries
         1  1-2       5    5/0  4? wd
      Total: 5/0 in 0.1 overs
      Ball 1 is disputed: A1 says 4, B1 says 6 (counting A1)

Both commands take `--trace`, which prints every message, save and crash, and `--help` lists the
other options. The same seed gives the same run. The exit code is 1 if a device refuses a step of a
script or the nodes break a rule, and 2 for a bad script or option.

## Scripts
| Line | What happens |
|-|-|
| `A records 7: 0 4 wd` | A records balls 7, 8 and 9. Each record gets an identity, such as A3, which is printed. |
| `B undoes A3` | B undoes a record, which may be either scorer's. |
| `B undoes A3: nb` | The same, with a replacement for that ball. |
| `disconnect B`, `connect B` | B leaves or joins the network. It works in either state. |
| `crash B`, `restart B` | B loses its memory, or starts again from its disk. |
| `wait 10` | Ten ticks pass. Messages only move during `wait` and `settle`. |
| `settle` | Time passes until the nodes that are up and connected hold the same records. |
| `show C`, `log C` | Prints C's scorecard, or all its records. |

A delivery is up to three parts joined by `+`, in this order: `wd` or `nb`, the runs, and
`out:NAME`. So `nb+4` is worth five runs, and `1+out:Root` is a single and a wicket. `#` begins a
comment. A script's network is perfect unless you give `--loss`, `--repeat` or `--delay`.

## How it works
- **The log** (src/book.stet) is a set of records that only grows. An undo is a record too, and an
  entry stands if no undo names it, so neither repeats nor the order of arrival matter.
- **Entries are matched and ordered by ball number.** Ball 7 is the seventh one bowled, counting
  wides and no-balls, so correcting an earlier ball never renumbers it.
- **The card** (src/scorecard.stet) is worked out afresh from the entries that stand. If a ball's
  entries differ, the card shows them all, and counts A's until a scorer undoes the wrong one. It
  also lists the balls that only one scorer has, and earlier ones that nobody has.
- **A node** (src/node.stet) saves a new record and then sends it to everyone. When it starts, and
  every five ticks, it tells the others how far it holds each scorer's records without a gap, and
  they reply with all that they have beyond that. That's how it catches up after any fault.

## What's proved
**The card**
- Two nodes that hold the same records, in any order, work out the same overs, totals and disputes.
- The entries on a card are exactly those whose record is held and is named by no undo that's held,
  however many undos name it and whichever came first.
- Of the entries that have the same ball number, just one counts: A's latest, or else B's latest.
  The runs and wickets are those that count, plus a run for each wide or no-ball. A ball that the
  scorers give two different numbers counts twice.
- Every over ends on its sixth legal delivery, except that the last may be unfinished.
- An over's runs are those of its own balls, its score adds up the overs so far, and the last over's
  score is the total. The overs figure is the number of finished overs, and the legal balls after
  them. The proof stops at these numbers, short of printing them.
- A ball is disputed exactly when two of its entries differ, and then one row of the card's text
  quotes them both. The proof stops at that row: the words for each entry, and printing the row, are
  only tested.

**Crashes.** These hold at the simulated ground (src/ground.stet) after any mix of steps, lost and
repeated messages, and crashes, even partway through a step. Its disks write whole records in
order, and keep them. Any other host has to save before it sends, as this one does.
- A scorer's device that's running, and doesn't crash meanwhile, accepts any delivery, and an undo
  of any entry that it holds. What it accepts is on its disk, under an identity that no device had.
- No disk loses a record, and a running node, restarted or not, holds just what's on its disk.
- A record is on its author's disk before it's in any message or on any other disk.
- No identity names two records, on one device or on two.

**Catching up**
- A node asks for what it lacks at its first tick and at every fifth after that, whatever else it
  does. Its summary says exactly how far it holds each scorer's records without a gap.
- After one summary and its reply, the node that asked holds just the records that either held,
  given that no identity names two records.
- So any two running nodes at the ground show the same card after one exchange each way. The proof
  hands those messages straight from one node to the other.

## What's checked as it runs
- `settle` only succeeds once the nodes that are up and connected hold the same records. If they
  still don't after far longer than the network could explain, the run ends with 1.
- `simulate` (src/audit.stet) also ends with 1 unless each record's author holds it too, every node
  has every accepted record unchanged and the same card, and the corrected card has every ball that
  was bowled and no wrong entry.

The tests make each of these checks fail, by giving it bad books or too little time.

## What's only tested
- That the ground ticks each node and gets its messages to the right nodes, so that exchanges do
  happen on a bad network, and all nodes end up with every record.
- The printed text of cards and logs, that only disputed balls are listed as disputed, and the lists
  of balls that one scorer or nobody has.
- Reading scripts and options, the network's odds, and the simulated innings and scorers.
- That `settle` stops as soon as the nodes agree, and that its ticks don't slow as the log grows.
