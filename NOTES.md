# Notes

## Rules that must always hold
1. Devices that hold the same records, moves included, show the same card, remarks included.
2. An undo takes out the record that it names, and nothing else, exactly once: even if both scorers
   issue it, it arrives before that record, or that record has been moved.
3. A ball that both scorers record counts once.
4. If two entries for a ball differ, both are shown, even where disputes are folded. A folded line
   covers only disputed balls, and has one delivery for each of them from each scorer, in order.
5. Six legal deliveries make an over. Wides and no-balls add runs, but aren't among the six.
6. A crash never loses a record that a device accepted, and no identity names two records.
7. Once devices can talk again, they all end up with every record.
8. A move shifts each entry that it took exactly once, and no other, however messages repeat,
   whichever arrives first, and whenever a device crashes. It never loses, changes or brings back an
   entry.
9. A remark on a card appears exactly when README.md says. It only points something out, so it
   changes no over, total or other remark.
10. A script means the same whichever line ends it has.

## Other rules
**Scoring**
- A log is one innings, with one running total. It doesn't end at ten wickets or at any number of
  overs, and a batter can be out twice.
- Byes and leg byes are just runs.
- Batters' names are one word with no `+` or `#`, and are compared exactly. Any delivery may have
  one dismissal.
- Ball numbers and a delivery's runs go up to 4,294,967,295.

**Undos**
- A scorer can only undo an entry or a move that's on their device. It may be undone already.
- An undo is final. To bring a ball back, record it again, and likewise for a move. The refusal says
  which of those to do, or neither if the undone record hasn't arrived.
- Undoing a replacement takes out the replacement, and doesn't bring back what it replaced.
- A move can't be replaced.

**Cards and logs**
- A last ball whose entries are all undone leaves the card with no remark.
- If two runs have equally many disputes, "Out of step" names the one with A's lowest first ball,
  and then B's.
- If a folded ball keeps its own line, that comes after the folded one.
- A move, and its undo, are printed under the move's first ball.
- The log lists a record under the ball that was first printed. An entry that sits elsewhere, undone
  or not, says `(now ball 11)` before any other remark.

**Scripts**
- A script is checked before any of it is played, and stops at the first step that a device refuses.
- A backward range, a move to where it starts, or either range reaching outside the ball numbers, is
  a bad script.
- `B moves 3-3 to 5` is the same as `B moves 3 to 5`, and is printed that way.
- Restarting a node that's running stops it first. Crashing one that's down does nothing.

**The simulation**
- A crash also loses unfinished writes.
- With `--slips`, `Moves:` is printed even if it's 0, and `Records:` includes the moves.
- Replies have no limit, so a slow network holds many copies of a backlog. Catching up on 450 overs
  with `--nodes 26 --delay 1000` can take 4.5 GB.
- Nodes that can talk but don't catch up have broken rule 7. `settle` and `simulate` say so after
  waiting long enough for 50 exchanges to get through: 252 ticks on a perfect network, and about
  2.5 million at 99% loss.
