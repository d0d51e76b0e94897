# Notes

## Rules that must always hold
1. Devices that hold the same records, moves included, show the same card, remarks included.
2. An undo takes out the record that it names, and nothing else, exactly once: even if both of us
   issue it, or it arrives before that record.
3. A ball that we both record counts once.
4. If our entries for a ball differ, we are shown both.
5. Six legal deliveries make an over. Wides and no-balls add runs, but aren't among the six.
6. A crash never loses a record that my device accepted, and no identity names two records.
7. Once our devices can talk again, they all end up with every record.
8. A move shifts each entry that it took exactly once, and no other, however messages repeat,
   whichever arrives first, and whenever a device crashes.
9. Moving never loses, changes or brings back an entry.
10. A folded line covers only balls that are disputed, and its deliveries line up with them, one for
    each ball from each scorer.
11. Folding changes no over, total or hint, and never hides an entry.
12. The remarks on missing records, and on a replacement that isn't on its target's ball, appear
    exactly when README.md says, and change nothing else on a card, in a log or in a simulation.
13. A script means the same whichever line ends it has.

## Other rules
- A log is one innings, with one running total. It doesn't end at ten wickets or at any number of
  overs, and a batter can be out twice.
- Scorers give each ball's number themselves, and balls are matched only by number. One who loses
  count puts later entries on the wrong balls, and mends that with a move.
- A move takes its scorer's own entries that stand in its range on their device, replacements
  included. What it takes, and where each goes, is fixed when it's made.
- An entry sits where the latest move that took it, and isn't undone, put it, or else where it was
  recorded. It keeps its identity, and "latest" goes by identity, wherever it lands.
- An entry's undo or replacement is for the ball where that device then has the entry, and hits it
  wherever it's moved. A replacement doesn't follow its target.
- Either scorer may undo a move, which is printed under the move's first ball. It can't be replaced.
- A device refuses a move that would take nothing, and a scoreboard refuses any. A backward range, a
  move to where it starts, or either range reaching outside the ball numbers, is a bad script.
- `B moves 3-3 to 5` is the same as `B moves 3 to 5`, and is printed that way.
- The log lists a record under the ball that was first printed. An entry that sits elsewhere, undone
  or not, says `(now ball 11)` before any other remark.
- The card says "Out of step" if a stretch of A's balls equals one of B's that's 1 to 6 balls away,
  and at least four of A's are disputed. It names the stretch with the most disputes, and ties go to
  A's lowest first ball, then B's. It changes no total, and hides no dispute.
- Three or more consecutive balls on which A's latest entry differs from B's are folded into one
  line, which gives those entries. A ball where the latest entries agree, or that only one of us
  has, ends the run, even if an earlier entry makes it a dispute.
- A folded ball keeps its own line only if one scorer's entries for it differ from each other. That
  line comes after the folded one.
- With `--slips`, simulated scorers miss balls or enter them twice, and mend that later by moves.
  `Moves:` is then printed even if it's 0, and `Records:` includes the moves.
- An undo is final. To bring a ball back, record it again, and likewise for a move. The refusal says
  which of those to do, or neither if the undone record hasn't arrived.
- A last ball whose entries are all undone leaves the card with no remark.
- An undo takes out one record, and not the ball: the other scorer's entry for that ball still
  counts.
- A scorer can only undo an entry or a move that's on their device. It may be undone already.
- Undoing a replacement takes out the replacement, and doesn't bring back what it replaced.
- A scorer may record a ball twice. It counts once, and if the two differ, that's a dispute. During
  a dispute A's latest entry counts, or B's latest if A has none.
- A ball that nobody has is left out of the overs, so they're counted from the balls that are there.
- A wide or a no-ball is worth one run, plus any that were scored. Byes and leg byes are just runs.
- Batters' names are one word with no `+` or `#`, and are compared exactly. Any delivery may have
  one dismissal.
- Ball numbers and a delivery's runs go up to 4,294,967,295.
- `4## boundary` is a bad script, since its first `#` is inside the word `4##`.
- A script is checked before any of it is played, and stops at the first step that a device refuses.
- A crash loses memory and unfinished writes. A disk is never lost.
- Replies have no limit, so a slow network holds many copies of a backlog. Catching up on 450 overs
  with `--nodes 26 --delay 1000` can take 4.5 GB.
- Restarting a node that's running stops it first. Crashing one that's down does nothing.
- Nodes that can talk but don't catch up have broken rule 7. `settle` and `simulate` say so after
  waiting long enough for 50 exchanges to get through: 252 ticks on a perfect network, and about
  2.5 million at 99% loss.
