# Notes

## Open questions
- **Does a log cover more than one innings?** The spec never mentions innings, so a log is one
  running total. It doesn't end at ten wickets or at any number of overs, and a batter can be out
  twice.
- **Can an undo be undone?** Here an undone record stays undone, since otherwise two scorers who
  undid the same record would have to take back both undos. To bring a ball back, record it again.
- **Can a device lose its disk?** Here a crash loses memory and unfinished writes, but nothing that
  was saved. A scorer's device that came back empty would give out old identities again, and the
  nodes would then show different cards for good.
- **Should a ball that the scorers number differently be matched?** Here it isn't. If A records
  `1 4 4` and B, with one tap too many, `1 4 4 4`, the total is 13 and not 9, and the only sign is
  "Only B has ball 4". The total could instead leave out balls that aren't confirmed, but then it
  would stand still while a scorer is away.
- **Should the card mention a last ball whose entries are all undone?** If the scorers dispute it,
  and each undoes the other's entry, it leaves the card with no remark until a later ball is
  recorded. That looks just like a ball that was never bowled, which should leave no remark.
- **Should replies be limited?** Here every node answers every summary in full, so a slow network
  holds many copies of a backlog. Catching up on 450 overs with `--nodes 26 --delay 1000` can take
  4.5 GB, and more with `--repeat`. With a limit, catching up would take several exchanges.

## Rules that must always hold
1. Devices that hold the same records show the same overs and totals.
2. An undo takes out the record that it names, and nothing else, exactly once: even if both of us
   issue it, or it arrives before that record.
3. A ball that we both record counts once.
4. If our entries for a ball differ, we are shown both.
5. Six legal deliveries make an over. Wides and no-balls add runs, but aren't among the six.
6. A crash never loses a record that my device accepted, and no identity names two records.
7. Once our devices can talk again, they all end up with every record.

## Other rules
- Scorers give each ball's number themselves. One who loses count puts later entries on the wrong
  balls, which shows as disputes or as balls that only they have, and has to correct each one.
- A replacement is for the same ball as its target. To move an entry, undo it and record it again.
- An undo takes out one record, and not the ball: the other scorer's entry for that ball still counts.
- A scorer can only undo an entry that's on their device. It may be one that's undone already.
- Undoing a replacement takes out the replacement, and doesn't bring back what it replaced.
- A scorer may record a ball twice. It counts once, and if the two differ, that's a dispute. During
  a dispute A's latest entry counts, or B's latest if A has none.
- A ball that nobody has is left out of the overs, so they're counted from the balls that are there.
- A wide or a no-ball is worth one run, plus any that were scored. Byes and leg byes are just runs.
- Batters' names are one word with no `+` or `#`, and are compared exactly. Any delivery may have
  one dismissal.
- Ball numbers and a delivery's runs go up to 4,294,967,295.
- A script is checked before any of it is played, and stops at the first step that a device refuses.
- Restarting a node that's running stops it first. Crashing one that's down does nothing.
- Nodes that can talk but don't catch up have broken rule 7. `settle` and `simulate` say so after
  waiting long enough for 50 exchanges to get through: 252 ticks on a perfect network, and about
  2.5 million at 99% loss.
