# Notes

## Open questions
- **Does a log cover more than one innings?** The spec never mentions innings, so a log is one
  running total. It doesn't end at ten wickets or at any number of overs.
- **Can an undo be undone?** Here an undone record stays undone, since otherwise two scorers who
  undid the same record would have to take back both undos. To bring a ball back, record it again.
- **Can a device lose its disk?** Here a crash loses memory and unfinished writes, but nothing that
  was saved. A scorer's device that came back empty would give out old identities again.

## Rules that must always hold
1. Devices that hold the same records show the same overs and totals.
2. An undo takes out the record that it names, and nothing else, exactly once: even if both of us
   issue it, or it arrives before that record.
3. A ball that we both record counts once.
4. If our entries for a ball differ, we are shown both.
5. Six legal deliveries make an over. Wides and no-balls add runs, but aren't among the six.
6. A crash never loses a record that my device accepted, and no identity names two records.
7. Once our devices can talk again, they all end up with every record.
