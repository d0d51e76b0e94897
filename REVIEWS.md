# Reviews

## 2027-01-06, at 90e539f
**No bug found.**

### What I tried
- 3,000 random scripts of entries, undos, replacements, moves, disconnections and restarts, at up to
  90% loss, against a separate model of the rules. All 18,825 cards and their logs matched word for
  word, including 4,872 folded lines and 1,269 hints.
- 300 runs of a script with a repeated undo and an undone move, while the scoreboard kept
  restarting. In 191 an undo came before its target. All ended on the right total.
- 6,000 short simulations, with each fault from none to its limit. None failed or hung. On 200 more
  seeds, the final score was the same with and without mistakes, slips and crashes.
- README.md's two sample cards, the highest ball and runs, bad deliveries, ranges and options, names
  in other alphabets, CRLF, a byte order mark, a link, a folder, and the program's own output.
- Large scripts: a slip over 200,000 balls, 100,000 entries on one ball, and 500 undone moves of
  2,700 entries. Each took under 3 s.

### Gaps for the owner to decide
Each follows README.md and NOTES.md, but could hurt a user. Here `;` separates a script's lines.

1. **A correction that crosses a move lands on the wrong ball, and can count twice.**
   `B records 1: 1 6; settle; B moves 2 to 3; B undoes B2: 4; A undoes B2: 4; settle; show C`
   gives 9/0 in 0.3 overs. Both scorers made the same correction, and meant 5/0 in 0.2. There's no
   dispute, just "Only A has" and "Only B has". If A already has a right entry on the old ball, the
   stray replacement counts in its place, and that does show as a dispute. Should the card point out
   a replacement that isn't on its target's ball?
2. **A `#` inside a name silently drops the rest of the line.** `A records 1: out:Khan#2 4 6`
   records just `out:Khan`, and exits with 0. Should a `#` inside a word be a bad script?
3. **Undoing the earlier of two moves may shift nothing back.**
   `A records 1: 1 2 3; A moves 1-3 to 2; A moves 2-4 to 3; A undoes A4; show A` accepts the undo,
   and leaves the entries on balls 3-5. A scorer may expect 2-4. Should the device say so?
4. **One wicket can count twice until a slip is mended.**
   `A records 1: 1 out:Root; B records 1: 1 1 out:Root; settle; show C` gives 1/2, though each book
   has one wicket. Ball 2 is disputed, but the slip is too short for the hint. Should the card
   remark on a batter who's out twice?
5. **A dispute can quote two entries that look the same.** `out:José` with a one-character `é`, and
   with `e` and a combining accent, gives "A1 says out:José, B1 says out:José". Should they match?
6. **Extreme runs are costly.** Two scorers catching up on 450 overs with
   `--nodes 26 --delay 1000 --repeat 100` took 1.8 GB. Also, though no document says so, the time
   that `simulate` takes with crashes grows with the square of the overs: 0.1 s for 450, 21 s for
   8,000, and 16,000 was stopped at 70 s. With `--crashes 0`, the limit of 65,535 takes 6 s. No real
   innings is near that, so I don't count it as a bug.

## 2027-01-06, second review, at ef91626
**No bug found.** I looked where the first review didn't: the trace, the report's figures, how input
and output can fail, scorers' corrections that meet, and real innings on many nodes.

### What I tried
- 2,000 simulations with `--trace`, replayed by a separate checker (3.5 million events). No node
  sent or received while down or disconnected, sent a record before saving it, or restarted with
  the wrong number. Every summary was exact, and `--trace` changed no run.
- Both totals and every figure of those reports but the ticks, worked out again from the traces. All
  matched, except as in gap 11. The rates of loss and repeats were as asked.
- 500 seeds without slips, against a build from before moves and folding (9b937f1). Traces and
  reports were the same, apart from the dispute lines and the hint.
- A script cut short at each of its 395 bytes, and given twice. A bad one was never partly played.
  Also an empty script, a pipe as the file, a file name that isn't UTF-8, closed input, a full
  output device, control characters, and a name with joiners.
- Both scorers giving way in one dispute, a move or a replacement made twice, a correction after a
  doubled ball was mended, and a hint, a fold and a move at the highest balls.
- Settling after every ball on 26 nodes, for 450 overs at 25% loss and for 50 overs at 99%, and
  simulations of 50 and 450 overs with several faults at their limits. None took over 16 s.

### More gaps for the owner to decide
None breaks a written rule. As above, `;` separates a script's lines.

7. **A card that's known to lack records looks complete.**
   `A records 1: out:Root; B records 1: out:Root; settle; disconnect C; A undoes A1: 0;
   B undoes B1: 0; connect C; A records 2: 4; B records 2: 4; wait 1; show C` gives 4/1 with no
   remark. Neither scorer ever had that score, and it becomes 4/0 once C catches up. C holds A3 and
   B3 but not A2 or B2, so it could tell. Should the card say that records haven't arrived?
8. **A replacement can be left on the wrong ball with no race at all,** so gap 1 is wider than it says.
   - `A records 1: 1 2 3 4; B records 1: 1 3 0; settle; A undoes B3: 4; settle; B moves 2-3 to 3;
     B records 2: 2; settle; show C` gives 11/0 for 10/0. A corrected B's last entry, and B's move
     left the correction on ball 3, where it counts in place of A's right entry. It's disputed.
   - `A records 1: 1 2 3; A moves 1-3 to 11; A undoes A2: 4; A undoes A4; show A` brings two entries
     back, and leaves the corrected one on ball 12. README.md says only that "a wrong move can be
     undone". Should it say to mend the count before correcting entries?
9. **Mending a doubled ball as README.md advises leaves a spare entry, which can outvote a correction.**
   `A records 1: 1 4 4 2; B records 1: 1 4 2; A moves 3-4 to 2; settle; B undoes A2: 6;
   B undoes B2: 6; settle; show C` gives 7/0 where 9/0 was meant, since A3 still says 4. The card
   shows A3 only then, as a dispute. Should README.md say to undo the second entry too?
10. **A script whose lines end in a bare CR can be skipped in silence.**
    `printf '# innings\rA records 1: 4\rshow A\r' | tmp/main play` prints nothing and exits with 0,
    as it's all one comment. Such files are rare. Should a bare CR end a line, or be refused?
11. **With crashes, "Undos that reached a node before their target" can differ from the trace's saves.**
    It did in 83 of the 2,000 runs, and in none without crashes. It counts an early undo that a crash
    then loses, and leaves out one that came with its target but was saved without it, as at tick
    472 of `simulate --seed 1495 --overs 12 --loss 0 --delay 80`. That's a fair reading of
    "reached", and no score depends on it.
12. **Two more costly extremes, beside gap 6.** Just 50 overs took 2.9 GB with `simulate --overs 50
    --nodes 26 --delay 1000 --loss 0 --repeat 100 --slips 100 --mistakes 100`. And `wait` plays every
    tick even when nothing can change: 10 million took 1.5 s, and I stopped the limit of 4294967295
    at two minutes.
