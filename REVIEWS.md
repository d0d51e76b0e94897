# Reviews

## 2027-01-06, at 90e539f
**No bug found.**

### What I tried
- 3,000 random scripts of entries, undos, replacements, moves, disconnections and restarts, at up to
  90% loss, against a separate model of the rules. All 18,825 cards and their logs matched word for
  word, including 4,872 folded lines and 1,269 hints.
- 300 runs of a script with a repeated undo and an undone move, while the scoreboard kept
  restarting. In 191 an undo came before its target. All ended on the right total.
- 6,000 short simulations, with each fault from none to its limit. None failed or hung. On 200 more
  seeds, the final score was the same with and without mistakes, slips and crashes.
- README.md's two sample cards, the highest ball and runs, bad deliveries, ranges and options, names
  in other alphabets, CRLF, a byte order mark, a link, a folder, and the program's own output.
- Large scripts: a slip over 200,000 balls, 100,000 entries on one ball, and 500 undone moves of
  2,700 entries. Each took under 3 s.

### Gaps for the owner to decide
Each follows README.md and NOTES.md, but could hurt a user. Here `;` separates a script's lines.

1. **A correction that crosses a move lands on the wrong ball, and can count twice.**
   `B records 1: 1 6; settle; B moves 2 to 3; B undoes B2: 4; A undoes B2: 4; settle; show C`
   gives 9/0 in 0.3 overs. Both scorers made the same correction, and meant 5/0 in 0.2. There's no
   dispute, just "Only A has" and "Only B has". If A already has a right entry on the old ball, the
   stray replacement counts in its place, and that does show as a dispute. Should the card point out
   a replacement that isn't on its target's ball?
2. **A `#` inside a name silently drops the rest of the line.** `A records 1: out:Khan#2 4 6`
   records just `out:Khan`, and exits with 0. Should a `#` inside a word be a bad script?
3. **Undoing the earlier of two moves may shift nothing back.**
   `A records 1: 1 2 3; A moves 1-3 to 2; A moves 2-4 to 3; A undoes A4; show A` accepts the undo,
   and leaves the entries on balls 3-5. A scorer may expect 2-4. Should the device say so?
4. **One wicket can count twice until a slip is mended.**
   `A records 1: 1 out:Root; B records 1: 1 1 out:Root; settle; show C` gives 1/2, though each book
   has one wicket. Ball 2 is disputed, but the slip is too short for the hint. Should the card
   remark on a batter who's out twice?
5. **A dispute can quote two entries that look the same.** `out:José` with a one-character `é`, and
   with `e` and a combining accent, gives "A1 says out:José, B1 says out:José". Should they match?
6. **Extreme runs are costly.** Two scorers catching up on 450 overs with
   `--nodes 26 --delay 1000 --repeat 100` took 1.8 GB. Also, though no document says so, the time
   that `simulate` takes with crashes grows with the square of the overs: 0.1 s for 450, 21 s for
   8,000, and 16,000 was stopped at 70 s. With `--crashes 0`, the limit of 65,535 takes 6 s. No real
   innings is near that, so I don't count it as a bug.
