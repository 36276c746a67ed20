# Reviews

## 2027-01-09, at 54f4a73
**No bug found.** This looked where the review below didn't. Its question about auto is still open.

### For the owner to decide
**A broker can throw away a certain win on the last day.** Run `tmp/main Pip Quill Sable --seed 240`.
At payment 11 of day 3, Sable (hard) has 73 coins to Quill's 76, and chooses whom the Smith pays.
Paying the Grocer wins with 93, whatever anyone does next. Sable announces a dead end and pays the
Farmer, which ends the game two payments later with Quill the winner, 86 to 83. No rule says how well
a broker has to play, and it's rare. A broker chose a certain loss over a certain win in 3 of 600
games between all three (once each), and in none of 600 between Quill and Sable. Should brokers steer
to win on the last day?

### What was tried
- The hardest towns. All 3,000,000 that seeds 0 to 999,999 deal in three days were ranked by how much
  Sable has to search at dawn, and the top 40 were played. The slowest game took about 8 s
  (`Sable Quill Pip --seed 716906 --days 2`), with no pause as long as a second.
- test/audit.py's checks of the odds, the coach and auto in 45 first-day towns with the most debt or
  the most choices. Every figure was right, and `odds` took under 5 ms.
- The brokers' strength, in 600 games for each pairing, with the seats rotated. Quill beat Pip in
  457, Sable beat Pip in 572, and Sable beat Quill in 553, so "easy" and "hard" are fair.
- Cheap ways to beat Pip and Quill, in 200 games each, steering by the coach. Always passing won 8,
  always bidding the least won 30, and always bidding the whole purse won none. Auto won 60.
- Answers that come a byte at a time, with a byte-order mark or CRLF, or after a two-minute wait.
  Stopping and resuming the game in mid-answer, non-blocking pipes, an empty environment and other
  locales. Each printed the same game. Two games that share one input each read only their own lines.
- A terminal that hangs up on a half-typed bid. The bid isn't made, and the exit code is 1.
- About 50 more command lines: `--help`, repeated and misspelt options, options among the names,
  and names with bad UTF-8, joiners or direction marks. Tables with wide names and emoji.

## 2027-01-09, at 5793142
**No bug found.**

### For the owner to decide
**Auto passes when it can't afford its full bid, even if a smaller one would win the lot.** This is
the open question in NOTES.md, and it comes up often. Run `tmp/main --coach --seed 14` and type
`auto`. By lot 12, which averages 18.1, you have 4 coins and both brokers have none. Auto can't
afford 13, so it passes without saying why, and the lot goes free to Quill. A bid of 1 would have
bought it. In 496 of 1,000 three-day games on auto against Pip and Quill (seeds 0 to 999, steering
with no strategy), auto passed at least once for lack of coins when the purse would have beaten the
best bid so far. Should it bid what's left in the purse?

### What was tried
- The 21 cases in ticket.jsonl and turns.jsonl match byte for byte. The 15 in examples.jsonl differ
  only in the help, which later tickets changed.
- test/audit.py's checks at 300 new tables of 2 to 13 players, for 1 to 4 days: with auto, with the
  odds, the coach and both, and again with auto's bids typed.
- 10,000 coached days with all three brokers. None crashed, and the slowest took 2.5 s (seed 105526).
  That town took 33 s with 5,000 more people on auto. Two games of 2,000 days ran to their ends.
- About 40 odd command lines: limits of `--days` and `--seed`, and blank, repeated, look-alike and
  non-Latin names. Look-alikes are accepted, as the owner has already decided.
- About 30 odd answers: signs, fractions, huge numbers, bad UTF-8, a 10 MB line, and a last line
  with no line end. `auto` beside a non-breaking or full-width space is asked for again, at no cost.
- The game's output as its input, closed input, a full disk, and a real terminal with typing ahead,
  Ctrl-D and Ctrl-C.
