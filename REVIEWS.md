# Reviews

## 2027-01-09, at 5793142
**No bug found.**

### For the owner to decide
**Auto passes when it can't afford its full bid, even if a smaller one would win the lot.** This is
the open question in NOTES.md, and it comes up often. Run `tmp/main --coach --seed 14` and type
`auto`. By lot 12, which averages 18.1, you have 4 coins and both brokers have none. Auto can't
afford 13, so it passes without saying why, and the lot goes free to Quill. A bid of 1 would have
bought it. In 496 of 1,000 three-day games on auto against Pip and Quill (seeds 0 to 999, steering
with no strategy), auto passed at least once for lack of coins when the purse would have beaten the
best bid so far. Should it bid what's left in the purse?

### What was tried
- The 21 cases in ticket.jsonl and turns.jsonl match byte for byte. The 15 in examples.jsonl differ
  only in the help, which later tickets changed.
- test/audit.py's checks at 300 new tables of 2 to 13 players, for 1 to 4 days: with auto, with the
  odds, the coach and both, and again with auto's bids typed.
- 10,000 coached days with all three brokers. None crashed, and the slowest took 2.5 s (seed 105526).
  That town took 33 s with 5,000 more people on auto. Two games of 2,000 days ran to their ends.
- About 40 odd command lines: limits of `--days` and `--seed`, and blank, repeated, look-alike and
  non-Latin names. Look-alikes are accepted, as the owner has already decided.
- About 30 odd answers: signs, fractions, huge numbers, bad UTF-8, a 10 MB line, and a last line
  with no line end. `auto` beside a non-breaking or full-width space is asked for again, at no cost.
- The game's output as its input, closed input, a full disk, and a real terminal with typing ahead,
  Ctrl-D and Ctrl-C.
