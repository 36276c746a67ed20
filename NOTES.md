# Notes

## Open questions about the spec
1. Should a broker ever bid more than a claim could earn? Today it may, since it also prices how the
   claim would change everyone's steering. Up to 3% of sales go that way, and in
   `Quill Pip --seed 94`, Pip pays 52 coins for a claim that could earn 10. The alternative is to
   cap a bid at the lot's printed "could earn".
2. Should a broker with the last word on a lot with no bids allow for who gets it free? Today it
   imagines any rival getting it, though it's sure to be the opener. Allowing for that made no
   broker stronger over 600 days, and would change about one seeded day in 15.
3. Should names that only look alike be refused? Today `Ann` can sit with an `Ann` that has a
   zero-width space in it, and a name can be wholly invisible. Case is compared by Unicode's default
   rules, so the Turkish `IŞIK` and `Işık` count as two names. The alternative is to refuse these.
4. Does the game need a proof that it never crashes or hangs? Today that's only tested.

## Rules that must always hold
1. The note only moves along an unpaid debt of whoever holds it.
2. A payment takes exactly the note's value off that one debt, and nobody pays more than they owe.
3. Each payment earns exactly one commission, and it goes to the player who bought that claim.
4. The day ends when the holder owes nothing, and never before.
5. A claim goes to its highest bidder, who pays what they bid. Nobody else pays, and nobody spends
   coins that they don't have.
6. A move that's refused costs me nothing: no coins and no turn.
7. Brokers play by the same rules as I do.
8. A debt is a whole number of notes, and a payment erases one note's worth of it. So the note can
   go round a loop more than once.
9. A player may steer the note along a rival's claim, and the rival collects.
10. A choice passes the turn to the next seat. A payment with no choice in it uses no turn.

## Other rules
- Debts are £20 to £80. Nobody owes the same creditor two debts, though two may owe each other.
- The note starts with someone who has more than one creditor.
- Each day, the next seat opens the first lot and steers first. Each lot is opened by the next seat.
- A bid of 0 is a pass. Someone who can't afford to raise passes without being asked.
- A broker calls a loop profitable if it would collect more than an even share of the commissions
  on it. It only announces a dead end that's at most four payments away.
- A tie for the most coins is a shared win.
- A seed gives the same towns whoever plays, and the same game if the players and answers are the same.
- A player who is named alone is joined by two brokers. Names have to differ by more than case.
- An answer that's blank or makes no sense is asked for again. Only `quit` has to be typed in full.
- A game that's cut short has no winner. The exit code is 0 after `quit`, 1 if the input ends or
  can't be read, 2 for a bad command line, 101 if the output can't be written, and 141 if it goes to
  a pipe that's closed.
