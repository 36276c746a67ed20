# Notes

## Open questions about the spec
None.

## Rules that must always hold
1. The note only moves along an unpaid debt of whoever holds it. The day ends when the holder owes
   nothing, and never before.
2. A debt is a whole number of notes, and a payment takes exactly one note's value off that one debt.
   So nobody pays more than they owe, and the note can go round a loop more than once.
3. Each payment earns exactly one commission, and it goes to the player who bought that claim. A
   player may steer the note along a rival's claim, and the rival collects.
4. A choice passes the turn to the next seat. A payment with no choice in it uses no turn.
5. A claim goes to its highest bidder, who pays what they bid. Nobody else pays, and nobody spends
   coins that they don't have.
6. A person's bid is only refused if it's too low or they can't afford it. A bid or a payment that's
   refused costs no coins and no turn.
7. Brokers play by the same rules as people. No broker ever bids more for a claim than it could
   earn, which is the amount printed for the lot.
8. On the last day, a broker that can make sure of winning by its choice of creditor does so. A
   shared win counts.
9. The odds, the coach and auto never change the game. The towns, the brokers' moves, the purses and
   the turns are just what they'd be without them, if the same bids and choices had been typed.
10. A chance is 0% only if no journey from here does it, and 100% only if every journey does. No
    average is more than the claim could still earn.
11. In the coach's review, each player's costs and earnings add up to their "spent" and "collected"
    in the accounts.
12. Auto only bids for someone who asked for it that day, and it never steers. It never bids more
    than the purse, or more than three quarters of a lot's printed average, and it only passes when
    no bid within both would beat the best.

## Other rules
- Nobody owes the same creditor two debts, though two may owe each other.
- The note starts with someone who has more than one creditor.
- A bid of 0 is a pass. Someone who can't afford to raise passes without being asked.
- A broker with the last word on a lot with no bids values it as if any rival might get it, though
  the opener would.
- A broker only announces a dead end that's at most four payments away.
- Each average and chance is rounded by itself, so the printed ones needn't add up: the chances of
  keeping the note can come to 101%, and an average at dusk can differ from the sum of its rows.
- The coach says "coins" after any average, even 1.0.
- Names have to differ by more than case, by Unicode's default rules. Names that only look alike are
  accepted, since the people at one keyboard choose their own. So `Ann` can sit with an `Ann` that has
  a zero-width space in it, or the Turkish `IŞIK` with `Işık`, and a name can be wholly invisible.
- A game that's cut short has no winner. The exit code is 0 after `quit`, 1 if the input ends or
  can't be read, 2 for a bad command line, 101 if the output can't be written, and 141 if it goes to
  a pipe that's closed.
