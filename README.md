# One Banknote in Town

A debt-buying game for the terminal. Seven townsfolk owe each other money, and there's one £20 note
to pay with. Buy claims on their debts, then steer the note along your claims and away from your
rivals'. The computer brokers look for profitable loops and dead ends, and say when they find one.

    stet build
    tmp/main                            # you against the brokers Pip and Quill
    tmp/main Ann Bo Sable --days 1      # two people and a broker, for one day
    tmp/main Pip Quill Sable --seed 7   # watch the brokers

Pip (easy), Quill and Sable (hard) are brokers, and any other name is a person at the keyboard.

## How to play
Everyone starts with 50 coins, and whoever has the most after three days wins. Each day brings
twelve new debts.

1. **Bid.** The claim on each debt is sold in turn, and the bidding goes once round the table. Type
   a number to beat the best bid, or `pass`. If nobody bids, it goes free to whoever spoke first.
2. **Steer.** Take turns choosing which creditor the note's holder pays, by name or initial. Each
   payment takes £20 off that debt, and earns 10 coins for the claim's owner, whoever chose it. A
   holder with one creditor pays without using up anyone's turn.
3. **Stop.** The day ends when the note reaches someone who owes nothing. Its journey is printed,
   and the claims that are left are worthless.

You can type `ledger`, `help` or `quit` at any question. This is part of a day:

    Quill spots a profitable loop: Baker → Smith → Farmer → Grocer → Baker.
      5. The Baker pays the Smith (£60 to go). Quill collects 10.
      6. The Smith pays the Farmer (paid off). Pip collects 10.
      7. The Farmer pays the Grocer (£40 to go). Quill collects 10.
    Player, whom should the Grocer pay?
      Baker   £40 (Pip)    then on to Miller (Quill) or Smith (Quill) or Tailor (Player)
      Tailor  £60 (Quill)  then on to Baker (Player) or Doctor (Pip)

## What's proved
**The note**
- It can be paid along any unpaid debt of its holder, and along no other. The recorded journey is
  unbroken, and accounts for every change to a debt.
- A payment takes exactly the note's value off that one debt. Nobody pays more than they owe, and
  no resident ends up richer or poorer.
- A payment earns one commission for the claim's owner, whoever steered, and changes no other purse.
- The note never stops while its holder has someone to pay, unless someone types `quit`, or the
  input ends or can't be read.

**The auction**
- Every claim is sold, at the highest bid made for it. The buyer pays that, nobody else pays, and
  nobody can bid more than they have.
- Every seat speaks exactly once on each lot, in order, and each lot is opened by the next seat.
- No broker bids more for a claim than it could earn, which is a commission for each note that's
  owed. You may: your bid is only refused if it's too low or you can't afford it.

**Turns and moves**
- If the holder has more than one debt to pay, the player who has the turn chooses, and the turn
  passes to the next seat. If there's just one, nobody is asked and the turn stays.
- The move that's played is the one that your answer was read as, or that the broker picked. You're
  asked for a bid whenever you can afford to raise, and a move that's allowed is never refused or
  ignored.
- A refused bid or payment changes nothing, and brokers only propose moves that are allowed.
- A loop or a dead end that a broker names is one that the note could really take, starting with
  the broker's own payment. A loop would earn it more than an even share of the commissions, and
  whoever is at a dead end would owe nothing by then. Rivals may still steer elsewhere.

**The game**
- The auction starts with the purses at dawn, and the note sets out with the owners and purses that
  the auction ended with. Your purse at dusk is your purse at dawn, less your winning bids, plus one
  commission for each payment along the claims that you bought.
- Each day starts with the purses of the dusk before, and with the next seat going first.
- Each day's town depends on nothing but the seed.
- The winners are named after the last day, and are exactly those with the most coins.

## Where the proofs stop
They begin once the command line is read and the players are seated, and end with the values that
are handed over for printing. They take the reading of an answer as given, so they don't say that
"sm" means the Smith. They don't show that the program never crashes or hangs: overflow, indexes and
the `require` lines are checked at run time wherever the compiler can't rule a failure out.

## What's only tested
- The amounts: a £20 note, a commission of 10 coins, and 50 coins to start with.
- What a town is dealt: twelve different debts of £20 to £80, with everyone owing somebody.
- The command line, the seating, the exit codes, and that the same answers give the same game.
- Turning what you type into a bid, a name, or a request such as `help`.
- How well the brokers play, and that they do bid, and do spot loops and dead ends.
- That a broker who would bid more than a claim could earn bids exactly that much, if it's enough.
- All that's printed, including whom a question is put to.

test/audit.py plays the built program with random answers, and keeps books of its own. It checks
each answer against the move that follows, each broker's bid against the printed "could earn", and
the printed ledgers, plans and accounts against those books.
