# One Banknote in Town

A debt-buying game for the terminal. Seven townsfolk owe each other money, and there's one £20 note
to pay with. Buy claims on their debts, then steer the note along your claims and away from your
rivals'. The computer brokers look for profitable loops and dead ends, and say when they find one.

    stet build
    tmp/main                            # you against the brokers Pip and Quill
    tmp/main Ann Bo Sable --days 1      # two people and a broker, for one day
    tmp/main Pip Quill Sable --seed 7   # watch the brokers
    tmp/main --coach                    # see the odds as you play

Pip (easy), Quill and Sable (hard) are brokers, and any other name is a person at the keyboard.

## How to play
Everyone starts with 50 coins, and whoever has the most after three days wins. Each day brings
twelve new debts.

1. **Bid.** The claim on each debt is sold in turn, and the bidding goes once round the table. Type
   a number to beat the best bid, or `pass`. If nobody bids, it goes free to whoever spoke first.
   Or type `auto`, to have the rest of the day's bids made for you.
2. **Steer.** Take turns choosing which creditor the note's holder pays, by name or initial. Each
   payment takes £20 off that debt, and earns 10 coins for the claim's owner, whoever chose it. A
   holder with one creditor pays without using up anyone's turn.
3. **Stop.** The day ends when the note reaches someone who owes nothing. Its journey is printed,
   and the claims that are left are worthless.

You can type `ledger`, `odds`, `help` or `quit` at any question. This is part of a day:

    Quill spots a profitable loop: Baker → Smith → Farmer → Grocer → Baker.
      5. The Baker pays the Smith (£60 to go). Quill collects 10.
      6. The Smith pays the Farmer (paid off). Pip collects 10.
      7. The Farmer pays the Grocer (£40 to go). Quill collects 10.
    Player, whom should the Grocer pay?
      Baker   £40 (Pip)    then on to Miller (Quill) or Smith (Quill) or Tailor (Player)
      Tailor  £60 (Quill)  then on to Baker (Player) or Doctor (Pip)

## Brokers on the last day
A creditor is *sure* for a broker if, once that creditor is paid, every possible journey until dusk
ends with the broker a winner, whoever makes the later choices. A shared win counts.

On the game's last day, which is a one-day game's only day, every broker checks this at each of its
choices. If its usual choice is sure, or no creditor is, it chooses and announces as usual. Otherwise
it pays the first sure creditor in the ledger's order, and announces no loop or dead end:

    Sable sends the note to the Grocer.

This has no effect on earlier days, or on the brokers' bids.

## The odds
Suppose that at every choice from now until dusk, each creditor whom the holder still owes is equally
likely, whatever the amounts. A claim's *average* is what it would then earn from now on, and its
*chance* is that of earning at least one more commission. `odds`, or just `o`, shows them:

    If every choice from here on were made at random:
      claim            owed  owner  chance  average
      Baker → Tailor    £40  Ann      >99%     19.8
      Doctor → Grocer   £40  Ann       68%      8.6
      Doctor → Miller   £60            64%      9.1
      ...
    Who keeps the note: Grocer 1%, Tailor 99%.
    Average at dusk: Ann 67.4, Bo 50.0.

Your average at dusk is your purse now, plus the averages of the claims that you own. A bid on the
lot that's still for sale counts for nothing. At a steering question, there's also a line for each
creditor, which counts that payment's own commission:

    Average at dusk if the Baker is paid: Ann 71.4, Bo 90.5.

The figures are worked out exactly and rounded once, with halves going up. A chance that would only
round to 0% or 100% is shown as `<1%` or `>99%`.

**Real players don't steer at random.** They steer toward their own claims and away from yours, so
take the figures as a guide. The brokers don't go by the averages.

## The coach
`--coach` shows each lot's average and chance, and puts the "Average at dusk if" lines under each
steering question. After each evening's accounts it reviews all twelve claims, with the averages
that they had at the auction:

    How the claims did:
      claim            owner   cost  average  earned  profit
      Baker → Tailor   Quill     17     19.8      20       3
      Doctor → Grocer  Pip        9      8.6      10       1
      Doctor → Miller  Player     7      9.1       0      -7
      ...

Neither the odds nor the coach changes the game.

## Auto
Type `auto`, in full, at any bid, and you aren't asked for another that day:

    Ann, you have 50 coins. Bid 1 or more, or pass?
      Ann goes on auto for the rest of today's auction.
      Ann bids 5.

On that lot and each later one, your bid is three quarters of the lot's average, rounded down to a
whole coin. It goes by the average as the coach prints it, so 8.6 gives 6, 4.0 gives 3, and 1.3 gives
0. If you have less than that, your bid is your whole purse, since auto keeps nothing back for later
lots. You bid exactly that amount if it beats the best bid so far, and otherwise you pass. So a purse
that only equals the best bid passes, as does an empty one. Either way, you stay on auto.

It works with or without `--coach`, and any number of people can be on it. You still steer for
yourself, and the next day you're asked for your bids again.

## What's proved
**The note**
- It can be paid along any unpaid debt of its holder, and along no other. The recorded journey is
  unbroken, and accounts for every change to a debt.
- A payment takes exactly the note's value off that one debt. Nobody pays more than they owe, and
  no resident ends up richer or poorer.
- A payment earns one commission for the claim's owner, whoever steered, and changes no other purse.
- The note never stops while its holder has someone to pay, unless someone types `quit`, or the
  input ends or can't be read.

**The auction**
- Every claim is sold, at the highest bid made for it. The buyer pays that, nobody else pays, and
  nobody can bid more than they have.
- Every seat speaks exactly once on each lot, in order, and each lot is opened by the next seat.
- No broker bids more for a claim than it could earn, which is a commission for each note that's
  owed. You may: your bid is only refused if it's too low or you can't afford it.

**Turns and moves**
- If the holder has more than one debt to pay, the player who has the turn chooses, and the turn
  passes to the next seat. If there's just one, nobody is asked and the turn stays.
- The move that's played is the one that your answer was read as, or that the broker or auto picked.
  Unless you're on auto, you're asked for a bid whenever you can afford to raise. A move that's
  allowed is never refused or ignored.
- A refused bid or payment changes nothing, and brokers only propose moves that are allowed.
- A loop or a dead end that a broker names is one that the note could really take, starting with
  the broker's own payment. The broker would get more than an even share of that loop's commissions,
  and whoever is at the dead end would owe nothing by then. Rivals may still steer elsewhere.
- On the last day, a broker that has a sure creditor pays a sure one. If its usual choice isn't sure,
  it pays the first that is, and names no loop or dead end. In every other case, and on every earlier
  day, it makes its usual choice and announcement.

**The game**
- The auction starts with the purses at dawn, and the note sets out with the owners and purses that
  the auction ended with. Your purse at dusk is your purse at dawn, less your winning bids, plus one
  commission for each payment along the claims that you bought.
- Each day starts with the purses of the dusk before, and with the next seat going first.
- Each day's town depends on nothing but the seed.
- The winners are named after the last day, and are exactly those with the most coins.

**The odds and the coach**
- All the proved rules hold whether or not you use them.
- A chance is 0% only if no journey from that position does it, and 100% only if every journey does.
- No claim's average is more than it could still earn.
- In the coach's review, each player's costs add up to what left their purse at the auction, and
  their earnings to what came into it afterward.

**Auto**
- It only bids for someone who answered `auto` to a bid that day, and it makes all their bids from
  then until the auction ends. It never steers.
- It takes the lot's average to one decimal, and bids three quarters of that, rounded down, or your
  whole purse if that's less. It only passes when no bid within both would beat the best. The
  average itself is only tested.

## Where the proofs stop
They begin once the command line is read and the players are seated, and end with the values that
are handed over for printing. They take the reading of an answer as given, so they don't say that
"sm" means the Smith. They don't show that the program never crashes or hangs: overflow, indexes and
the `require` lines are checked at run time wherever the compiler can't rule a failure out.

The odds, the coach and auto shouldn't use up any of the game's random numbers, since that would
change the brokers' later bids. It's proved that those numbers are only drawn to deal a town or to
work out a broker's bid. It's only tested that none of the three works out an extra broker's bid.

## What's only tested
- The amounts: a £20 note, a commission of 10 coins, and 50 coins to start with.
- What a town is dealt: twelve different debts of £20 to £80, with everyone owing somebody.
- The command line, the seating, the exit codes, and that the same answers give the same game.
- Turning what you type into a bid, a name, or a request such as `help`.
- How good the brokers' usual choices are, and that they do bid, and do spot loops and dead ends.
- That a broker who would bid more than a claim could earn bids exactly that much, if it's enough.
- That the averages and chances are exactly right, and that `odds` works from the current position.
- That the review puts each cost and each commission in the right claim's row.
- That a whole game goes the same way with the odds or the coach as without.
- That the average which auto goes by is the one that's printed, and that a whole game goes the same
  way on auto as if the same bids had been typed.
- All that's printed, including whom a question is put to.

test/audit.py plays the built program with random answers, and keeps books of its own. It checks
each answer against the move that follows, each broker's bid against the printed "could earn", and
the printed ledgers, plans and accounts against those books. It works out the odds for itself, and
replays games with `odds` and `--coach` to check each figure, and that no other line changes. It
checks auto's bids against its own averages, and plays those games again with the same bids typed.
On the last day, it works out which creditors are sure at each broker's choice. It also compares games
with the same ones a day longer, to check that a broker only changes its choice to take a sure win.
