# One Banknote in Town

This is a debt-buying game for the terminal, to play against the computer or with friends at one
keyboard. Seven townsfolk owe each other money, and there's one £20 note to pay with. You buy claims
on their debts, and then steer the note along your claims and away from your rivals'. The computer
players, called brokers, look for profitable loops and dead ends, and say when they find one.

## A first game
Build the program, and start a one-day game against the brokers Pip and Quill:

    stet build
    tmp/main --seed 7 --days 1

It prints the rules and the town's debts, and then asks for your first bid. Type `auto` to have your
bids made for you, `farmer` at the next question, and `miller` at the last. Here, `>` marks what you
type, and `...` stands for lines that are left out.

    Lot 1 of 12: the Baker owes the Miller £60, which could earn 30 coins.
    Player, you have 50 coins. Bid 1 or more, or pass?
    > auto
      Player goes on auto for the rest of today's auction.
      Player bids 5.
      Pip bids 8.
      Quill bids 9.
      Sold to Quill for 9 coins.
    ...
    Player, whom should the Smith pay?
      Farmer  £20 (Pip)     then on to Grocer (Player)
      Tailor  £20 (Player)  then on to Baker (Pip) or Doctor (Player)
    > farmer
      1. The Smith pays the Farmer (paid off). Pip collects 10.
      2. The Farmer pays the Grocer (£40 to go). Player collects 10.
    Pip sends the note to the Baker.
      3. The Grocer pays the Baker (£20 to go). Pip collects 10.
    Quill spots a profitable loop: Baker → Miller → Baker.
      4. The Baker pays the Miller (£40 to go). Quill collects 10.
      5. The Miller pays the Baker (paid off). Quill collects 10.
    Player, whom should the Baker pay?
      Miller  £40 (Quill)   a dead end
      Smith   £80 (Player)  then on to Tailor (Player)
      Tailor  £80 (Player)  then on to Baker (Pip) or Doctor (Player)
    > miller
      6. The Baker pays the Miller (£20 to go). Quill collects 10.

    The Miller owes nothing and keeps the note. Its journey today:
      Smith → Farmer → Grocer → Baker → Miller → Baker → Miller
    ...
    Quill wins with 62 coins.

The name in brackets is the claim's owner. Paying the Miller handed Quill the game, so run it again
and see if you can do better.

## Choosing a game
- **Names** seat the players in the order given, as in `tmp/main Ann Bo Sable`. Pip (easy), Quill
  and Sable (hard) are brokers, and any other name is a person at the keyboard. With no names, you
  play against Pip and Quill, and a player who is named alone is joined by two brokers.
- **`--days N`** sets how many days the game lasts, which is three unless you say otherwise.
- **`--seed N`** chooses the towns. A seed gives the same towns whoever plays, and the same game if
  the players, the days and the answers are the same. Without it, the game picks one and prints it.
- **`--coach`** shows the odds as you play, and reviews the claims each evening.

## How to play
Everyone starts with 50 coins. Whoever has the most after the last day wins, and a tie is a shared
win. Each day brings twelve new debts, and the next seat opens the bidding and steers first.

1. **Bid.** The claim on each debt is sold in turn, and the bidding goes once round the table. Type
   a number to beat the best bid, or `pass`. If nobody bids, it goes free to whoever spoke first.
   Or type `auto`, to have the rest of the day's bids made for you.
2. **Steer.** Take turns choosing which creditor the note's holder pays, by name or initial. Each
   payment takes £20 off that debt, and earns 10 coins for the claim's owner, whoever chose it. A
   holder with one creditor pays without using up anyone's turn.
3. **Stop.** The day ends when the note reaches someone who owes nothing. Its journey is printed,
   and the claims that are left are worthless.

At any question, `ledger` shows the debts and the purses, `odds` shows what each claim is likely to
earn, `help` shows the rules, and `quit` leaves the game. Only `quit` and `auto` have to be typed in
full. If an answer is blank or makes no sense, you're asked again.

### The odds
Suppose that at every choice from now until dusk, each creditor whom the holder still owes is equally
likely, whatever the amounts. A claim's *average* is what it would then earn from now on, and its
*chance* is that of earning at least one more commission. To see them, run
`tmp/main --seed 7 --days 1` and type `odds` at the first bid:

    If every choice from here on were made at random:
      claim            owed  owner  chance  average
      Baker → Miller    £60            61%      7.5
      Baker → Smith     £80            55%      7.5
    ...
    Who keeps the note: Miller 79%, Smith 21%.
    Average at dusk: Player 50.0, Pip 50.0, Quill 50.0.

Your average at dusk is your purse now, plus the averages of the claims that you own. A bid on the
lot that's still for sale counts for nothing. At a steering question, there's also an "Average at
dusk if" line for each creditor, which counts that payment's own commission.

The figures are worked out exactly and rounded once, with halves going up. A chance that would only
round to 0% or 100% is shown as `<1%` or `>99%`.

**Real players don't steer at random.** They steer toward their own claims and away from yours, so
take the figures as a guide. The brokers don't go by the averages.

### The coach
The coach shows each lot's average and chance, and compares the creditors under each steering
question. After each evening's accounts it reviews all twelve claims, with the averages that they had
at the auction. Neither the odds nor the coach changes the game. Run
`tmp/main --seed 7 --days 1 --coach`, and type `auto`, `farmer` and `miller` as before:

    Lot 1 of 12: the Baker owes the Miller £60, which could earn 30 coins.
      It averages 7.5 coins, and its chance of earning is 61%.
    ...
    Average at dusk if the Miller is paid: Player 24.0, Pip 54.0, Quill 62.0.
    Average at dusk if the Smith is paid: Player 60.0, Pip 60.0, Quill 54.0.
    ...
    How the claims did:
      claim            owner   cost  average  earned  profit
      Baker → Miller   Quill      9      7.5      20      11
      Baker → Smith    Player     5      7.5       0      -5
    ...

### Auto
Once you type `auto` at a bid, you aren't asked for another that day, and you can't turn it off. It
works with or without `--coach`, and any number of people can be on it. You still steer for yourself,
and the next day you're asked for your bids again.

On that lot and each later one, your bid is three quarters of the lot's average, rounded down to a
whole coin. It goes by the average as the coach prints it, so 8.6 gives 6, 4.0 gives 3, and 1.3 gives
0. If you have less than that, your bid is your whole purse, since auto keeps nothing back for later
lots. You bid exactly that amount if it beats the best bid so far, and otherwise you pass. So a purse
that only equals the best bid passes, as does an empty one. Either way, you stay on auto.

### Brokers on the last day
A creditor is *sure* for a broker if, once that creditor is paid, every possible journey until dusk
ends with the broker a winner, whoever makes the later choices. A shared win counts.

On the game's last day, which is a one-day game's only day, every broker checks this at each of its
choices. If its usual choice is sure, or no creditor is, it chooses and announces as usual. Otherwise
it pays the first sure creditor in the ledger's order, and announces no loop or dead end. This has no
effect on earlier days, or on the brokers' bids. To watch it happen, run
`tmp/main Pip Quill Sable --seed 240`, which needs no typing:

    Sable sends the note to the Grocer.
     11. The Smith pays the Grocer (paid off). Sable collects 10.
    ...
    Sable wins with 93 coins.

## What's proved, and what's only tested
In short, the rules of play are proved for every game, so a coin or the note only moves as they say.
The amounts, reading what you type, printing, the exact odds and the brokers' skill are only tested.
`stet prove` checks the proofs, and `stet test --scripts` runs the tests.

The proofs begin once the command line is read and the players are seated, and end with the values
that are handed over for printing. They take the reading of an answer as given, so they don't say
that "sm" means the Smith. They don't show that the program never crashes or hangs: overflow, indexes
and the `require` lines are checked at run time wherever the compiler can't rule a failure out.

Below, each subject lists what's proved of it, and then what isn't.

**The note**
- It can be paid along any unpaid debt of its holder, and along no other. The recorded journey is
  unbroken, and accounts for every change to a debt.
- A payment takes exactly the note's value off that one debt. Nobody pays more than they owe, and
  no resident ends up richer or poorer.
- A payment earns one commission for the claim's owner, whoever steered, and changes no other purse.
- The note never stops while its holder has someone to pay, unless someone types `quit`, or the
  input ends or can't be read.
- *It's only tested* that the note is £20 and a commission is 10 coins.

**The auction**
- Every seat speaks exactly once on each lot, in order, and each lot is opened by the next seat.
- Every claim is sold, at the highest bid made for it. The buyer pays that, and nobody else pays.
- Your bid is only refused if it's too low or you can't afford it. Nobody can bid more than they have.

**Turns and moves**
- If the holder has more than one debt to pay, the player who has the turn chooses, and the turn
  passes to the next seat. If there's just one, nobody is asked and the turn stays.
- Unless you're on auto, you're asked for a bid whenever you can afford to raise.
- The move that's played is the one that your answer was read as, or that the broker or auto picked.
  A move that's allowed is never refused or ignored, and one that's refused changes nothing.
- *It's only tested* that what you type is read as the right bid, name or request, and that all
  that's printed is right, including whom a question is put to.

**The game**
- Each day's town depends on nothing but the seed. Its auction starts with the purses of the dusk
  before, and with the next seat going first.
- The note sets out with the owners and purses that the auction ended with. Your purse at dusk is
  your purse at dawn, less your winning bids, plus one commission for each payment along your claims.
- The winners are named after the last day, and are exactly those with the most coins.
- *It's only tested* that you start with 50 coins, that a town has twelve different debts of £20 to
  £80 with everyone owing somebody, and that the same answers give the same game. The command line,
  the seating and the exit codes are only tested too.

**The brokers**
- They only propose moves that are allowed. None bids more for a claim than it could earn, which is
  a commission for each note that's owed.
- A loop or a dead end that a broker names is one that the note could really take, starting with
  the broker's own payment. The broker would get more than an even share of that loop's commissions,
  and whoever is at the dead end would owe nothing by then. Rivals may still steer elsewhere.
- On the last day, a broker whose usual choice isn't sure pays the first sure creditor, if there is
  one, and names no loop or dead end. In every other case it makes its usual choice and announcement.
- *It's only tested* that their usual choices are good, and that they do bid and do spot loops and
  dead ends. So is the rule that one who would bid more than a claim could earn bids exactly that
  much if it beats the best bid, and otherwise passes.

**The odds and the coach**
- All the proved rules hold whether or not you use them.
- A chance is 0% only if no journey from that position does it, and 100% only if every journey does.
  No claim's average is more than it could still earn.
- In the coach's review, each player's costs add up to what left their purse at the auction, and
  their earnings to what came into it afterward.
- *It's only tested* that the figures are exactly right, that `odds` works from the current position,
  that the review puts each cost and commission in the right claim's row, and that a whole game goes
  the same way with the odds or the coach as without.

**Auto**
- It only bids for someone who answered `auto` to a bid that day, and it makes all their bids from
  then until the auction ends. It never steers.
- It takes the lot's average to one decimal, and bids three quarters of that, rounded down, or your
  whole purse if that's less. It only passes when no bid within both would beat the best.
- *It's only tested* that the average which it goes by is right and is the one that's printed, and
  that a whole game goes the same way on auto as if the same bids had been typed.

**Random numbers**
- They're only drawn to deal a town or to work out a broker's bid.
- *It's only tested* that the odds, the coach and auto never work out an extra broker's bid, which
  would use some up and change the brokers' later bids.

Besides the tests in src/, test/audit.py plays the built program with random answers. It keeps its
own books, works out the odds and the sure creditors for itself, and checks the moves and the printed
figures against them. It also replays games with the odds, with the coach, with auto's bids typed and
with one more day, to check that nothing changes but what should.
