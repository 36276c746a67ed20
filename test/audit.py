#!/usr/bin/env python3
"""Plays the built program, $PROGRAM, through pipes, and audits what it prints against the rules.

The people here answer each question as it comes, at random and often wrongly. The audit keeps its
own books, from nothing but the printed lines and what each answer was meant to say.
"""
import os
import random
import re
import subprocess
from collections import Counter
from dataclasses import KW_ONLY, dataclass, replace
from fractions import Fraction
from functools import cache
from itertools import product

NOTE = 20
COMMISSION = 10
NEARBY = 4  # the most payments to a dead end that a broker announces
RESIDENTS = ["Baker", "Doctor", "Farmer", "Grocer", "Miller", "Smith", "Tailor"]
BROKERS = ["Pip", "Quill", "Sable"]
REVIEW = r"\nHow the claims did:\n((?:  .*\n)+)"
BROKERS_CHOICE = r"^(\w+) (?:sends the|spots a|makes for) .*\n.* pays the (\w+)"
JUNK = [b"", b"help", b"ledger", b"-1", b"9" * 30, b"\xff\xfe", b"x" * 5000, b"q", b"qui", b"3 4"]

auto_outcomes, changed_choices = Counter(), Counter()


@dataclass(frozen=True)
class Game:
    """A game to play, and how its people behave."""

    names: list
    _: KW_ONLY
    days: int
    seed: int
    is_coached: bool = False
    is_curious: bool = False  # people ask for the odds before each answer, and then give the same answer
    tries_auto: bool = False


def converse(game, respond):
    """Returns what the game printed, with a line such as "> 7" for the move behind each answer.

    `respond` gets the lines since the last answer, which end in a question. It returns a move, and
    the bytes to type for it.
    """
    flags = ["--seed", str(game.seed), "--days", str(game.days)] + ["--coach"] * game.is_coached
    command = [os.environ["PROGRAM"], *flags, *game.names]
    lines, heard = [], []
    with subprocess.Popen(command, stdin=subprocess.PIPE, stdout=subprocess.PIPE) as program:
        for raw in program.stdout:
            heard.append(raw.decode().rstrip("\n"))
            if heard[-1].endswith(("or pass?", " pay?")):
                move, typed = respond(heard)
                lines += [*heard, f"> {move}"]
                heard = []
                program.stdin.write(typed + b"\n")
                program.stdin.flush()
    assert program.returncode == 0, command
    return "\n".join(lines + heard)


def answer(question, dice, tries_auto):
    """Returns a move, and one of the ways to type it. Bids favor the edges of what's allowed."""
    if dice.random() < 0.1:
        return "nothing", dice.choice(JUNK)
    if tries_auto and dice.random() < 0.25:
        move, typed = dice.choice([("auto", "auto")] * 3 + [("nothing", "aut"), ("nothing", "bid auto")])
    elif question.endswith(" pay?"):
        move = dice.choice(RESIDENTS)
        start = move[: dice.randint(1, len(move))]
        typed = dice.choice([move, start, f"the {start}", f"pay the {move}"])
    else:
        purse, least = map(int, re.search(r"have (\d+) coins?\. Bid (\d+)", question).groups())
        edges = [least - 1, least, purse + 1]
        move = purse if dice.random() < 0.03 else dice.choice([0, 0, dice.randrange(20), *edges])
        typed = dice.choice([str(move), f"bid {move}"] + (["pass", "p"] if move == 0 else []))
    return move, dice.choice([typed, typed.upper(), f"  {typed}\t", f"{typed}\r"]).encode()


def play(game):
    """Plays with random answers, which are the same for the same seed."""
    dice, move = random.Random(game.seed), None

    def respond(heard):
        nonlocal move
        wants_odds = game.is_curious and move != "odds"
        move, typed = ("odds", b"odds") if wants_odds else answer(heard[-1], dice, game.tries_auto)
        return move, typed

    return converse(game, respond)


def creditors_of(resident, owed):
    return [to for (debtor, to), pounds in owed.items() if debtor == resident and pounds > 0]


@dataclass(frozen=True)
class Books:
    """How things stand at one moment, by the audit's own reckoning. A debt is a (debtor, creditor) pair."""

    owed: dict  # the pounds left on each debt, in the ledger's order
    owners: dict  # who has bought each debt's claim, so far
    holder: str
    purses: dict  # each player's coins, in the order of the seats

    def __hash__(self):
        return hash((self.holder, *self.owed.values(), *self.purses.values()))

    def creditors(self):
        return creditors_of(self.holder, self.owed)

    def figures(self):
        return prospects(tuple(self.owed.items()), self.holder)

    def after_sale(self, debt, buyer, price):
        purses = {**self.purses, buyer: self.purses[buyer] - price}
        return Books(self.owed, {**self.owners, debt: buyer}, self.holder, purses)

    def after_paying(self, creditor):
        debt = self.holder, creditor
        owner = self.owners[debt]
        purses = {**self.purses, owner: self.purses[owner] + COMMISSION}
        return Books({**self.owed, debt: self.owed[debt] - NOTE}, self.owners, creditor, purses)


def coins(amount):
    return "1 coin" if amount == 1 else f"{amount} coins"


def audit_ledgers(text, books):
    """Every ledger in the text agrees with the books. Returns how many there were."""
    owed, owners, rows = books.owed, books.owners, []
    for debtor in RESIDENTS:
        unpaid = [
            f"{to} £{owed[debtor, to]}" + (f" ({owners[debtor, to]})" if (debtor, to) in owners else "")
            for to in creditors_of(debtor, owed)
        ]
        rows += ["£" * (debtor == books.holder), debtor, "owes" if unpaid else "is clear", *unpaid]
    wealth = ", ".join(f"{name} {amount}" for name, amount in books.purses.items())
    expected = f"{' '.join(rows)} The {books.holder} has the note. Coins: {wealth}."
    ledgers = re.findall(r"^£? +Baker +(?:owes|is clear).*?Coins: [^\n]*", text, re.M | re.S)
    assert all(ledger.split() == expected.split() for ledger in ledgers), text
    return len(ledgers)


@cache
def prospects(debts, holder):
    """Returns each exact figure, by its kind and its debt or resident. It works back from dusk."""
    owed, figures = dict(debts), Counter()
    onward = creditors_of(holder, owed)
    for to in onward:
        debt = holder, to
        then = prospects(tuple({**owed, debt: owed[debt] - NOTE}.items()), to).copy()
        then["average", debt] += COMMISSION
        then["chance", debt] = 1
        figures.update({key: Fraction(figure, len(onward)) for key, figure in then.items()})
    return figures or Counter({("keeps", holder): 1})


def tenths(average):
    return "%d.%d" % divmod((20 * average + 1) // 2, 10)


def percent(chance):
    shown = f"{(200 * chance + 1) // 2}%"
    return shown if chance in (0, 1) else {"0%": "<1%", "100%": ">99%"}.get(shown, shown)


def at_dusk(books):
    figures, totals = books.figures(), dict(books.purses)
    for debt, owner in books.owners.items():
        totals[owner] += figures["average", debt]
    return ", ".join(f"{name} {tenths(total)}" for name, total in totals.items())


def audit_odds(text, books):
    """Each request for the odds is answered, and every figure agrees with the books."""
    tables = re.findall(r"at random:\n(.*?Average at dusk: [^\n]*)", text, re.S)
    assert len(tables) == text.count("> odds"), text
    for table in tables:
        figures = books.figures()
        expected = ["claim owed owner chance average"]
        for debt in filter(books.owed.get, books.owed):
            expected += [" → ".join(debt), f"£{books.owed[debt]}", books.owners.get(debt, "")]
            expected += [percent(figures["chance", debt]), tenths(figures["average", debt])]
        keepers = [f"{who} {percent(figures['keeps', who])}" for who in RESIDENTS if figures["keeps", who]]
        expected.append(f"Who keeps the note: {', '.join(keepers)}.")
        expected.append(f"Average at dusk: {at_dusk(books)}.")
        assert table.split() == " ".join(expected).split(), text

    for to, shown in re.findall(r"^Average at dusk if the (\w+) is paid: (.*)\.$", text, re.M):
        assert shown == at_dusk(books.after_paying(to)), text


def audit_coach(text, noon, journey):
    """Each lot has its figures, and the review agrees with the sales and the journey."""
    figures = noon.figures()
    expected = ["claim owner cost average earned profit"]
    for lot, debt in zip(text.split("\nLot ")[1:], noon.owed):
        average, chance = tenths(figures["average", debt]), percent(figures["chance", debt])
        assert lot.splitlines()[1] == f"  It averages {average} coins, and its chance of earning is {chance}."
        cost = int(re.search(r"Sold to \w+ for (\d+)|goes free", lot)[1] or 0)
        earned = COMMISSION * list(zip(journey, journey[1:])).count(debt)
        expected.append(f"{' → '.join(debt)} {noon.owners[debt]} {cost} {average} {earned} {earned - cost}")
    assert re.search(REVIEW, text)[1].split() == " ".join(expected).split(), text


def without_figures(text):
    """Takes out the coach's lines, and each request for the odds along with its question."""
    text = re.sub(r"^(  It averages|Average at dusk if) .*\n", "", text, flags=re.M)
    text = re.sub(r"^.*\n> odds\n(.*\n)*?Average at dusk: .*\n", "", text, flags=re.M)
    return re.sub(REVIEW, "", text)


def audit_options(talk, books):
    """Each question lists the holder's creditors, and where the note could go from each."""
    expected = []
    for to in books.creditors():
        onward = " or ".join(f"{then} ({books.owners[to, then]})" for then in creditors_of(to, books.owed))
        outlook = f"then on to {onward}" if onward else "a dead end"
        expected.append((to, str(books.owed[books.holder, to]), books.owners[books.holder, to], outlook))
    shown = re.findall(r"^  (\w+) +£(\d+) \((\w+)\) +(.*)$", talk, re.M)
    assert shown == expected * talk.count(" pay?"), talk


def can_end_at(door, books, payments):
    """Whether the day could end at this door within so many more payments."""
    onward = books.creditors()
    if not onward:
        return books.holder == door
    return payments > 0 and any(can_end_at(door, books.after_paying(to), payments - 1) for to in onward)


def audit_plan(talk, broker, creditor, books):
    """What a broker announced is true, and begins with the creditor whom it then had paid."""
    if loop := re.search(r"spots a profitable loop: (.*)\.", talk):
        stops = loop[1].split(" → ")
        route = list(zip(stops, stops[1:]))
        assert route[0] == (books.holder, creditor) and stops[-1] == stops[0], talk
        assert all(route.count(step) * NOTE <= books.owed[step] for step in route), talk
        assert sum(books.owners[step] == broker for step in route) * len(books.purses) > len(route), talk
    elif door := re.search(r"makes for a dead end at the (\w+)'s door", talk):
        assert can_end_at(door[1], books.after_paying(creditor), NEARBY - 1), talk
    else:
        assert f"{broker} sends the note to the {creditor}." in talk, talk


def sure_creditors(player, books):
    """Returns the creditors after whom every journey ends with this player a winner."""

    @cache
    def always_wins(now):
        if onward := now.creditors():
            return all(always_wins(now.after_paying(to)) for to in onward)
        return now.purses[player] == max(now.purses.values())

    return [to for to in books.creditors() if always_wins(books.after_paying(to))]


def audit_answers(talk, question, allowed, played):
    """The same question is put until an answer is allowed, and that answer is what's played."""
    exchanges = re.findall(r"^(.*)\n> (.*)$", talk, re.M)
    assert {asked for asked, _ in exchanges} == {question}, talk
    *refused, accepted = [move for _, move in exchanges]
    assert accepted == str(played) and played in allowed, talk
    assert not set(refused) & set(map(str, allowed)), talk


def three_quarters(average):
    return Fraction(tenths(average)) * 3 // 4


def audit_bids(lot, purses, opener, on_auto, average):
    """Returns who bid what, having checked that each seat spoke once, in order.

    Whoever goes on auto is added to `on_auto`. `average()` works out the lot's average.
    """
    bids, best = [], 0
    for talk, name, digits in re.findall(r"(.*?)^  (\w+) (?:bids (\d+)|passes)\.$", lot, re.M | re.S):
        amount = int(digits or 0)
        allowed = [0, *range(best + 1, purses[name] + 1)]
        assert amount in allowed, lot
        if name in BROKERS or name in on_auto or allowed == [0]:
            assert "?" not in talk and "goes on auto" not in talk, lot
        else:
            question = f"{name}, you have {coins(purses[name])}. Bid {best + 1} or more, or pass?"
            goes_on_auto = talk.endswith(f"  {name} goes on auto for the rest of today's auction.\n")
            audit_answers(talk, question, [*allowed, "auto"], "auto" if goes_on_auto else amount)
            if goes_on_auto:
                on_auto.add(name)
        if name in on_auto:
            wanted = three_quarters(average())
            assert amount == max(bid for bid in allowed if bid <= wanted), lot
            auto_outcomes["bid" if amount else "pass", "short" if purses[name] < wanted else "enough"] += 1
        bids.append((name, amount))
        best = max(best, amount)

    names = list(purses)
    seat = opener % len(names)
    assert [name for name, _ in bids] == names[seat:] + names[:seat], lot
    return bids


def audit_auction(text, holder, purses, first):
    """Returns the books once every claim is sold."""
    opening, *lots = text.split("\nLot ")
    debts = re.findall(r"the (\w+) owes the (\w+) £(\d+)", text)
    owed = {(debtor, creditor): int(pounds) for debtor, creditor, pounds in debts}
    books = Books(owed, {}, holder, purses)
    assert len(owed) == len(lots) == 12
    assert audit_ledgers(opening, books) == 1
    assert f"\n{list(purses)[first % len(purses)]} opens the bidding" in opening
    on_auto = set()
    for number, (lot, debt) in enumerate(zip(lots, owed)):
        assert lot.startswith(f"{number + 1} of 12: the {debt[0]} owes the {debt[1]} "), lot
        could_earn = owed[debt] // NOTE * COMMISSION
        assert f"could earn {could_earn} coins." in lot, lot
        audit_ledgers(lot, books)
        audit_odds(lot, books)
        bids = audit_bids(lot, books.purses, first + number, on_auto, lambda: books.figures()["average", debt])
        assert all(amount <= could_earn for name, amount in bids if name in BROKERS), lot
        winner, price = max(bids, key=lambda bid: bid[1])
        assert (f"Sold to {winner} for {price} coin" if price else f"free to {winner}.") in lot
        books = books.after_sale(debt, winner, price)
    assert {debtor for debtor, _ in owed} == set(RESIDENTS)
    return books


def audit_day(text, purses, turn, is_coached, is_last):
    """On the last day, returns the creditors that were sure at each choice by a broker."""
    names = list(purses)
    morning, afternoon = text.split("The claims are sold")
    journey = [re.search(r"The (\w+) has the note", morning)[1]]
    dawn = dict(purses)
    books = noon = audit_auction(morning, journey[0], dawn, turn)
    total = sum(noon.owed.values())

    chooser, talk, were_sure = None, "", []
    for line in afternoon.splitlines():
        talk += line + "\n"
        if choice := re.match(r"(\w+)(, whom should| sends the| spots a| makes for)", line):
            chooser = choice[1]
        elif paid := re.match(r" *(\d+)\. The (\w+) pays the (\w+) \((.*)\)\. (\w+) collects 10\.$", line):
            number, debtor, creditor, left, collector = paid.groups()
            debt = debtor, creditor
            assert int(number) == len(journey)
            assert audit_ledgers(talk, books) > 0 or number != "1"
            assert debtor == journey[-1] and creditor in books.creditors()
            is_choice = len(books.creditors()) > 1
            assert chooser == (names[turn % len(names)] if is_choice else None)
            if is_choice and chooser not in BROKERS:
                audit_answers(talk, f"{chooser}, whom should the {debtor} pay?", books.creditors(), creditor)
                audit_options(talk, books)
            else:
                assert "?" not in talk, talk
            audit_odds(talk, books)
            comparisons = talk.count("> odds") + is_coached * talk.count(" pay?")
            assert re.findall(r"at dusk if the (\w+)", talk) == books.creditors() * comparisons, talk
            if chooser in BROKERS:
                audit_plan(talk, chooser, creditor, books)
            if chooser in BROKERS and is_last:
                sure = sure_creditors(chooser, books)
                assert creditor in sure or not sure, f"{chooser} was sure to win by paying one of {sure}:\n{talk}"
                were_sure.append(sure)
            turn += is_choice
            chooser, talk = None, ""
            books = books.after_paying(creditor)
            assert left == (f"£{books.owed[debt]} to go" if books.owed[debt] else "paid off")
            assert collector == books.owners[debt]
            journey.append(creditor)

    purses.update(books.purses)
    assert not books.creditors()
    printed = re.search(r"Its journey today:(.*)One £", afternoon, re.S)[1]
    assert re.findall(r"\w+", printed) == journey
    assert f"The {journey[-1]} owes nothing and keeps the note." in afternoon
    assert f"paid off £{total - sum(books.owed.values())} of the town's £{total} of debt." in afternoon
    accounts = re.findall(r"^  (\w+) +(\d+) +(\d+) +(\d+) +(\d+)$", afternoon, re.M)
    assert [(name, *map(int, amounts)) for name, *amounts in accounts] == [
        (name, dawn[name], dawn[name] - noon.purses[name], purses[name] - noon.purses[name], purses[name])
        for name in names
    ]
    if is_coached:
        audit_coach(text, noon, journey)
    return were_sure


def audit_game(text, names, days, is_coached):
    """Returns the creditors that were sure at each choice by a broker on the last day."""
    purses = dict.fromkeys(names, 50)
    assert text.count("=== Day ") == days
    for number, day in enumerate(text.split("=== Day ")[1:]):
        were_sure = audit_day(day, purses, number, is_coached, is_last=number == days - 1)
    most = max(purses.values())
    winners = " and ".join(name for name in names if purses[name] == most)
    assert re.match(f"{winners} (wins|share the win) with {most} coin", text.splitlines()[-1])
    return were_sure


def check(game):
    print(game)
    text = play(game)
    audit_game(text, game.names, game.days, game.is_coached)
    return text


def check_every_way(game):
    """Neither the odds nor the coach changes anything else that the game prints."""
    plain = check(game)
    for is_coached, is_curious in [(False, True), (True, False), (True, True)]:
        assert without_figures(check(replace(game, is_coached=is_coached, is_curious=is_curious))) == plain
    return plain


def events(text):
    """Returns the lines that tell of the lots, the moves and the purses at dusk."""
    return re.findall(r"^(?:Lot .*|.* (?:bids \d+|passes)\.|.* collects \d+\.|  \w+(?: +\d+){4})$", text, re.M)


def check_auto(game):
    """A game with people on auto goes just as it does when they type the same bids."""
    expected, seen = events(check_every_way(replace(game, tries_auto=True))), []

    def repeat_move(heard):
        seen.extend(events("\n".join(heard)))
        assert seen == expected[: len(seen)], heard
        made = re.search(r"(?:bids|pays the) (\w+)", expected[len(seen)])
        move = made[1] if made else "pass"
        return move, move.encode()

    assert events(converse(game, repeat_move)) == expected


def check_last_day(game):
    """A game goes just like one that's a day longer, until a broker has to change its choice to be
    sure of winning. It then pays the first sure creditor, and announces nothing more.
    """
    print(game, "against a longer game")
    text, longer = play(game), play(replace(game, days=game.days + 1))
    were_sure = audit_game(text, game.names, game.days, is_coached=False)
    shown, usual = (re.split(r"=== Day .*", printed)[1 : game.days + 1] for printed in (text, longer))
    assert shown[:-1] == usual[:-1]
    for sure, choice in zip(were_sure, re.finditer(BROKERS_CHOICE, usual[-1], re.M)):
        broker, creditor = choice.groups()
        if sure and creditor not in sure:
            assert shown[-1].startswith(f"{usual[-1][: choice.start()]}{broker} sends the note to the {sure[0]}.\n")
            changed_choices[broker] += 1
            return
    assert shown[-1].startswith(usual[-1])


for seed in range(5):
    for names, days in [(["Ann", "Bo"], 3), (["Ann", "Pip", "Quill"], 3), (["Sable", "Ann", "Bo", "Quill", "Pip"], 2)]:
        check_every_way(Game(names, days=days, seed=seed))
        check_auto(Game(names, days=days, seed=seed))

for seed in range(100):
    check_last_day(Game(["Pip", "Quill", "Sable"], days=1, seed=seed))
    check_last_day(Game(["Ann", "Pip", "Quill"], days=1 + seed % 3, seed=seed))
assert set(changed_choices) == set(BROKERS), changed_choices

# A long game, and a table with more players than claims.
check(Game(["Pip", "Quill"], days=200, seed=-(2**63)))
crowded = Game(["Sable"] + [f"Guest{number}" for number in range(40)], days=1, seed=2**63 - 1)
check_every_way(crowded)
check_auto(crowded)
assert set(auto_outcomes) == set(product(["bid", "pass"], ["short", "enough"])), auto_outcomes

# Input that can't be read, since it's a folder, cuts the game short.
unread = subprocess.run([os.environ["PROGRAM"]], stdin=os.open(".", os.O_RDONLY), capture_output=True)
assert unread.returncode == 1 and unread.stdout.endswith(b"or pass?\n"), unread
assert unread.stderr == b"banknote: \"standard input\": it's a folder\n", unread
