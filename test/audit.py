#!/usr/bin/env python3
"""Plays the built program, $PROGRAM, through pipes, and audits what it prints against the rules.

The people here answer each question as it comes, at random and often wrongly. The audit keeps its
own books, from nothing but the printed lines and what each answer was meant to say.

The sections below play a game, keep the books, read what was printed, audit it, and compare whole
games. The games that are played come last.
"""
import os
import random
import re
import subprocess
from collections import Counter, namedtuple
from dataclasses import KW_ONLY, dataclass, replace
from fractions import Fraction
from functools import cache
from itertools import product

NOTE = 20
COMMISSION = 10
NEARBY = 4  # the most payments to a dead end that a broker announces
RESIDENTS = ["Baker", "Doctor", "Farmer", "Grocer", "Miller", "Smith", "Tailor"]
BROKERS = ["Pip", "Quill", "Sable"]
REVIEW = r"\nHow the claims did:\n((?:  .*\n)+)"
BROKERS_CHOICE = r"^(\w+) (?:sends the|spots a|makes for) .*\n.* pays the (\w+)"
JUNK = [b"", b"help", b"ledger", b"-1", b"9" * 30, b"\xff\xfe", b"x" * 5000, b"q", b"qui", b"3 4"]

auto_outcomes, changed_choices = Counter(), Counter()


# ---- Playing a game ----


@dataclass(frozen=True)
class Game:
    """A game to play, and how its people behave."""

    names: list
    _: KW_ONLY
    days: int
    seed: int
    is_coached: bool = False
    is_curious: bool = False  # people ask for the odds before each answer, and then give the same answer
    tries_auto: bool = False


def converse(game, respond):
    """Returns what the game printed, with a line such as "> 7" for the move behind each answer.

    `respond` gets the lines since the last answer, which end in a question. It returns a move, and
    the bytes to type for it.
    """
    flags = ["--seed", str(game.seed), "--days", str(game.days)] + ["--coach"] * game.is_coached
    command = [os.environ["PROGRAM"], *flags, *game.names]
    lines, heard = [], []
    with subprocess.Popen(command, stdin=subprocess.PIPE, stdout=subprocess.PIPE) as program:
        for raw in program.stdout:
            heard.append(raw.decode().rstrip("\n"))
            if heard[-1].endswith(("or pass?", " pay?")):
                move, typed = respond(heard)
                lines += [*heard, f"> {move}"]
                heard = []
                program.stdin.write(typed + b"\n")
                program.stdin.flush()
    assert program.returncode == 0, command
    return "\n".join(lines + heard)


def answer(question, dice, tries_auto):
    """Returns a move, and one of the ways to type it. Bids favor the edges of what's allowed."""
    if dice.random() < 0.1:
        return "nothing", dice.choice(JUNK)
    if tries_auto and dice.random() < 0.25:
        move, typed = dice.choice([("auto", "auto")] * 3 + [("nothing", "aut"), ("nothing", "bid auto")])
    elif question.endswith(" pay?"):
        move = dice.choice(RESIDENTS)
        start = move[: dice.randint(1, len(move))]
        typed = dice.choice([move, start, f"the {start}", f"pay the {move}"])
    else:
        purse, least = map(int, re.search(r"have (\d+) coins?\. Bid (\d+)", question).groups())
        edges = [least - 1, least, purse + 1]
        move = purse if dice.random() < 0.03 else dice.choice([0, 0, dice.randrange(20), *edges])
        typed = dice.choice([str(move), f"bid {move}"] + (["pass", "p"] if move == 0 else []))
    return move, dice.choice([typed, typed.upper(), f"  {typed}\t", f"{typed}\r"]).encode()


def play(game):
    """Plays with random answers, which are the same for the same seed."""
    dice, move = random.Random(game.seed), None

    def respond(heard):
        nonlocal move
        wants_odds = game.is_curious and move != "odds"
        move, typed = ("odds", b"odds") if wants_odds else answer(heard[-1], dice, game.tries_auto)
        return move, typed

    return converse(game, respond)


# ---- Keeping the books ----


def creditors_of(resident, owed):
    return [to for (debtor, to), pounds in owed.items() if debtor == resident and pounds > 0]


@dataclass(frozen=True)
class Books:
    """How things stand at one moment, by the audit's own reckoning. A debt is a (debtor, creditor) pair."""

    owed: dict  # the pounds left on each debt, in the ledger's order
    owners: dict  # who has bought each debt's claim, so far
    holder: str
    purses: dict  # each player's coins, in the order of the seats

    def __hash__(self):
        return hash((self.holder, *self.owed.values(), *self.purses.values()))

    def creditors(self):
        return creditors_of(self.holder, self.owed)

    def figures(self):
        return prospects(tuple(self.owed.items()), self.holder)

    def after_sale(self, debt, buyer, price):
        purses = {**self.purses, buyer: self.purses[buyer] - price}
        return Books(self.owed, {**self.owners, debt: buyer}, self.holder, purses)

    def after_paying(self, creditor):
        debt = self.holder, creditor
        owner = self.owners[debt]
        purses = {**self.purses, owner: self.purses[owner] + COMMISSION}
        return Books({**self.owed, debt: self.owed[debt] - NOTE}, self.owners, creditor, purses)


@cache
def prospects(debts, holder):
    """Returns each exact figure, by its kind and its debt or resident. It works back from dusk."""
    owed, figures = dict(debts), Counter()
    onward = creditors_of(holder, owed)
    for to in onward:
        debt = holder, to
        then = prospects(tuple({**owed, debt: owed[debt] - NOTE}.items()), to).copy()
        then["average", debt] += COMMISSION
        then["chance", debt] = 1
        figures.update({key: Fraction(figure, len(onward)) for key, figure in then.items()})
    return figures or Counter({("keeps", holder): 1})


def can_end_at(door, books, payments):
    """Whether the day could end at this door within so many more payments."""
    onward = books.creditors()
    if not onward:
        return books.holder == door
    return payments > 0 and any(can_end_at(door, books.after_paying(to), payments - 1) for to in onward)


@cache
def sure_creditors(player, books):
    """Returns the creditors after whom every journey ends with this player a winner."""

    @cache
    def always_wins(now):
        if onward := now.creditors():
            return all(always_wins(now.after_paying(to)) for to in onward)
        return now.purses[player] == max(now.purses.values())

    return [to for to in books.creditors() if always_wins(books.after_paying(to))]


def tenths(average):
    return "%d.%d" % divmod((20 * average + 1) // 2, 10)


def percent(chance):
    shown = f"{(200 * chance + 1) // 2}%"
    return shown if chance in (0, 1) else {"0%": "<1%", "100%": ">99%"}.get(shown, shown)


def at_dusk(books):
    figures, totals = books.figures(), dict(books.purses)
    for debt, owner in books.owners.items():
        totals[owner] += figures["average", debt]
    return ", ".join(f"{name} {tenths(total)}" for name, total in totals.items())


def three_quarters(average):
    return Fraction(tenths(average)) * 3 // 4


def coins(amount):
    return "1 coin" if amount == 1 else f"{amount} coins"


# ---- Reading what was printed ----

Bid = namedtuple("Bid", "talk name amount")  # `talk` is all that was said since the one before
Lot = namedtuple("Lot", "text debt bids best before")  # `before` is the books as they then stood
Payment = namedtuple("Payment", "talk chooser number debtor creditor left collector before")
Day = namedtuple("Day", "opening lots afternoon payments dawn noon dusk")  # the last three are books


def read_lots(texts, books):
    """Returns the lots, and the books once each has gone to its highest bidder."""
    lots = []
    for text, debt in zip(texts, books.owed, strict=True):
        said = re.findall(r"(.*?)^  (\w+) (?:bids (\d+)|passes)\.$", text, re.M | re.S)
        bids = [Bid(talk, name, int(digits or 0)) for talk, name, digits in said]
        best = max(bids, key=lambda bid: bid.amount)
        lots.append(Lot(text, debt, bids, best, books))
        books = books.after_sale(debt, best.name, best.amount)
    return lots, books


def read_payments(afternoon, books):
    """Returns the payments, and the books after the last. One that nobody chose has no chooser."""
    payments, chooser, talk = [], None, ""
    for line in afternoon.splitlines():
        talk += line + "\n"
        if choice := re.match(r"(\w+)(, whom should| sends the| spots a| makes for)", line):
            chooser = choice[1]
        elif paid := re.match(r" *(\d+)\. The (\w+) pays the (\w+) \((.*)\)\. (\w+) collects 10\.$", line):
            payments.append(Payment(talk, chooser, *paid.groups(), books))
            books = books.after_paying(payments[-1].creditor)
            chooser, talk = None, ""
    return payments, books


def read_day(text, purses):
    morning, afternoon = text.split("The claims are sold")
    opening, *lot_texts = morning.split("\nLot ")
    debts = re.findall(r"the (\w+) owes the (\w+) £(\d+)", morning)
    owed = {(debtor, creditor): int(pounds) for debtor, creditor, pounds in debts}
    dawn = Books(owed, {}, re.search(r"The (\w+) has the note", morning)[1], purses)
    lots, noon = read_lots(lot_texts, dawn)
    payments, dusk = read_payments(afternoon, noon)
    return Day(opening, lots, afternoon, payments, dawn, noon, dusk)


def read_days(text, names):
    days, purses = [], dict.fromkeys(names, 50)
    for day_text in text.split("=== Day ")[1:]:
        days.append(read_day(day_text, purses))
        purses = days[-1].dusk.purses
    return days


def brokers_choices(day):
    return [payment for payment in day.payments if payment.chooser in BROKERS]


# ---- Auditing it against the books ----


def audit_ledgers(text, books):
    """Every ledger in the text agrees with the books. Returns how many there were."""
    owed, owners, rows = books.owed, books.owners, []
    for debtor in RESIDENTS:
        unpaid = [
            f"{to} £{owed[debtor, to]}" + (f" ({owners[debtor, to]})" if (debtor, to) in owners else "")
            for to in creditors_of(debtor, owed)
        ]
        rows += ["£" * (debtor == books.holder), debtor, "owes" if unpaid else "is clear", *unpaid]
    wealth = ", ".join(f"{name} {amount}" for name, amount in books.purses.items())
    expected = f"{' '.join(rows)} The {books.holder} has the note. Coins: {wealth}."
    ledgers = re.findall(r"^£? +Baker +(?:owes|is clear).*?Coins: [^\n]*", text, re.M | re.S)
    assert all(ledger.split() == expected.split() for ledger in ledgers), text
    return len(ledgers)


def audit_odds(text, books):
    """Each request for the odds is answered, and every figure agrees with the books."""
    tables = re.findall(r"at random:\n(.*?Average at dusk: [^\n]*)", text, re.S)
    assert len(tables) == text.count("> odds"), text
    for table in tables:
        figures = books.figures()
        expected = ["claim owed owner chance average"]
        for debt in filter(books.owed.get, books.owed):
            expected += [" → ".join(debt), f"£{books.owed[debt]}", books.owners.get(debt, "")]
            expected += [percent(figures["chance", debt]), tenths(figures["average", debt])]
        keepers = [f"{who} {percent(figures['keeps', who])}" for who in RESIDENTS if figures["keeps", who]]
        expected.append(f"Who keeps the note: {', '.join(keepers)}.")
        expected.append(f"Average at dusk: {at_dusk(books)}.")
        assert table.split() == " ".join(expected).split(), text

    for to, shown in re.findall(r"^Average at dusk if the (\w+) is paid: (.*)\.$", text, re.M):
        assert shown == at_dusk(books.after_paying(to)), text


def audit_answers(talk, question, allowed, played):
    """The same question is put until an answer is allowed, and that answer is what's played."""
    exchanges = re.findall(r"^(.*)\n> (.*)$", talk, re.M)
    assert {asked for asked, _ in exchanges} == {question}, talk
    *refused, accepted = [move for _, move in exchanges]
    assert accepted == str(played) and played in allowed, talk
    assert not set(refused) & set(map(str, allowed)), talk


def audit_bids(lot, on_auto):
    """Each bid is allowed, and is what its bidder answered. Whoever goes on auto is added to `on_auto`."""
    purses, best = lot.before.purses, 0
    for talk, name, amount in lot.bids:
        allowed = [0, *range(best + 1, purses[name] + 1)]
        assert amount in allowed, lot.text
        if name in BROKERS or name in on_auto or allowed == [0]:
            assert "?" not in talk and "goes on auto" not in talk, lot.text
        else:
            question = f"{name}, you have {coins(purses[name])}. Bid {best + 1} or more, or pass?"
            goes_on_auto = talk.endswith(f"  {name} goes on auto for the rest of today's auction.\n")
            audit_answers(talk, question, [*allowed, "auto"], "auto" if goes_on_auto else amount)
            if goes_on_auto:
                on_auto.add(name)
        if name in on_auto:
            wanted = three_quarters(lot.before.figures()["average", lot.debt])
            assert amount == max(bid for bid in allowed if bid <= wanted), lot.text
            auto_outcomes["bid" if amount else "pass", "short" if purses[name] < wanted else "enough"] += 1
        best = max(best, amount)


def audit_lot(lot, number, opener):
    """Each seat speaks once, in order from the opener, and the lot goes to the highest bidder."""
    debtor, creditor = lot.debt
    assert lot.text.startswith(f"{number} of 12: the {debtor} owes the {creditor} "), lot.text
    could_earn = lot.before.owed[lot.debt] // NOTE * COMMISSION
    assert f"could earn {could_earn} coins." in lot.text, lot.text
    assert all(bid.amount <= could_earn for bid in lot.bids if bid.name in BROKERS), lot.text
    audit_ledgers(lot.text, lot.before)
    audit_odds(lot.text, lot.before)
    names = list(lot.before.purses)
    seat = opener % len(names)
    assert [bid.name for bid in lot.bids] == names[seat:] + names[:seat], lot.text
    _, winner, price = lot.best
    assert (f"Sold to {winner} for {price} coin" if price else f"free to {winner}.") in lot.text


def audit_auction(day, first):
    names = list(day.dawn.purses)
    assert len(day.lots) == 12 and {debtor for debtor, _ in day.dawn.owed} == set(RESIDENTS)
    assert audit_ledgers(day.opening, day.dawn) == 1
    assert f"\n{names[first % len(names)]} opens the bidding" in day.opening
    on_auto = set()
    for at, lot in enumerate(day.lots):
        audit_lot(lot, number=at + 1, opener=first + at)
        audit_bids(lot, on_auto)


def audit_options(talk, books):
    """Each question lists the holder's creditors, and where the note could go from each."""
    expected = []
    for to in books.creditors():
        onward = " or ".join(f"{then} ({books.owners[to, then]})" for then in creditors_of(to, books.owed))
        outlook = f"then on to {onward}" if onward else "a dead end"
        expected.append((to, str(books.owed[books.holder, to]), books.owners[books.holder, to], outlook))
    shown = re.findall(r"^  (\w+) +£(\d+) \((\w+)\) +(.*)$", talk, re.M)
    assert shown == expected * talk.count(" pay?"), talk


def audit_plan(talk, broker, creditor, books):
    """What a broker announced is true, and begins with the creditor whom it then had paid."""
    if loop := re.search(r"spots a profitable loop: (.*)\.", talk):
        stops = loop[1].split(" → ")
        route = list(zip(stops, stops[1:]))
        assert route[0] == (books.holder, creditor) and stops[-1] == stops[0], talk
        assert all(route.count(step) * NOTE <= books.owed[step] for step in route), talk
        assert sum(books.owners[step] == broker for step in route) * len(books.purses) > len(route), talk
    elif door := re.search(r"makes for a dead end at the (\w+)'s door", talk):
        assert can_end_at(door[1], books.after_paying(creditor), NEARBY - 1), talk
    else:
        assert f"{broker} sends the note to the {creditor}." in talk, talk


def audit_payment(payment, number):
    """The note goes along an unpaid debt of its holder's, and the claim's owner collects."""
    talk, books, debt = payment.talk, payment.before, (payment.debtor, payment.creditor)
    assert int(payment.number) == number, talk
    assert audit_ledgers(talk, books) > 0 or number != 1, talk
    assert payment.debtor == books.holder and payment.creditor in books.creditors(), talk
    left = books.owed[debt] - NOTE
    assert payment.left == (f"£{left} to go" if left else "paid off"), talk
    assert payment.collector == books.owners[debt], talk


def audit_choice(payment, is_coached):
    """Only a person is asked, and what's said before a payment is true."""
    talk, books, chooser = payment.talk, payment.before, payment.chooser
    if chooser and chooser not in BROKERS:
        audit_answers(talk, f"{chooser}, whom should the {books.holder} pay?", books.creditors(), payment.creditor)
        audit_options(talk, books)
    else:
        assert "?" not in talk, talk
    if chooser in BROKERS:
        audit_plan(talk, chooser, payment.creditor, books)
    audit_odds(talk, books)
    comparisons = talk.count("> odds") + is_coached * talk.count(" pay?")
    assert re.findall(r"at dusk if the (\w+)", talk) == books.creditors() * comparisons, talk


def audit_steering(day, first, is_coached):
    """Each choice is made by the next seat, until the holder owes nothing."""
    names, turn = list(day.dawn.purses), first
    for number, payment in enumerate(day.payments, start=1):
        audit_payment(payment, number)
        is_choice = len(payment.before.creditors()) > 1
        assert payment.chooser == (names[turn % len(names)] if is_choice else None), payment.talk
        audit_choice(payment, is_coached)
        turn += is_choice
    assert not day.dusk.creditors()


def audit_dusk(day):
    """The journey, the debt that was paid off and the accounts all agree with the books."""
    printed = re.search(r"Its journey today:(.*)One £", day.afternoon, re.S)[1]
    assert re.findall(r"\w+", printed) == [day.dawn.holder, *(payment.creditor for payment in day.payments)]
    assert f"The {day.dusk.holder} owes nothing and keeps the note." in day.afternoon
    total, left = sum(day.dawn.owed.values()), sum(day.dusk.owed.values())
    assert f"paid off £{total - left} of the town's £{total} of debt." in day.afternoon
    dawn, noon, dusk = day.dawn.purses, day.noon.purses, day.dusk.purses
    accounts = re.findall(r"^  (\w+) +(\d+) +(\d+) +(\d+) +(\d+)$", day.afternoon, re.M)
    assert [(name, *map(int, amounts)) for name, *amounts in accounts] == [
        (name, dawn[name], dawn[name] - noon[name], dusk[name] - noon[name], dusk[name]) for name in dawn
    ]


def audit_coach(day):
    """Each lot has its figures, and the review agrees with the sales and the journey."""
    figures = day.dawn.figures()
    paid = [(payment.debtor, payment.creditor) for payment in day.payments]
    expected = ["claim owner cost average earned profit"]
    for lot in day.lots:
        average, chance = tenths(figures["average", lot.debt]), percent(figures["chance", lot.debt])
        assert lot.text.splitlines()[1] == f"  It averages {average} coins, and its chance of earning is {chance}."
        cost, earned = lot.best.amount, COMMISSION * paid.count(lot.debt)
        expected.append(f"{' → '.join(lot.debt)} {lot.best.name} {cost} {average} {earned} {earned - cost}")
    assert re.search(REVIEW, day.afternoon)[1].split() == " ".join(expected).split(), day.afternoon


def audit_sure_wins(last_day):
    """A broker that has a sure creditor pays a sure one."""
    for payment in brokers_choices(last_day):
        sure = sure_creditors(payment.chooser, payment.before)
        assert payment.creditor in sure or not sure, f"{sure} would have been sure:\n{payment.talk}"


def audit_game(text, game):
    days = read_days(text, game.names)
    assert len(days) == game.days
    for first, day in enumerate(days):
        audit_auction(day, first)
        audit_steering(day, first, game.is_coached)
        audit_dusk(day)
        if game.is_coached:
            audit_coach(day)
    audit_sure_wins(days[-1])
    purses = days[-1].dusk.purses
    most = max(purses.values())
    winners = " and ".join(name for name in purses if purses[name] == most)
    assert re.match(f"{winners} (wins|share the win) with {most} coin", text.splitlines()[-1])


# ---- Comparing whole games ----


def check(game):
    print(game)
    text = play(game)
    audit_game(text, game)
    return text


def without_figures(text):
    """Takes out the coach's lines, and each request for the odds along with its question."""
    text = re.sub(r"^(  It averages|Average at dusk if) .*\n", "", text, flags=re.M)
    text = re.sub(r"^.*\n> odds\n(.*\n)*?Average at dusk: .*\n", "", text, flags=re.M)
    return re.sub(REVIEW, "", text)


def check_every_way(game):
    """Neither the odds nor the coach changes anything else that the game prints."""
    plain = check(game)
    for is_coached, is_curious in [(False, True), (True, False), (True, True)]:
        assert without_figures(check(replace(game, is_coached=is_coached, is_curious=is_curious))) == plain
    return plain


def events(text):
    """Returns the lines that tell of the lots, the moves and the purses at dusk."""
    return re.findall(r"^(?:Lot .*|.* (?:bids \d+|passes)\.|.* collects \d+\.|  \w+(?: +\d+){4})$", text, re.M)


def check_auto(game):
    """A game with people on auto goes just as it does when they type the same bids."""
    expected, seen = events(check_every_way(replace(game, tries_auto=True))), []

    def repeat_move(heard):
        seen.extend(events("\n".join(heard)))
        assert seen == expected[: len(seen)], heard
        made = re.search(r"(?:bids|pays the) (\w+)", expected[len(seen)])
        move = made[1] if made else "pass"
        return move, move.encode()

    assert events(converse(game, repeat_move)) == expected


def check_last_day(game):
    """A game goes just like one that's a day longer, until a broker has to change its choice to be
    sure of winning. It then pays the first sure creditor, and announces nothing more.
    """
    text, longer = check(game), play(replace(game, days=game.days + 1))
    shown, usual = (re.split(r"=== Day .*", printed)[1 : game.days + 1] for printed in (text, longer))
    assert shown[:-1] == usual[:-1]
    last_day = read_days(text, game.names)[-1]
    for payment, choice in zip(brokers_choices(last_day), re.finditer(BROKERS_CHOICE, usual[-1], re.M)):
        broker, creditor = choice.groups()
        sure = sure_creditors(payment.chooser, payment.before)
        if sure and creditor not in sure:
            assert shown[-1].startswith(f"{usual[-1][: choice.start()]}{broker} sends the note to the {sure[0]}.\n")
            changed_choices[broker] += 1
            return
    assert shown[-1].startswith(usual[-1])


# ---- The games ----

for seed in range(5):
    for names, days in [(["Ann", "Bo"], 3), (["Ann", "Pip", "Quill"], 3), (["Sable", "Ann", "Bo", "Quill", "Pip"], 2)]:
        check_every_way(Game(names, days=days, seed=seed))
        check_auto(Game(names, days=days, seed=seed))

for seed in range(100):
    check_last_day(Game(["Pip", "Quill", "Sable"], days=1, seed=seed))
    check_last_day(Game(["Ann", "Pip", "Quill"], days=1 + seed % 3, seed=seed))
assert set(changed_choices) == set(BROKERS), changed_choices

# A long game, and a table with more players than claims.
check(Game(["Pip", "Quill"], days=200, seed=-(2**63)))
crowded = Game(["Sable"] + [f"Guest{number}" for number in range(40)], days=1, seed=2**63 - 1)
check_every_way(crowded)
check_auto(crowded)
assert set(auto_outcomes) == set(product(["bid", "pass"], ["short", "enough"])), auto_outcomes

# Input that can't be read, since it's a folder, cuts the game short.
unread = subprocess.run([os.environ["PROGRAM"]], stdin=os.open(".", os.O_RDONLY), capture_output=True)
assert unread.returncode == 1 and unread.stdout.endswith(b"or pass?\n"), unread
assert unread.stderr == b"banknote: \"standard input\": it's a folder\n", unread
