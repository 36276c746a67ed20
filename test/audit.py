#!/usr/bin/env python3
"""Plays the built program, $PROGRAM, through pipes, and audits what it prints against the rules.

The people here answer each question as it comes, at random and often wrongly. The audit keeps its
own books, from nothing but the printed lines.
"""
import os
import random
import re
import subprocess

NOTE = 20
COMMISSION = 10
RESIDENTS = ["Baker", "Doctor", "Farmer", "Grocer", "Miller", "Smith", "Tailor"]
JUNK = [b"", b"help", b"ledger", b"-1", b"9" * 30, b"\xff\xfe", b"x" * 5000]


def play(names, days, seed):
    dice = random.Random(seed)
    command = [os.environ["PROGRAM"], "--seed", str(seed), "--days", str(days), *names]
    lines = []
    with subprocess.Popen(command, stdin=subprocess.PIPE, stdout=subprocess.PIPE) as game:
        for raw in game.stdout:
            line = raw.decode().rstrip("\n")
            lines.append(line)
            if line.endswith("or pass?"):
                answer = dice.choice(["pass", str(dice.randrange(20))])
            elif line.endswith(" pay?"):
                answer = dice.choice(RESIDENTS)
            else:
                continue
            game.stdin.write((dice.choice(JUNK) if dice.random() < 0.1 else answer.encode()) + b"\n")
            game.stdin.flush()
    assert game.returncode == 0, command
    return "\n".join(lines)


def audit_auction(text, purses):
    """Returns what's owed on each debt, and who owns each claim."""
    owed, owners = {}, {}
    for lot in text.split("\nLot ")[1:]:
        debtor, creditor, pounds = re.search(r"the (\w+) owes the (\w+) £(\d+)", lot).groups()
        spoken = re.findall(r"^  (\w+) (?:bids (\d+)|passes)\.$", lot, re.M)
        bids = [(name, int(amount or 0)) for name, amount in spoken]
        assert sorted(name for name, _ in bids) == sorted(purses)
        assert all(amount <= purses[name] for name, amount in bids)
        winner, price = max(bids, key=lambda bid: bid[1])
        assert (f"Sold to {winner} for {price} coin" if price else f"free to {winner}.") in lot
        purses[winner] -= price
        owed[debtor, creditor], owners[debtor, creditor] = int(pounds), winner
    assert {debtor for debtor, _ in owed} == set(RESIDENTS)
    return owed, owners


def audit_day(text, purses, turn):
    names = list(purses)
    morning, afternoon = text.split("The claims are sold")
    owed, owners = audit_auction(morning, purses)
    journey = [re.search(r"The (\w+) has the note", morning)[1]]

    def creditors():
        return [to for (debtor, to), pounds in owed.items() if debtor == journey[-1] and pounds > 0]

    chooser = None
    for line in afternoon.splitlines():
        if choice := re.match(r"(\w+)(, whom should| sends the| spots a| makes for)", line):
            chooser = choice[1]
        elif paid := re.match(r" *\d+\. The (\w+) pays the (\w+) \((.*)\)\. (\w+) collects 10\.$", line):
            debtor, creditor, left, collector = paid.groups()
            assert debtor == journey[-1] and creditor in creditors()
            is_choice = len(creditors()) > 1
            assert chooser == (names[turn % len(names)] if is_choice else None)
            turn += is_choice
            chooser = None
            debt = debtor, creditor
            owed[debt] -= NOTE
            assert left == (f"£{owed[debt]} to go" if owed[debt] else "paid off")
            assert collector == owners[debt]
            purses[collector] += COMMISSION
            journey.append(creditor)

    assert not creditors()
    printed = re.search(r"Its journey today:(.*)One £", afternoon, re.S)[1]
    assert re.findall(r"\w+", printed) == journey
    accounts = re.findall(r"^  (\w+) +\d+ +\d+ +\d+ +(\d+)$", afternoon, re.M)
    assert {name: int(coins) for name, coins in accounts} == purses


def check(names, days, seed):
    print(names, days, seed)
    text = play(names, days, seed)
    purses = dict.fromkeys(names, 50)
    assert text.count("=== Day ") == days
    for number, day in enumerate(text.split("=== Day ")[1:]):
        audit_day(day, purses, number)
    most = max(purses.values())
    winners = " and ".join(name for name in names if purses[name] == most)
    assert re.match(f"{winners} (wins|share the win) with {most} coin", text.splitlines()[-1])


for seed in range(5):
    check(["Ann", "Bo"], 3, seed)
    check(["Ann", "Pip", "Quill"], 3, seed)
    check(["Sable", "Ann", "Bo", "Quill", "Pip"], 2, seed)

# A long game, and a table with more players than claims.
check(["Pip", "Quill"], 200, -(2**63))
check(["Sable"] + [f"Guest{number}" for number in range(40)], 1, 2**63 - 1)
