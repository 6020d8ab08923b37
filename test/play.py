#!/usr/bin/env python3
"""Plays whole games against the built program, knowing only what it prints.

The lines of reach are read from the picture, and each verdict and hint is compared with a search
of every way to play.
"""
import functools
import itertools
import os
import random
import re
import subprocess

PROMPTS = ("Your swim", "Your link", "Open the chain", "Curious")
DIRECTIONS = ["e", "se", "sw", "w", "nw", "ne"]


def read_reach(text):
    rows = [line.ljust(80) for line in text.splitlines() if re.match(r"   +\S", line)]
    reach = {letter: set() for row in rows for letter in row if letter.isalpha()}
    for y, row in enumerate(rows):
        for x, letter in enumerate(row):
            if not letter.isalpha():
                continue
            near = [row[x + 6]] if row[x + 2 : x + 5] == "---" else []
            for step, mark in ((1, "\\"), (-1, "/")):
                if y + 1 < len(rows) and rows[y + 1][x + step] == mark:
                    near.append(rows[y + 3][x + 3 * step])
            for other in near:
                reach[letter].add(other)
                reach[other].add(letter)
    return reach


def play(size, level, is_first, seed):
    """Returns whether the chain started in the player's favor, and whether the player won."""
    rng = random.Random(seed)
    command = [os.environ["PROGRAM"], "--size", size, "--level", level, "--seed", str(seed)]
    print(*command[1:], "--first" * is_first)
    game = subprocess.Popen(
        command + ["--first"] * is_first, stdin=subprocess.PIPE, stdout=subprocess.PIPE, text=True
    )

    def say(line=None):
        if line is not None:
            print(line, file=game.stdin, flush=True)
        heard = ""
        for reply in game.stdout:
            heard += reply
            if reply.startswith(PROMPTS):
                break
        return heard

    heard = say()
    while "Your swim" in heard:
        advice = re.search(r"You might swim (\w) (north|south)?(\w)", say("hint"))
        if advice and seed % 2 == 0:
            heard = say(f"{advice[1]} {(advice[2] or '')[:1]}{advice[3]}")
        else:
            heard = say(rng.choice(["pass", f"{rng.choice('ABCDEFGHIJ')} {rng.choice(DIRECTIONS)}"]))

    reach = read_reach(heard)
    assert len(reach) == {"small": 10, "medium": 14, "large": 20}[size], heard

    def legal(chain):
        return sorted((reach[chain[-1]] if chain else set(reach)) - set(chain))

    @functools.cache
    def mover_loses(end, used):
        return not any(mover_loses(link, used | {link}) for link in reach[end] - used)

    def winning(chain):
        return [link for link in legal(chain) if mover_loses(link, frozenset(chain + [link]))]

    is_favored = bool(winning([])) == is_first
    assert ("in your favor" if is_favored else "in my favor") in heard, heard

    chain = []
    while True:
        if answer := re.search(r"I (?:link|open with) (\w)\.", heard):
            assert answer[1] in legal(chain), heard
            chain.append(answer[1])
        if "Curious" in heard:
            break
        assert re.findall(r"\b[A-T]\b", say("hint").split(".")[0].partition("with")[2]) == winning(chain)
        chain.append(rng.choice(winning(chain) or legal(chain)))
        heard = say(chain[-1])

    has_won = (len(chain) % 2 == 1) == is_first
    assert not legal(chain) and f"Chain: {'-'.join(chain)}\n" in heard, heard
    assert ("You win!" if has_won else "I win!") in heard, heard
    assert "Pairs:" in say("yes") and game.wait() == 0
    return is_favored, has_won


perfect_results = set()
for size, level, is_first, seed in itertools.product(
    ["small", "medium", "large"], ["easy", "perfect"], [False, True], range(8)
):
    is_favored, has_won = play(size, level, is_first, seed)
    assert has_won or not is_favored, "the player never slips"
    if level == "perfect":
        assert has_won == is_favored
        perfect_results.add(has_won)

assert perfect_results == {False, True}, "each side won some games"
