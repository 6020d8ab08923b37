#!/usr/bin/env python3
"""Plays whole games against the built program, knowing only what it prints.

The lines of reach are read from the picture, and each verdict and hint is compared with a search
of every way to play. Every loop and every wait has a bound, so a fault can't hang the gate.
"""
import contextlib
import functools
import itertools
import os
import random
import re
import subprocess
import threading
import time

PROMPTS = ("Your swim", "Your link", "Open the chain", "Curious", "Try again")
DIRECTIONS = ["e", "se", "sw", "w", "nw", "ne"]
SWIMS_EACH = {"small": 2, "medium": 2, "large": 3}
SECONDS_PER_GAME = 30  # A game takes well under one.


def read_reach(text):
    rows = [line.ljust(80) for line in text.splitlines() if re.match(r"   +\S", line)]
    reach = {letter: set() for row in rows for letter in row if letter.isalpha()}
    for y, row in enumerate(rows):
        for x, letter in enumerate(row):
            if not letter.isalpha():
                continue
            near = [row[x + 6]] if row[x + 2 : x + 5] == "---" else []
            for step, mark in ((1, "\\"), (-1, "/")):
                if y + 1 < len(rows) and rows[y + 1][x + step] == mark:
                    near.append(rows[y + 3][x + 3 * step])
            for other in near:
                reach[letter].add(other)
                reach[other].add(letter)
    return reach


@contextlib.contextmanager
def started(options):
    """Yields the running game, and a function that types a line and reads up to the next prompt."""
    print(*options)
    game = subprocess.Popen(
        [os.environ["PROGRAM"], *options], stdin=subprocess.PIPE, stdout=subprocess.PIPE, text=True
    )
    watchdog = threading.Timer(SECONDS_PER_GAME, game.kill)

    def say(line=None):
        if line is not None:
            print(line, file=game.stdin, flush=True)
        heard = ""
        for reply in game.stdout:
            heard += reply
            if reply.startswith(PROMPTS):
                return heard
        assert game.wait() == 0, f"it crashed or ran out of time, after {line!r}:\n{heard[-2000:]}"
        return heard

    watchdog.start()
    try:
        yield game, say
    finally:
        watchdog.cancel()
        game.kill()
        game.wait()


def promptly(say, line):
    asked_at = time.monotonic()
    heard = say(line)
    assert time.monotonic() - asked_at < 2, f"the reply to {line} comes within two seconds"
    return heard


def take_swim(say, follows_hint, rng):
    """Uses up one turn of swimming, and returns the reply."""
    advice = re.search(r"(?:One way is|You might) (?:swim |a )?(\w \w+|pass)\.", say("hint"))[1]
    if follows_hint and advice != "pass":
        heard = say(advice)
        assert heard.startswith(f"You swim {advice}.\n"), f"the hint was {advice}:\n{heard}"
        return heard

    # A random swim is often refused.
    for _ in range(rng.randrange(8)):
        heard = say(f"{rng.choice('ABCDEFGHIJ')} {rng.choice(DIRECTIONS)}")
        if heard.startswith("You swim"):
            return heard

    heard = say("pass")
    assert heard.startswith("You pass.\n"), heard
    return heard


def win_by_hints(say, heard):
    """Holds a retry to its word."""
    assert heard.startswith("Back to before ") and "You can force a win from here." in heard, heard
    while "Curious" not in heard:
        advice = re.search(r"You can force a win(?:\. One way is (?:a )?(.+)\.| with (\w))", say("hint"))
        heard = say(advice[1] or advice[2])

    assert "You win!" in heard, heard


def play(game, say, size, is_first, seed):
    """Returns whether the chain started in the player's favor, and whether the player won."""
    rng = random.Random(seed)
    heard = say()
    for left in range(SWIMS_EACH[size], 0, -1):
        assert f"Your swim ({left} left)" in heard, heard
        heard = take_swim(say, seed % 2 == 0, rng)

    assert "The swims are over." in heard, heard
    reach = read_reach(heard)
    assert len(reach) == {"small": 10, "medium": 14, "large": 20}[size], heard

    def legal(chain):
        return sorted((reach[chain[-1]] if chain else set(reach)) - set(chain))

    @functools.cache
    def mover_loses(end, used):
        return not any(mover_loses(link, used | {link}) for link in reach[end] - used)

    def winning(chain):
        return [link for link in legal(chain) if mover_loses(link, frozenset(chain + [link]))]

    is_favored = bool(winning([])) == is_first
    assert ("in your favor" if is_favored else "in my favor") in heard, heard

    chain = []
    while True:
        if answer := re.search(r"I (?:link|open with) (\w)\.", heard):
            assert answer[1] in legal(chain), heard
            chain.append(answer[1])
        if "Curious" in heard:
            break
        assert re.findall(r"\b[A-T]\b", say("hint").split(".")[0].partition("with")[2]) == winning(chain)
        chain.append(rng.choice(winning(chain) or legal(chain)))
        heard = say(chain[-1])

    has_won = (len(chain) % 2 == 1) == is_first
    assert not legal(chain) and f"Chain: {'-'.join(chain)}\n" in heard, heard
    assert ("You win!" if has_won else "I win!") in heard, heard
    lesson = say("yes")
    assert "Pairs:" in lesson, lesson
    assert ("Try again" in lesson) == ("You slipped" in lesson and not has_won), lesson
    if "Try again" in lesson:
        win_by_hints(say, say("yes"))
        assert say("yes").endswith("Goodbye!\n")

    assert game.wait() == 0
    return is_favored, has_won


perfect_results = set()
for size, level, is_first, seed in itertools.product(
    ["small", "medium", "large"], ["easy", "perfect"], [False, True], range(8)
):
    options = ["--size", size, "--level", level, "--seed", str(seed)] + ["--first"] * is_first
    with started(options) as (game, say):
        is_favored, has_won = play(game, say, size, is_first, seed)

    assert has_won or not is_favored, "the player never slips"
    if level == "perfect":
        assert has_won == is_favored
        perfect_results.add(has_won)

assert perfect_results == {False, True}, "each side won some games"

# The longest search is from the first turn in the large meadow. These were the slowest of 20,000.
for seed in (6242, 13995, 16124, 16314):
    with started(["--size", "large", "--first", "--seed", str(seed)]) as (game, say):
        heard = say()
        assert "Whatever you do, I can force a win." in promptly(say, "hint")

        # The game is lost from the start, so retry and the lesson have to search back that far.
        while "Curious" not in heard:
            within_reach = re.search(r"Within reach: (\w)", heard)
            heard = say("pass" if "Your swim" in heard else within_reach[1] if within_reach else "A")
        assert promptly(say, "retry").startswith("You haven't given away a win.")
        assert "Nobody slipped" in promptly(say, "yes")

# A folder can be opened as standard input, but not read.
unread = subprocess.run(
    [os.environ["PROGRAM"]],
    stdin=os.open(".", os.O_RDONLY),
    capture_output=True,
    timeout=SECONDS_PER_GAME,
)
assert unread.returncode == 1 and unread.stderr.startswith(b"seahorse-chain: "), unread
