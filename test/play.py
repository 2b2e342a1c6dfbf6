#!/usr/bin/env python3
"""Plays the built program, $PROGRAM, through pipes, knowing only what its screen shows."""
import itertools
import os
import re
import signal
import subprocess
import sys

PROGRAM = os.environ["PROGRAM"]
DEALS = int(sys.argv[1]) if len(sys.argv) > 1 else 100


def numbers(line):
    return [int(digits) for digits in re.findall(r"\d+", line)]


def fits(sizes, room):
    return not sizes or any(
        left >= sizes[0] and fits(sizes[1:], room[:i] + [left - sizes[0]] + room[i + 1 :])
        for i, left in enumerate(room)
    )


def answers(screen):
    """Returns every answer to the puzzle on the screen, as a set of values for each coconut."""

    def row(word):
        return next(i for i, line in enumerate(screen) if word in line)

    limits, prices = (numbers(screen[row("RATES") + i]) for i in range(2))
    stamps = list(zip(*(numbers(screen[row("DRAWER") + i]) for i in range(3))))
    found = [[]]
    for column, bare in enumerate(numbers(screen[row("g bare")])):
        patches = numbers(" ".join(line[20 * column :][:18] for line in screen if line[:1] == "|"))
        ways = []
        for count in range(1, sum(patches) // min(size for _, size, _ in stamps) + 1):
            for load in itertools.combinations(stamps, count):
                values, sizes, grams = zip(*load)
                owed = prices[sum(bare + sum(grams) > limit for limit in limits)]
                if sum(values) == owed and fits(sizes, patches):
                    ways.append(set(values))
        found = [
            begun + [way] for begun in found for way in ways if not any(way & used for used in begun)
        ]
    return found


def play_deals():
    game = subprocess.Popen([PROGRAM], stdin=subprocess.PIPE, stdout=subprocess.PIPE, text=True)

    def say(line, last_words):
        print(line, file=game.stdin, flush=True)
        screen = []
        while not screen or not re.search(last_words, screen[-1]):
            screen.append(game.stdout.readline())
            assert screen[-1].endswith("\n") and len(screen[-1]) <= 80, screen
        return screen

    say("look", "coconuts accepted")
    for level in ["easy", "normal", "hard"]:
        for number in [*range(DEALS), 2**63 - 1]:
            [answer] = answers(say(f"new {level} {number}", "rolls in"))
            for done, (letter, way) in enumerate(zip("ABCD", answer), 1):
                move = " ".join([letter, *map(str, way)])
                screen = "".join(say(move, "coconuts accepted|Type new|No room"))
                assert screen.count("ACCEPTED") == done, screen
            assert "Thump!" in screen, screen
    print("quit", file=game.stdin, flush=True)
    assert game.wait(10) == 0


def send_huge_input():
    typed = b"peel" + b" a" * 2_000_000 + b"\n" + b"\xff" * 4_000_000 + b"\n" + b"hint\n" * 100_000
    game = subprocess.run([PROGRAM, "-d", "1"], input=typed, capture_output=True, check=True)
    assert game.stdout.count(b"needs it") == 100_000


def flood_the_notebook():
    typed = b"reveal" + b" a" * 2_000_000 + b"\n"
    typed += b"reveal a\nreveal b\nreveal c\nreveal d\nnotes\n" * 20_000
    command = [PROGRAM, "-l", "hard", "-d", "1"]
    game = subprocess.run(command, input=typed, capture_output=True, check=True)
    assert game.stdout.count(b"Name one coconut to reveal.") == 1
    notes = game.stdout.rsplit(b"nothing left to find for D.\n", 1)[1].splitlines()
    assert sum(b": 0 still to find; needs" in line for line in notes) == 4, notes
    assert sum(line[:1] == b" " and b"(no: " not in line for line in notes) == 4, notes


def crowd_the_lines():
    moves = b"B 10 26; hint; peel B; look;" * 50_000
    typed = b";" * 4_000_000 + b"\n" + moves + b"dance\n" + moves + b"A 8 14 26; B 1 35; quit\n"
    command = [PROGRAM, "-l", "easy", "-d", "3"]
    game = subprocess.run(command, input=typed, capture_output=True, check=True)
    assert game.stdout.count(b"DRAWER") == 3 and game.stdout.count(b"coconuts accepted") == 1
    assert game.stdout.count(b"I didn't follow that") == 1
    assert b"At command 200001, you would have been told:\nI didn't follow" in game.stdout
    assert game.stdout.count(b"A needs it") == 50_000
    assert game.stdout.count(b"Noted for B: 10+26") == 1
    assert b"You took 50,000 hints" in game.stdout, game.stdout[-200:]


def crowd_the_deals():
    typed = (b"hint;" * 200 + b"new 1;") * 1_000 + b"\n"
    command = [PROGRAM, "-l", "easy", "-d", "3"]
    game = subprocess.run(command, input=typed, capture_output=True, check=True)
    above, below = game.stdout.split(b"\n\n=== easy deal 1 ===\n")
    assert above.count(b"needs it") == 200_000 and above.count(b"rolls in") == 999
    assert below.endswith(b"-\n\nA fresh row of coconuts rolls in.\n"), below


def give_unreadable_input():
    folder = os.open(".", os.O_RDONLY)
    game = subprocess.run([PROGRAM, "-d", "1"], stdin=folder, capture_output=True, text=True)
    os.close(folder)
    assert game.returncode == 1, game.returncode
    assert game.stderr == 'coconut: "standard input": it\'s a folder\n', game.stderr


def lose_the_output():
    command = [PROGRAM, "-d", "1"]
    with open("/dev/full", "w") as full:
        game = subprocess.run(command, input=b"look\n", stdout=full, stderr=subprocess.PIPE)
    assert game.returncode == 101, game.returncode
    assert game.stderr == b"The program couldn't write its standard output.\n", game.stderr

    reader, writer = os.pipe()
    os.close(reader)
    game = subprocess.run(command, input=b"look\n", stdout=writer, stderr=subprocess.PIPE)
    os.close(writer)
    assert (game.returncode, game.stderr) == (-signal.SIGPIPE, b""), game


play_deals()
send_huge_input()
flood_the_notebook()
crowd_the_lines()
crowd_the_deals()
give_unreadable_input()
lose_the_output()
