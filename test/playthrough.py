#!/usr/bin/env python3
# Plays the built program, $PROGRAM, over pipes, a line at a time. It follows the hints to a proof,
# and then audits the final map as a player would: from the picture alone. Every figure that was
# shown during play has to agree with that picture.
import os
import re
import subprocess

CASES_PER_LEVEL = 100


def play(level, case):
    """Returns all that the game printed."""
    game = subprocess.Popen(
        [os.environ["PROGRAM"], "--level", level, "--case", str(case)],
        stdin=subprocess.PIPE, stdout=subprocess.PIPE, text=True, bufsize=1)
    printed = ""
    for line in game.stdout:
        printed += line
        if re.match(r"  (boundary|read|accuse) ", line):
            game.stdin.write(line)
        elif line.startswith("Readings left") and last_turn_is_done(printed):
            game.stdin.write("hint\n")
    assert game.wait() == 0
    return printed


def last_turn_is_done(printed):
    """Whether each command of the latest hint has been answered, by a status line."""
    suggested = len(re.findall(r"(?m)^  (?:boundary|read) ", printed))
    return printed.count("Readings left") == suggested + 1


def audit(picture):
    """Returns the parts that don't balance, those stamped PLUGGED, the losses and the belts."""
    rows = [row.ljust(90) for row in picture.splitlines()]
    excess, stamped, boxes = {}, [], {}
    for y, row in enumerate(rows):
        for box in re.finditer(r"\+- ([A-P]) -", row):
            x, part = box.start(), box[1]
            boxes[x, y] = part
            excess[part] = int(re.search(r"loses (\d+)", rows[y + 2][x:])[1])
            if "PLUGGED" in rows[y + 3][x:x + 13]:
                stamped.append(part)

    losses, belts = dict(excess), {}

    def belt(first, second, is_forward, caption):
        watts = int(re.search(r"(\d+) W", caption)[1])
        ends = (first, second) if is_forward else (second, first)
        belts[re.search(r"\((\d+)\)", caption)[1]] = (*ends, watts)
        excess[first] += watts if is_forward else -watts
        excess[second] -= watts if is_forward else -watts

    for (x, y), part in boxes.items():
        arrow = rows[y + 1][x + 13:x + 22]
        if arrow.strip():
            belt(part, boxes[x + 22, y], arrow.endswith(">"), arrow + rows[y + 2][x + 13:x + 22])
        if (x, y + 7) in boxes and rows[y + 5][x:x + 13].strip():
            belt(part, boxes[x, y + 7], rows[y + 6][x + 3] == "v", rows[y + 5][x:x + 13])
    return [part for part in excess if excess[part] != 0], stamped, losses, belts


def check_figures(printed, losses, belts, where):
    """Checks each reading that was shown, and adds up each boundary's sheet."""
    shown = re.findall(r"belt (\d+), (.) to (.):? +(\d+) W", printed)
    for number, a, b, watts in shown:
        assert belts[number] == (a, b, int(watts)), where

    sheets = re.findall(r"Boundary around (.*)\n((?:  .*\n)+)", printed)
    assert shown and sheets, where
    for parts, sheet in sheets:
        rows = re.findall(r"(in|out) +belt (\d+), . to . +(\w+)", sheet)
        assert {number: way for way, number, _ in rows} == {
            number: "out" if a in parts else "in"
            for number, (a, b, _) in belts.items() if (a in parts) != (b in parts)}, where

        lost = sum(losses[part] for part in parts.split())
        net = sum(int(watts) if way == "out" else -int(watts)
                  for way, _, watts in rows if watts.isdigit())
        assert re.search(rf"as posted +{lost} W\n.*lost - in.* {net + lost} W\n", sheet), where


for level in ["easy", "normal", "hard"]:
    for case in [*range(CASES_PER_LEVEL), 2**32 - 1]:
        printed = play(level, case)
        where = f"{level} case {case}:\n{printed}"
        assert "\nPROVED." in printed, where
        assert all(len(line) < 80 for line in printed.splitlines()), where

        accused = re.search(r"You accuse the (.)", printed)[1]
        picture = next(block for block in printed.split("\n\n") if "PLUGGED" in block)
        unbalanced, stamped, losses, belts = audit(picture)
        assert unbalanced == stamped == [accused], where
        assert set(re.findall(r"Only (.*) is left", printed)) == {accused}, where
        check_figures(printed, losses, belts, where)
