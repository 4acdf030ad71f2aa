"""Makes up the networks that more than one script loads."""


def clock(seconds):
    return f"{seconds // 3600:02}:{seconds // 60 % 60:02}:{seconds % 60:02}"


def region(only_neighborhood=None):
    """A square grid of stops, with a neighborhood at every second one in each direction, which makes 900.

    Every second row and column has a line, which runs both ways from 05:00 to 22:00. Given an (x, y) in
    `only_neighborhood`, it leaves out the other neighborhoods.
    """
    side, headway = 60, 600
    cells = [(x, y) for x in range(side) for y in range(side)]
    lines = [f"STOP s{x}-{y} 60" for x, y in cells]
    for x, y in cells:
        for to_x, to_y in [(x + 1, y), (x - 1, y), (x, y + 1), (x, y - 1)]:
            if 0 <= to_x < side and 0 <= to_y < side:
                lines.append(f"WALK s{x}-{y} s{to_x}-{to_y} {240 + (x * 7 + y * 13) % 120}")
        if x % 2 == 0 and y % 2 == 0 and only_neighborhood in (None, (x, y)):
            lines.append(f"NEIGHBORHOOD n{x}-{y} {500 + x * y} {100 + (x * 31 + y * 17) % 900}")
            lines += [f"WALK n{x}-{y} s{x}-{y} 120", f"WALK s{x}-{y} n{x}-{y} 120"]

    for at in range(0, side, 2):
        for line, stops in [
            (f"row{at}", [f"s{i}-{at}" for i in range(side)]),
            (f"column{at}", [f"s{at}-{i}" for i in range(side)]),
        ]:
            first = 5 * 3600 + at * 37 % headway
            for name, path in [("out", stops), ("back", stops[::-1])]:
                calls = " ".join(f"{stop}@{clock(first + 70 * i)}" for i, stop in enumerate(path))
                lines.append(f"SERVICE {line} {name} EVERY {headway} UNTIL 22:00 {calls}")
    return lines


def trade_offs(count):
    """Ways from the place `home` to the stop `s0`, each of which walks further and arrives sooner."""
    lines = []
    for i in range(1, count + 1):
        lines += [f"STOP w{i} 0", f"WALK home w{i} {i}", f"TRIP l t{i} w{i}@02:00 s0@{clock(4 * 3600 - i)}"]
    return lines
