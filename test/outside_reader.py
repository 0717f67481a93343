#!/usr/bin/env python3
"""Checks the built program's files with a reader that shares none of its code."""
import os
import random
import re
import struct
import subprocess
import zlib

PROGRAM = os.environ["PROGRAM"]
GAP = ord("~")
rng = random.Random(1)


def cut_out(row, beneath):
    """Makes gaps of some stitches, and then of any section that has no stitch beneath it."""
    cut = bytes(GAP if byte < 64 else stitch for stitch, byte in zip(row, rng.randbytes(len(row))))
    is_held = lambda section: beneath[section.start():section.end()].strip(b"~")
    cut = re.sub(b"[^~]+", lambda section: section[0] if is_held(section) else b"~" * len(section[0]), cut)
    return cut if cut.strip(b"~") else row


def make_chart(width, height, yarn_count, is_shaped=False):
    """Writes a random chart, and returns its rows from the bottom up."""
    symbols = bytes(range(33, 33 + yarn_count))
    rows = []
    for _ in range(height):
        used = bytes(rng.sample(symbols, rng.randint(1, yarn_count)))
        row = rng.randbytes(width).translate((used * 256)[:256])
        rows.append(cut_out(row, rows[-1] if rows else row) if is_shaped else row)

    with open("chart", "wb") as file:
        for symbol in symbols:
            side = rng.choice([b"left", b"right"])
            file.write(b"yarn %c #%06x %s\n" % (symbol, rng.randrange(1 << 24), side))
        file.write(b"gap ~\n" if is_shaped else b"")
        file.write(b"chart\n" + b"\n".join(reversed(rows)) + b"\n")
    return rows


def knit(data):
    """Follows a pass file one needle at a time, and returns the front's rows and the back's."""
    assert data[:8] == b"KNITPASS" and data[-4:] == struct.pack("<I", zlib.crc32(data[:-4]))
    width, height, yarn_count = struct.unpack_from("<QQB", data, 8)
    at = 25 + 5 * yarn_count
    parked = {data[i]: chr(data[i + 4]) for i in range(25, at, 5)}
    gap = data[at - 5] if data[at - 4:at] == b"\0\0\0G" else None
    carriage, in_work, rows, backs = "L", [gap is None] * width, [], []
    for _ in range(height):
        if gap and data[at] == ord("="):
            for x in range(width):
                change = data[at + 1 + x // 4] >> 2 * (x % 4) & 3
                assert change in (0, 2 if in_work[x] else 1)
                in_work[x] ^= change != 0
            at += 1 + (width + 3) // 4

        stitches = [[] for _ in range(2 * width)]
        while data[at] != ord("\n"):
            start, end = {">": "LR", "<": "RL"}[chr(data[at])]
            symbol = data[at + 1]
            at += 2
            assert carriage == start
            carriage = end
            if symbol == 0:
                continue

            assert parked[symbol] == start
            parked[symbol] = end
            for i, needle in enumerate(stitches if start == "L" else reversed(stitches)):
                if data[at + i // 8] >> i % 8 & 1:
                    needle.append(symbol)
            at += (width + 3) // 4

        at += 1
        assert all(len(needle) == in_work[i // 2] for i, needle in enumerate(stitches))
        knitted = bytes(needle[0] if needle else gap for needle in stitches)
        rows.append(knitted[::2])
        backs.append(knitted[1::2])

    assert at == len(data) - 4
    return rows, backs


def back_of(row, y, backing):
    """Each section's yarns take turns. The legend is in the order of the symbols."""
    turn = {"birdseye": lambda x: x + y, "stripes": lambda x: x, "checks": lambda x: x // 2 + y // 2}[backing]

    def back(section):
        yarns = sorted(set(section[0]))
        return bytes(yarns[turn(x) % len(yarns)] for x in range(*section.span()))

    return re.sub(b"[^~]+", back, row)


def check_png(data):
    assert data[:8] == b"\x89PNG\r\n\x1a\n"
    at, chunks = 8, {}
    while at < len(data):
        size, kind = struct.unpack_from(">I4s", data, at)
        end = at + 8 + size
        assert data[end:end + 4] == struct.pack(">I", zlib.crc32(data[at + 4:end]))
        chunks.setdefault(kind, []).append(data[at + 8:end])
        at = end + 4

    width, height = struct.unpack_from(">II", chunks[b"IHDR"][0])
    lines = zlib.decompress(b"".join(chunks[b"IDAT"]))
    assert len(lines) == (width + 1) * height

    # Each line is added to the one above, all of its bytes at once, with no carry between them.
    palette = bytes(range(len(chunks[b"PLTE"][0]) // 3))
    low_bits, pixels = int.from_bytes(b"\x7f" * width, "big"), 0
    for at in range(0, len(lines), width + 1):
        assert lines[at] == 2
        changes = int.from_bytes(lines[at + 1:at + 1 + width], "big")
        pixels = ((pixels & low_bits) + (changes & low_bits)) ^ ((pixels ^ changes) & ~low_bits)
        assert not pixels.to_bytes(width, "big").translate(None, palette)
    assert pixels == 0  # The last line is paper.


def split(backing):
    subprocess.run([PROGRAM, "split", "chart", "-o", "passes", "-p", "png", "--backing", backing], check=True)
    check_png(open("png", "rb").read())


# The widths fall on both sides of each vector's size. The last chart is a whole sweater front.
sizes = [(width, 9, 5) for width in (1, 2, 3, 15, 16, 17, 31, 32, 33, 127, 128, 129)]
for size in sizes + [(300, 4, 94), (200, 300, 6)]:
    for backing in ("birdseye", "stripes", "checks"):
        rows = make_chart(*size)
        split(backing)
        assert knit(open("passes", "rb").read())[0] == rows

for size in sizes + [(300, 4, 93), (200, 300, 6)]:
    for backing in ("birdseye", "stripes", "checks"):
        rows = make_chart(*size, is_shaped=True)
        split(backing)
        assert knit(open("passes", "rb").read()) == (rows, [back_of(row, y, backing) for y, row in enumerate(rows)])

# Far more than any garment: very wide, very tall, and 25 million stitches. The last two are lace.
for size in [(2_000_000, 2, 6), (2, 200_000, 6), (5000, 5000, 6), (2_000_000, 2, 6, True), (3, 200_000, 6, True)]:
    make_chart(*size)
    split("birdseye")
    assert subprocess.check_output([PROGRAM, "replay", "passes"]) == open("chart", "rb").read()
