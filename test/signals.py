#!/usr/bin/env python3
"""Stops splits with real signals, at the moments that a simulated machine can't show."""
import os
import random
import signal
import subprocess
import time

PROGRAM = os.environ["PROGRAM"]
SIGNALS = [signal.SIGINT, signal.SIGTERM, signal.SIGHUP]
OLD = b"KNITPASS from before"
rng = random.Random(1)


def write_chart(name, symbols, rows, gap_line=b""):
    with open(name, "wb") as chart:
        chart.writelines(b"yarn %c #804020\n" % symbol for symbol in symbols)
        chart.write(gap_line + b"chart\n")
        chart.writelines(row + b"\n" for row in rows)


def stitches(symbols, count):
    return rng.randbytes(count).translate((symbols * 256)[:256])


def start(arguments, ignored=(), **options):
    def set_signals():
        for kind in SIGNALS:
            signal.signal(kind, signal.SIG_IGN if kind in ignored else signal.SIG_DFL)

    with open("saved/passes", "wb") as passes:
        passes.write(OLD)
    command = [PROGRAM, "split", *arguments.split()]
    return subprocess.Popen(command, preexec_fn=set_signals, stderr=subprocess.PIPE, **options)


def wait_until(split, is_ready):
    while not is_ready():
        assert split.poll() is None, f"{split.args} ended too soon"
        time.sleep(0.001)


def is_saving():
    return any(name.startswith(".") for name in os.listdir("saved"))


def is_old():
    with open("saved/passes", "rb") as passes:
        return passes.read(100) == OLD


def stop(split, kind):
    """It has to end by the signal, soon and silently, and leave only the old passes or whole ones."""
    split.send_signal(kind)
    try:
        _, message = split.communicate(timeout=2.5)
    finally:
        split.kill()

    assert (split.returncode, message) == (-kind, b""), (split.args, split.returncode, message)
    assert os.listdir("saved") == ["passes"], (split.args, os.listdir("saved"))
    if not is_old():
        subprocess.run([PROGRAM, "replay", "saved/passes"], stdout=subprocess.DEVNULL, check=True)


os.mkdir("saved")
write_chart("long", b"abcd", [stitches(b"abcd", 420) for _ in range(1000)] * 1000)

for kind in SIGNALS:
    split = start("long -o saved/passes")
    wait_until(split, is_saving)
    stop(split, kind)

# While the passes are saved and the preview is drawn, and then while it's only drawn.
for kind, is_ready in [(signal.SIGINT, is_saving), (signal.SIGTERM, lambda: not is_old())]:
    split = start("long -o saved/passes -p saved/picture")
    wait_until(split, is_ready)
    stop(split, kind)

# While it still draws, though the passes couldn't be saved.
split = start("long -o missing/passes -p saved/picture")
time.sleep(1)
stop(split, signal.SIGINT)

# Under nohup, or after a script's &.
split = start("long -o saved/passes", ignored=SIGNALS)
wait_until(split, is_saving)
for kind in SIGNALS:
    split.send_signal(kind)
split.communicate()
assert split.returncode == 0 and os.listdir("saved") == ["passes"] and not is_old()

# While it waits for input, or for a pipe's reader.
write_chart("short", b"ab", [b"abba"])
os.mkfifo("pipe")
unfinished, _writer = os.pipe()
for kind in SIGNALS:
    for arguments in ["- -o saved/passes", "pipe -o saved/passes", "short -o pipe -p saved/picture"]:
        split = start(arguments, stdin=unfinished)
        time.sleep(0.1)
        stop(split, kind)

# One row of this lace takes seconds to split.
symbols = bytes(range(34, 127))
lace = bytearray(stitches(symbols, 15_000_000))
lace[2::3] = b"!" * 5_000_000
write_chart("wide", symbols, [lace], b"gap !\n")
split = start("wide -o saved/passes")
time.sleep(0.5)
stop(split, signal.SIGINT)
