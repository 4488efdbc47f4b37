#!/usr/bin/env python3
"""Takes the built program, $PROGRAM, through a city of 100,000 junctions and 100 elevators.

The lower town is a grid. Each elevator is the only way up to a terrace with one cafe on it.
A trip to the corner x/y climbs x m on the way there, and 1.5 y m on the way back.
"""
import fcntl
import os
import pty
import select
import struct
import subprocess
import termios
import time

SIDE, ELEVATORS, ALLEYS, FLOORS = 320, 100, 100_000, 50_000


def write(name, header, rows):
    with open(f"city/{name}.csv", "w") as file:
        file.write("\n".join([header, *rows]))


os.mkdir("city")
corners = [(x, y) for x in range(SIDE) for y in range(SIDE)]
write(
    "segments",
    "name,from,to,length_m,slope_percent,surface,curb_up_cm,curb_down_cm",
    [f"Street {y},{x - 1}/{y},{x}/{y},50,2,paving,1,1" for x, y in corners if x > 0]
    + [f"Avenue {x},{x}/{y - 1},{x}/{y},50,-3,paving,1,1" for x, y in corners if y > 0]
    # These would take minutes to load if each were compared with all the others.
    + [f"Alley {n},0/0,1/0,60,2,paving,1,1" for n in range(ALLEYS)]
    + [f"ALLEY {n},1/0,0/0,60,-2,paving,1,1" for n in range(ALLEYS)],
)
write(
    "elevators",
    "name,from,to,rise_m",
    [f"Lift {n},{SIDE - 1}/{SIDE - 1 - n},Terrace {n},20" for n in range(ELEVATORS)]
    # These would be slow too, if each moved all the earlier stops, or had a ride to every other.
    + [f"Lift 0,Floor {n},Terrace 0,{-3 * n}" for n in range(FLOORS)],
)
write(
    "places",
    "name,kind,junction",
    [f"Store {x}/{y},shop,{x}/{y}" for x, y in corners if x % 2 == 0]
    + [f"View {n},cafe,Terrace {n}" for n in range(ELEVATORS)],
)

keyboard, terminal = pty.openpty()
fcntl.ioctl(terminal, termios.TIOCSWINSZ, struct.pack("4H", 24, 80, 0, 0))
program = subprocess.Popen([os.environ["PROGRAM"], "city"], stdin=terminal, stdout=terminal)
os.close(terminal)


def press(keys, expected):
    """Types the keys, then Ctrl-L to have the whole screen drawn, and waits for some text."""
    began, shown = time.monotonic(), b""
    if keys:
        os.write(keyboard, keys.encode() + b"\x0c")
    while expected.encode() not in shown:
        assert select.select([keyboard], [], [], 30)[0], f"no {expected!r} in {shown!r}"
        shown += os.read(keyboard, 65536)
    print(f"{time.monotonic() - began:.2f} s: {expected}")


try:
    press("", "Where do you start?")
    press("0/0\r", "Within these you can get to 51,300 places and back.")
    press("\rview 99\r", "If Lift 99 fails, there's no way back from Terrace 99.")
    press("r", "Back the way you came")
    press("\t\t ", "51,299 places still on it")
    within = sum(x % 2 == 0 and 2 * x + 3 * y <= 40 for x, y in corners)
    press("\x1b[Z" + "\x1b[B" * 4 + " ", f"Within these you can get to {within} places and back.")
    press("\x1b[D", "Climb 19 m")
    os.write(keyboard, b"\x11")
    try:
        while os.read(keyboard, 65536):
            pass
    except OSError:
        pass  # On Linux, this is how a read says that the program has closed the terminal.
    assert program.wait(30) == 0
finally:
    program.kill()
