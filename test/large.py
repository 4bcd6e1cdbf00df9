#!/usr/bin/env python3
"""Types into the built program, PROGRAM, with a bill far larger than a charity's.

It has a million charges, 2,000 items and 42 grants. One never expires, and two began before the
bill. Its plan has 44,000 rows, and nearly a quarter of a million fees.
"""
import datetime
import fcntl
import os
import pty
import select
import struct
import termios
import time

PROJECTS, SERVICES, DAYS, GRANTS = 100, 20, 500, 40
TRIAL_DAYS = 40_000
FIRST_DAY = datetime.date(2026, 1, 1)


def day(number):
    return FIRST_DAY + datetime.timedelta(number)


def money(cents):
    return f"{cents // 100:,}.{cents % 100:02}"


def write_grants():
    with open("grants.csv", "w") as file:
        file.write("grant,order,amount,starts,expires,services,used_before\n")
        file.write(f"Known,0,300000.00,{day(-90)},{day(600)},s0;s1,250000.00\n")
        file.write(f"Unknown,0,300000.00,{day(-90)},{day(600)},s2;s3,\n")
        for n in range(GRANTS):
            services = ";".join(f"s{s}" for s in range(SERVICES) if (s + n) % 3)
            expires = "9999-12-31" if n == GRANTS - 1 else day(n * 30 + 365)
            file.write(f"Gift {n},{n},300000.00,{day(n * 30)},{expires},{services},\n")


def write_charges():
    """Returns each day's total in cents."""
    totals = [0] * DAYS
    with open("charges.csv", "w") as file:
        file.write("date,project,service,amount\n")
        for d in reversed(range(DAYS)):
            date = day(d)
            for p in range(PROJECTS):
                for s in range(SERVICES):
                    cents = (d * 31 + p * 17 + s * 101) % 900
                    totals[d] += cents
                    file.write(f"{date},Site {p:03},s{s},{money(cents)}\n")
    return totals


def write_plan():
    """Each item has 120 fees, on days of its own. One has 40,000 daily rows, the latest first."""
    with open("plan.csv", "w") as file:
        file.write("change,project,service,amount,from,to\n")
        for p in range(PROJECTS):
            for s in range(SERVICES):
                start = DAYS + p * SERVICES + s
                file.write(f"monthly,Site {p:03},s{s},25.00,{day(start)},{day(start + 3640)}\n")
                file.write(f"daily,Site {p:03},s{s},3.00,{day(start)},{day(start + 400)}\n")
        for d in reversed(range(TRIAL_DAYS)):
            file.write(f"daily,Trial,s1,{money(d % 900)},{day(DAYS + d)},{day(DAYS + d)}\n")
        file.write(f"close,Site 001,,,{day(DAYS)},\n")


def press(terminal, keys, expected):
    """Ctrl-L follows the keys, so that the whole screen is sent and not just what changed."""
    started, output = time.monotonic(), b""
    if keys:
        os.write(terminal, keys.encode() + b"\x0c")
    while expected.encode() not in output:
        ready, _, _ = select.select([terminal], [], [], 60)
        assert ready, f"after {keys!r} it didn't show {expected!r}, but {output!r}"
        output += os.read(terminal, 1 << 16)
    print(f"{keys!r}: {time.monotonic() - started:.2f} s")


def browse(total, last_listed, *options, warning="Credit may be overstated for 1 grant "):
    child, terminal = pty.fork()
    if child == 0:
        fcntl.ioctl(0, termios.TIOCSWINSZ, struct.pack("HHHH", 40, 160, 0, 0))
        os.execv(os.environ["PROGRAM"], ["credits", "grants.csv", "charges.csv", *options])

    press(terminal, "", "Site 000")
    press(terminal, "x", "excluded")
    if "--plan" in options:
        press(terminal, "w", "Plan set aside")
        press(terminal, "w", "none planned")
    press(terminal, "s", warning)
    press(terminal, "g", money(total))
    press(terminal, "c", "each charge")
    press(terminal, "\x1b[F", last_listed)
    os.write(terminal, b"q")

    # Read to the end, since it can't end while the terminal's buffer is full.
    try:
        while os.read(terminal, 1 << 16):
            pass
    except OSError:
        pass
    _, status = os.waitpid(child, 0)
    assert status == 0, f"it ended with {status}"


def main():
    write_grants()
    totals = write_charges()
    total = sum(totals)
    browse(total, "~2028-05-15")
    browse(total, "~9999-12-31", "--until", "9999-12-31")
    write_plan()
    browse(total, "~2028-05-15", "--plan", "plan.csv")
    browse(total, f"~{day(DAYS + TRIAL_DAYS - 1)}", "--plan", "plan.csv", "--until", "9999-12-31")
    browse(sum(totals[135:]), "~2028-05-15", "--plan", "plan.csv", "--from", str(day(135)))
    year = ["--from", str(day(135)), "--until", str(day(364))]
    browse(sum(totals[135:365]), f"charge for {day(364)}", "--plan", "plan.csv", *year)

    # A mistyped year leaves nearly three million days with no row, and that row is repeated.
    with open("charges.csv", "a") as file:
        file.write("9999-12-31,Site 000,s0,1.00\n" * 100_000)
    days = (datetime.date.max - FIRST_DAY).days + 1
    for warning in [f"{days - DAYS - 1:,} of the last {days:,} days", "99,999 repeated rows"]:
        browse(total, f"charge for {day(DAYS - 1)}", "--recent", str(days), "--until",
               str(day(DAYS - 1)), warning=warning)


main()
