"""Runs the built program on Linux, and measures its time and memory."""
import collections
import os
import pathlib
import signal
import subprocess
import sys
import threading
import time

sys.set_int_max_str_digits(0)

MB = 10**6

Run = collections.namedtuple("Run", "code first_line size error cpu_seconds peak")


def watch(pid, memory, deadline, is_over):
    """Kills the command once it passes a limit, so that a bug can't use up the machine."""
    while not is_over.wait(0.05):
        pages = int(pathlib.Path(f"/proc/{pid}/statm").read_text().split()[1])
        if pages * os.sysconf("SC_PAGESIZE") > memory or time.monotonic() > deadline:
            os.kill(pid, signal.SIGKILL)


def measure(arguments, memory, seconds=30, read_for=None):
    """Fails if the command takes more memory or time than this.

    With `read_for`, the output is closed that many seconds after its first line.
    """
    command = [os.environ["PROGRAM"], *arguments]
    program = subprocess.Popen(command, stdout=subprocess.PIPE, stderr=subprocess.PIPE)
    is_over = threading.Event()
    limits = (program.pid, memory, time.monotonic() + seconds, is_over)
    watcher = threading.Thread(target=watch, args=limits, daemon=True)
    watcher.start()

    first_line = program.stdout.readline()
    size, start = len(first_line), time.monotonic()
    while read_for is None or time.monotonic() < start + read_for:
        chunk = program.stdout.read1(1 << 20)
        if not chunk:
            break
        size += len(chunk)

    program.stdout.close()
    error = program.stderr.read().decode()
    is_over.set()
    watcher.join()
    _, status, usage = os.wait4(program.pid, 0)
    program.returncode = os.waitstatus_to_exitcode(status)

    peak = usage.ru_maxrss * 1024
    assert peak < memory, f"{name(arguments)}: took over {memory // MB} MB"
    assert program.returncode != -signal.SIGKILL, f"{name(arguments)}: took over {seconds} s"
    cpu_seconds = usage.ru_utime + usage.ru_stime
    return Run(program.returncode, first_line.decode(), size, error, cpu_seconds, peak)


def name(arguments):
    text = " ".join(arguments)
    return text if len(text) < 200 else f"{text[:100]} ... {text[-100:]}"


def expect_start(arguments, memory, seconds=30, read_for=0):
    """Checks that a list gets under way within these limits."""
    run = measure(["points", *arguments], memory, seconds, read_for)
    assert run.first_line and run.code in (0, 141), f"{name(arguments)}: {run.code} {run.error}"
    return run


def split_primes(limit):
    return [p for p in range(5, limit, 4) if all(p % d for d in range(3, int(p**0.5) + 1, 2))]
