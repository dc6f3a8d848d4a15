"""Runs the built program for the scripts. Measuring its time and memory needs Linux."""
import collections
import os
import pathlib
import signal
import subprocess
import sys
import threading
import time

sys.set_int_max_str_digits(0)

MB = 10**6

Run = collections.namedtuple("Run", "code first_line size error cpu_seconds peak")


def start(arguments, streams=subprocess.PIPE):
    return subprocess.Popen([os.environ["PROGRAM"], *arguments], stdout=streams, stderr=streams)


def output_lines(*arguments, seconds=30):
    """Fails unless the command exits with 0 in this time."""
    with start(arguments) as program:
        try:
            output, error = program.communicate(timeout=seconds)
        except subprocess.TimeoutExpired:
            program.kill()
            sys.exit(f"{name(arguments)}: took over {seconds} s")
    assert program.returncode == 0, f"{name(arguments)}: {program.returncode} {error.decode()}"
    return output.decode().splitlines()


def watch(pid, memory, deadline, is_over):
    """Kills the command once it passes a limit, so that a bug can't use up the machine."""
    while not is_over.wait(0.05):
        pages = int(pathlib.Path(f"/proc/{pid}/statm").read_text().split()[1])
        if pages * os.sysconf("SC_PAGESIZE") > memory or time.monotonic() > deadline:
            os.kill(pid, signal.SIGKILL)


def measure(arguments, memory, seconds=30, read_for=None):
    """Fails if the command takes more memory or time than this.

    With `read_for`, the output is closed that many seconds after its first line.
    """
    program = start(arguments)
    is_over = threading.Event()
    limits = (program.pid, memory, time.monotonic() + seconds, is_over)
    watcher = threading.Thread(target=watch, args=limits, daemon=True)
    watcher.start()

    first_line = program.stdout.readline()
    size, began = len(first_line), time.monotonic()
    while read_for is None or time.monotonic() < began + read_for:
        chunk = program.stdout.read1(1 << 20)
        if not chunk:
            break
        size += len(chunk)

    program.stdout.close()
    error = program.stderr.read().decode()
    is_over.set()
    watcher.join()
    _, status, usage = os.wait4(program.pid, 0)
    program.returncode = os.waitstatus_to_exitcode(status)

    peak = usage.ru_maxrss * 1024
    assert peak < memory, f"{name(arguments)}: took over {memory // MB} MB"
    assert program.returncode != -signal.SIGKILL, f"{name(arguments)}: took over {seconds} s"
    cpu_seconds = usage.ru_utime + usage.ru_stime
    return Run(program.returncode, first_line.decode(), size, error, cpu_seconds, peak)


def name(arguments):
    text = " ".join(arguments)
    return text if len(text) < 200 else f"{text[:100]} ... {text[-100:]}"


def expect_start(arguments, memory, seconds=30, read_for=0):
    """Checks that a list gets under way within these limits."""
    run = measure(["points", *arguments], memory, seconds, read_for)
    assert run.first_line and run.code in (0, 141), f"{name(arguments)}: {run.code} {run.error}"
    return run
