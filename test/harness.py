# What the Python scripts here share. It has no #! line, so it isn't run as a test itself.
import os
import subprocess

devices = ["ann", "bob", "cat", "dan", "eve"]


def day_text(day):
    return f"{day:%a} {day}".lower()


def run(script, timeout=None):
    """Returns the lines that the built program prints for a script's lines. It has to exit with 0."""
    return subprocess.run(
        [os.environ["PROGRAM"]],
        input="\n".join(script),
        stdout=subprocess.PIPE,
        text=True,
        check=True,
        timeout=timeout,
    ).stdout.splitlines()


def expect_agenda(commands, first, last, lines, timeout=None):
    """Runs the commands on five devices, each of which then has to list just these lines."""
    script = ["devices " + " ".join(devices), *commands, f"agenda {first} {last}"]
    printed = run(script, timeout)

    expected = [f"agenda from {day_text(first)} to {day_text(last)}"]
    for device in devices:
        expected += [f"  {device}"] + [f"    {line}" for line in lines]

    # Each `settle` prints one line, before the agenda.
    shown = printed[commands.count("settle") :]
    for got, wanted in zip(shown, expected):
        assert got == wanted, f"expected {wanted!r}, but found {got!r}"
    assert len(shown) == len(expected), f"expected {len(expected)} lines, but found {len(shown)}"
