#!/usr/bin/env python3
# Five devices cancel 100,000 occurrences that are spread over 50,000 series. It takes seconds.
import os
import subprocess

names = [f"meeting-{n:05}" for n in range(50_000)]
devices = ["ann", "bob", "cat", "dan", "eve"]
script = ["devices " + " ".join(devices)]
script += [f"ann: create {name} from 2027-01-04 weekly mon at 09:00" for name in names]
script.append("settle")

listed = []
for day in ["2027-01-04", "2027-01-11"]:
    for n, name in enumerate(names):
        author = devices[n % len(devices)]
        script.append(f"{author}: cancel {name} {day}")
        listed.append(f"    mon {day} 09:00 {name}, canceled by {author}")
script += ["settle", "agenda 2027-01-04 2027-01-17"]

run = subprocess.run(
    [os.environ["PROGRAM"]],
    input="\n".join(script),
    stdout=subprocess.PIPE,
    text=True,
    check=True,
    timeout=50,
)
expected = [line for device in devices for line in [f"  {device}"] + listed]
assert run.stdout.splitlines()[3:] == expected, "the agendas aren't the expected ones"
