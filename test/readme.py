#!/usr/bin/env python3
"""Runs the commands under "A first survey" in README.md, on the built server and free ports."""
import contextlib
import json
import os
import pathlib
import re
import signal
import subprocess

PROJECT = pathlib.Path(__file__).resolve().parent.parent


def example():
    section = (PROJECT / "README.md").read_text("utf-8").split("## A first survey")[1].split("\n## ")[0]
    commands = "".join(re.findall(r"```sh\n(.*?)```", section, re.S)).replace("stet build\n", "")
    ports = {"8080": os.environ["PORT"], "9000": str(int(os.environ["PORT"]) + 1)}
    return re.sub("8080|9000", lambda port: ports[port[0]], commands)


def run(commands):
    shell = subprocess.Popen(["sh", "-ec", commands], stdout=subprocess.PIPE, text=True,
                             start_new_session=True)
    try:
        printed, _ = shell.communicate(timeout=120)
    finally:
        with contextlib.suppress(ProcessLookupError):
            os.killpg(shell.pid, signal.SIGKILL)
    assert shell.returncode == 0, printed
    return printed


def main():
    os.symlink(PROJECT / "demo", "demo")
    printed = run(example().replace("tmp/main", '"$PROGRAM"'))
    print(printed)

    upload, network = (json.loads(line)["segments"]
                       for line in printed.splitlines() if line.startswith('{"segments"'))
    assert [it["status"] for it in upload] == ["accepted", "awaiting_manhole", "rejected"]
    assert "4,S3,50,0,98.2,0,0,98.5,200,uphill," in printed
    assert [it["id"] for it in network] == ["S1", "S2"]


main()
