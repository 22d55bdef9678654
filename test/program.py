"""Runs the built program for the other scripts. It has no #! line, so it isn't run as a test."""
import os
import subprocess


def run(*files, timeout=120):
    """Writes each list of lines to a file, and runs the program on those files, in UTC."""
    names = [f"file{at}.txt" for at in range(len(files))]
    for name, lines in zip(names, files):
        with open(name, "w") as file:
            file.write("\n".join(lines))
    return subprocess.run(
        [os.environ["PROGRAM"], *names],
        capture_output=True, text=True, env={**os.environ, "TZ": "UTC"}, timeout=timeout,
    )
