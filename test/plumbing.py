"""Writes files and runs the built program, for the Python scripts beside this one."""
import os
import resource
import subprocess


def write(name, heading, rows):
    with open(name, "w") as file:
        print(heading, file=file)
        file.writelines(",".join(map(str, row)) + "\n" for row in rows)


def run(words, max_seconds=120):
    """Gives the exit code and the report, and fails if there's no report.

    The limit is on the processor's time, which other work on the machine hardly changes.
    """
    done = subprocess.run(
        [os.environ["PROGRAM"], *words.split()],
        capture_output=True,
        text=True,
        preexec_fn=lambda: resource.setrlimit(resource.RLIMIT_CPU, (max_seconds, max_seconds)),
    )
    assert done.returncode >= 0, f"{words}: stopped by a signal, with a limit of {max_seconds} s"
    assert done.returncode in (0, 1), done
    return done.returncode, done.stdout
