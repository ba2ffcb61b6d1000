"""Runs the built program, $PROGRAM, for the scripts."""
import os
import subprocess


def run(file, *options):
    """Returns what the program prints for a file with this text. It has to exit with 0."""
    command = [os.environ["PROGRAM"], *options]
    ended = subprocess.run(command, input=file.encode(), stdout=subprocess.PIPE, check=True, timeout=300)
    return ended.stdout.decode()
