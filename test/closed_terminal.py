#!/usr/bin/env python3
"""Closes a real terminal on work that can't be saved, and looks for it in a rescue file. The names
before it are taken by things that only a real disk and the program's real limits can trip over."""
import fcntl
import json
import os
import pty
import struct
import termios

os.mkdir("books")
os.mkdir("work")
with open("books/book.json", "w") as file:
    json.dump({"study": {"paid": {"first_year": 2024, "rows": [[100, 150], [300]]}}}, file)

os.chdir("work")
os.symlink("../books/elsewhere.json", "triangle-rescue-1.json")
os.mkfifo("triangle-rescue-2.json")
os.mkdir("triangle-rescue-3.json")

program, keyboard = pty.fork()
if program == 0:
    fcntl.ioctl(0, termios.TIOCSWINSZ, struct.pack("4H", 24, 80, 0, 0))
    os.execv(os.environ["PROGRAM"], ["triangle", "../books/book.json"])


def wait_for(text):
    screen = b""
    while text not in screen:
        screen += os.read(keyboard, 4096)


wait_for(b"quit")
os.remove("../books/book.json")
os.write(keyboard, b"110\r")
wait_for(b"NOT SAVED: your work is in triangle-rescue-4.json")

# The terminal is closed as soon as the estimate shows, which is before its autosave is due.
os.write(keyboard, b"sPrudent\r")
wait_for(b"Reasons")
os.close(keyboard)
os.waitpid(program, 0)

with open("triangle-rescue-4.json") as file:
    book = json.load(file)
assert book["study"]["paid"]["rows"] == [[110, 150], [300]]
assert [estimate["reasons"] for estimate in book["estimates"]] == ["Prudent"]
assert sorted(os.listdir(".")) == [f"triangle-rescue-{number}.json" for number in range(1, 5)]
assert os.listdir("../books") == []
