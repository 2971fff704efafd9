# The kinds of thing that standard input or standard output can be.
import os
import pty
import shutil
import socket
import tty
from collections import namedtuple

STDIN, STDOUT = 0, 1
Stream = namedtuple("Stream", "reader writer names")


# Makes a stream for the program to get as STDIN or STDOUT, in a new, empty folder called work. Its
# names are all those that the program can reach it by, if it's passed its own end's descriptor too.
def open_stream(kind, role):
    shutil.rmtree("work", ignore_errors=True)
    os.mkdir("work")
    reader, writer, paths = kind(role)
    device, end = ("/dev/stdin", reader) if role == STDIN else ("/dev/stdout", writer)
    os.symlink(os.path.abspath(paths[0] if paths else device), "work/link")
    names = [device, f"/dev/fd/{role}", f"/dev/fd/{end}", "work/link", *paths]
    return Stream(reader, writer, names)


# Each kind returns an end to read, an end to write, and its paths.
def file(role):
    writer = os.open("work/stream", os.O_WRONLY | os.O_CREAT)
    os.link("work/stream", "work/hard")
    return os.open("work/stream", os.O_RDONLY), writer, ["work/stream", "work/hard"]


def removed_file(role):
    reader, writer, paths = file(role)
    for path in paths:
        os.remove(path)
    return reader, writer, []


def pipe(role):
    return *os.pipe(), []


def named_pipe(role):
    os.mkfifo("work/stream")
    reader = os.open("work/stream", os.O_RDONLY | os.O_NONBLOCK)
    os.set_blocking(reader, True)
    return reader, os.open("work/stream", os.O_WRONLY), ["work/stream"]


def socket_pair(role):
    return *(end.detach() for end in socket.socketpair()), []


# The program gets the terminal itself, and the script plays the person who sits at it.
def terminal(role):
    person, device = pty.openpty()
    tty.setraw(device)
    reader, writer = (device, person) if role == STDIN else (person, device)
    return reader, writer, [os.ttyname(device)]


KINDS = [file, removed_file, pipe, named_pipe, socket_pair, terminal]
