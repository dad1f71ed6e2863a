#!/usr/bin/env python3
"""Pastes long passages into the built program, $PROGRAM, and checks that it keeps up and saves them."""
import fcntl
import json
import os
import pty
import select
import struct
import subprocess
import termios
import time

SIZE = 100_000
PATIENCE = 20


def play(name, text, expected, key=b"\x06", saved=None):
    keyboard, terminal = pty.openpty()
    fcntl.ioctl(terminal, termios.TIOCSWINSZ, struct.pack("4H", 24, 80, 0, 0))
    program = subprocess.Popen([os.environ["PROGRAM"], name], stdin=terminal, stdout=terminal)
    os.close(terminal)
    os.set_blocking(keyboard, False)

    def send_until(keys, wanted):
        screen, deadline = b"", time.monotonic() + PATIENCE
        while keys or wanted not in screen:
            assert time.monotonic() < deadline, (name, wanted, screen[-2000:])
            readable, writable, _ = select.select([keyboard], [keyboard] if keys else [], [], 1)
            if readable:
                screen += os.read(keyboard, 65536)
            if writable:
                keys = keys[os.write(keyboard, keys[:1024]):]

    try:
        send_until(b"", b"Count Me In")
        started = time.monotonic()
        # Go back two levels to the blank page, paste, type one more word, and press the key.
        send_until(b"\x10\x10\x1b[200~" + text.encode() + b"\x1b[201~ end" + key, expected)
        print(f"{name}: {time.monotonic() - started:.2f} s")
        send_until(b"\x11", b"\x1b[?1049l")
        assert program.wait(PATIENCE) == 0
    finally:
        program.kill()
        os.close(keyboard)

    with open(name) as file:
        assert json.load(file)["drafts"][0]["first"] == [{"text": (saved or text) + " end", "lock": "free"}]


def filled(piece):
    return piece * (SIZE // len(piece))


play("prose", "I have nine words. " + filled("Plain café prose. "), b"takes them")
play("claims", filled("This sentence has ten e's. "), b"limit")
play("one-word", "I have nine words. " + filled("a"), b"takes them")
play("one-number", "I have nine words. " + filled("a hundred ") + "letters", b"can't run")
play("one-number-of-cats", "I have nine words. " + filled("a hundred ") + "cats", b"takes them")
play("quoted-words", "".join(f'The word "w{n}" appears one time. ' for n in range(SIZE // 36)) + "I have ten commas.", b"limit")
play("many-hints", "".join(f'The word "w{n}" appears ten times. ' for n in range(200)), b"takes them")
play("times", 'I have nine words. The word "a" appears ' + filled("one time, twice, "), b"can't run")
play("times-unquoted", "I have nine words. It appears " + filled("one time, twice, "), b"takes them")
play("which-sentence", "I have nine words. The last sentence " + filled("of the sentence after this one "), b"takes them")
play("one-sentence", "I have nine words. About " + filled("one sentence in my "), b"can't run")
play("about-it", "I have nine words. My longest word is long. It " + filled("is in my note, and has no e's "), b"can't run")
play("clauses", "I have nine words. My longest word is long" + filled(" as in my note") + " but " + "in " * 9999 + "there are", b"takes them")
play("loose-times", 'I have nine words. "A" appears ' + filled("nine or more times "), b"can't run")
play("marks", "I have nine words. I have ten commas. " + filled(".! "), b"takes them")
play("unchecked", "I have nine words. " + filled("9 words, "), b"can't run")
play("stray-spaces", filled("ab  , "), b"33,333", key=b"\x14", saved=filled("ab  , ").replace("  ", "").strip())
play("only-spaces", "a" + filled(" "), b"100,000", key=b"\x14", saved="a")
play("spaced-dots", "a" + filled(" ."), b"50,000", key=b"\x14", saved="a" + filled(" .").replace(" ", ""))
