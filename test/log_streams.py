"""Helpers for the scripts that give the daemon a pipe, a socket or a terminal for its log."""
import os
import select

from queue_harness import serve


def read_until(reader, wanted):
    """With no text that's wanted, it reads to the end."""
    text = bytearray()
    while wanted is None or wanted not in text[-(1 << 17):]:
        assert select.select([reader], [], [], 10)[0], text[-500:]
        chunk = os.read(reader, 1 << 16)
        if not chunk:
            break
        text += chunk
    return text.decode()


def serve_logging_to(reader, writer, budget):
    """Hands `writer` over to the daemon, and reads the log's first line."""
    daemon = serve(budget, stderr=writer)
    os.close(writer)
    read_until(reader, b"\n")
    return daemon
