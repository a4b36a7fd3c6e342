"""Writes chunk files for the scripts in this folder, without the program's help."""
import struct

GROUP = 2  # the flag


def header(tag, length=0, flags=0, depends=()):
    """Returns all of a chunk but its contents. An item of `depends` is a tag, or several run together."""
    tags = b"".join(depends)
    return struct.pack(">4sBI", tag, flags, len(tags) // 4) + tags + struct.pack(">Q", length)


def group(tag, chunks, depends=()):
    return header(tag, len(chunks), GROUP, depends) + chunks


def file_header(length):
    return b"\x89CHNK1\r\n" + struct.pack(">Q", length)


def write_file(path, *pieces):
    """The pieces are the file's chunks. They aren't joined first, since they may be very large."""
    with open(path, "wb") as file:
        file.write(file_header(sum(map(len, pieces))))
        file.writelines(pieces)
