#!/usr/bin/env python3
"""Checks that a copy has its card's access list, and not the one that its folder hands down."""
import errno
import os
import struct
import sys

from program import run

ACCESS, DEFAULT = "system.posix_acl_access", "system.posix_acl_default"


def acl(owner, guest, group, others):
    """The bytes of a list that gives user 99 the rights `guest`."""
    anyone = 0xFFFFFFFF
    entries = [(1, owner, anyone), (2, guest, 99), (4, group, anyone)]
    entries += [(16, guest | group, anyone), (32, others, anyone)]
    return struct.pack("<I", 2) + b"".join(struct.pack("<HHI", *entry) for entry in entries)


os.mkdir("open")
try:
    os.setxattr("open", DEFAULT, acl(owner=7, guest=7, group=7, others=7))
except (AttributeError, OSError) as error:
    if isinstance(error, OSError) and error.errno not in (errno.ENOTSUP, errno.EINVAL):
        raise
    with open(os.environ["SKIP_FILE"], "w") as skip:
        skip.write("this needs a disk with POSIX access lists")
    sys.exit()

with open("groups", "w") as groups:
    groups.write("page-size 128\ngroups 0-63 of 4\n")
run("format", "groups")

os.chmod("card", 0o640)
run("copy", "open/plain")
assert os.stat("open/plain").st_mode & 0o777 == 0o640 and ACCESS not in os.listxattr("open/plain")

os.setxattr("card", ACCESS, acl(owner=4, guest=0, group=4, others=4))
run("copy", "open/listed")
assert os.getxattr("open/listed", ACCESS) == acl(owner=6, guest=0, group=4, others=4)
