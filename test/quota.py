"""quota.py TREE ERROR BLOCKS INODES COMMAND...

Runs a command as if TREE could grow by only so many 4 KiB blocks and inodes. A call that needs more
fails with ERROR, such as EDQUOT. What's removed is given back. It's for Linux on x86-64.
"""
import ctypes
import errno
import os
import signal
import sys

TRACEME, PEEKDATA, GETREGS, SETREGS, SYSCALL, SETOPTIONS = 0, 2, 12, 13, 24, 0x4200
OPTIONS = 0x100009  # EXITKILL, TRACECLONE and TRACESYSGOOD
WAIT_ALL = 0x40000000
R10, RAX, RDX, RDI, ORIG_RAX = 7, 10, 12, 14, 15
PWRITE64, MKDIRAT, OPENAT2 = 18, 258, 437

ptrace = ctypes.CDLL(None).ptrace
ptrace.argtypes = [ctypes.c_long, ctypes.c_long, ctypes.c_void_p, ctypes.c_void_p]
ptrace.restype = ctypes.c_long


def blocks_for(size):
    return -(-size // 4096)


def usage(folder):
    blocks, inodes = 1, 1
    for entry in os.scandir(folder):
        more = usage(entry.path) if entry.is_dir() else (blocks_for(entry.stat().st_size), 1)
        blocks, inodes = blocks + more[0], inodes + more[1]
    return blocks, inodes


def need(thread, registers):
    """Returns the blocks and inodes that a call would take."""
    call = registers[ORIG_RAX]
    if call == MKDIRAT:
        return 1, 1
    if call == OPENAT2 and ptrace(PEEKDATA, thread, registers[RDX], None) & os.O_CREAT:
        return 0, 1
    if call == PWRITE64:
        size = os.stat(f"/proc/{thread}/fd/{registers[RDI]}").st_size
        return max(blocks_for(registers[R10] + registers[RDX]) - blocks_for(size), 0), 0
    return 0, 0


tree, error, blocks, inodes, *command = sys.argv[1:]
limits = [used + int(spare) for used, spare in zip(usage(tree), (blocks, inodes))]
child = os.fork()
if child == 0:
    if ptrace(TRACEME, 0, None, None) != 0:
        os._exit(125)
    os.execvp(command[0], command)

thread, status = os.waitpid(child, 0)
ptrace(SETOPTIONS, child, None, OPTIONS)
registers, refused = (ctypes.c_long * 27)(), set()
while thread != child or os.WIFSTOPPED(status):
    stop = os.WSTOPSIG(status) if os.WIFSTOPPED(status) else 0
    if stop == signal.SIGTRAP | 0x80:
        ptrace(GETREGS, thread, None, registers)
        if thread in refused:
            refused.remove(thread)
            registers[RAX] = -getattr(errno, error)
            ptrace(SETREGS, thread, None, registers)
        elif registers[RAX] == -errno.ENOSYS and any(more := need(thread, registers)):
            if any(used + extra > limit for used, extra, limit in zip(usage(tree), more, limits)):
                refused.add(thread)
                registers[ORIG_RAX] = -1
                ptrace(SETREGS, thread, None, registers)
    ptrace(SYSCALL, thread, None, 0 if stop & 0x7F in (signal.SIGTRAP, signal.SIGSTOP) else stop)
    thread, status = os.waitpid(-1, WAIT_ALL)

sys.exit(os.waitstatus_to_exitcode(status))
