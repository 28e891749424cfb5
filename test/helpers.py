"""What the scripts share. Each starts in an empty folder, with the built program in $PROGRAM."""
import contextlib
import ctypes
import multiprocessing
import os
import re
import shutil
import signal
import subprocess
import sys
import time

CAPABILITY_VERSION_3 = 0x20080522

# Root ignores modes, so it gives up that power for the run, and is then refused as any owner is.
AS_OWNER = []
if os.geteuid() == 0 and shutil.which("setpriv"):
    AS_OWNER = ["setpriv", "--bounding-set=-dac_override,-dac_read_search,-fowner,-fsetid"]


def clean(*arguments, as_owner=True, setup=None, during=None, stdout=subprocess.PIPE, errors=""):
    """Runs the cleaner on ./root, and returns its exit code and the lines that it printed.

    `setup` is a shell command to run first, such as a ulimit. `during` is called with the process
    once it has started. All of standard error has to match the pattern `errors`.
    """
    command = [*(AS_OWNER if as_owner else []), os.environ["PROGRAM"], "root", *arguments]
    if setup:
        command = ["sh", "-c", f'{setup} && exec "$@"', "sh", *command]
    with subprocess.Popen(command, stdout=stdout, stderr=subprocess.PIPE, text=True) as run:
        try:
            if during:
                during(run)
            output, complaints = run.communicate(timeout=240)
        finally:
            run.kill()
    assert re.fullmatch(errors, complaints), (run.returncode, output, complaints)
    return run.returncode, (output or "").splitlines()


def pause_once_gone(path, meanwhile):
    """Gives a `during` for `clean`, which stops the cleaner for `meanwhile` once path goes."""
    def pause(run):
        while os.path.exists(path) and run.poll() is None:
            pass
        run.send_signal(signal.SIGSTOP)
        os.waitid(os.P_PID, run.pid, os.WSTOPPED | os.WEXITED | os.WNOWAIT)
        meanwhile()
        run.send_signal(signal.SIGCONT)

    return pause


def drop_capabilities():
    """Leaves this process with an owner's rights, even if it's root's."""
    header = (ctypes.c_uint32 * 2)(CAPABILITY_VERSION_3, 0)
    assert ctypes.CDLL(None).capset(header, (ctypes.c_uint32 * 6)()) == 0


@contextlib.contextmanager
def strays(count, step, folder="root/job", as_owner=False):
    """Keeps calling step in each of `count` processes that are in folder, for a minute at most."""
    def repeat():
        os.chdir(folder)
        if as_owner:
            drop_capabilities()
        started.wait()
        deadline = time.monotonic() + 60
        while time.monotonic() < deadline:
            with contextlib.suppress(OSError):
                step()

    processes = multiprocessing.get_context("fork")
    started = processes.Barrier(count + 1)
    children = [processes.Process(target=repeat, daemon=True) for _ in range(count)]
    for child in children:
        child.start()
    try:
        started.wait()
        yield
    finally:
        for child in children:
            child.kill()
            child.join()


def created(path):
    """In seconds since 1970, or 0 if the disk doesn't record it."""
    return int(subprocess.check_output(["stat", "--format=%W", path]))


def skip(reason):
    """Ends a script that can't run on this machine."""
    with open(os.environ["SKIP_FILE"], "w") as file:
        file.write(reason)
    sys.exit(0)


def total_bytes(lines):
    return int(lines[-1].split("(")[1].split()[0])


def write(path, size=1, dir_fd=None):
    file = os.open(path, os.O_WRONLY | os.O_CREAT, 0o644, dir_fd=dir_fd)
    os.write(file, os.urandom(size))
    os.close(file)


def make_job(name, day):
    """Makes a job with a lock file and 64 KiB of output, all dated that many days after 1970 began.

    A tree is no older than its top, so make the stalest first.
    """
    time.sleep(0.02)  # Creation times go by a coarse clock.
    os.makedirs(f"root/{name}")
    write(f"root/{name}/.lock", 0)
    write(f"root/{name}/output", 65536)
    set_day(name, day)


def set_day(name, day):
    for inner in ["", *os.listdir(f"root/{name}")]:
        os.utime(f"root/{name}/{inner}", (0, day * 86400), follow_symlinks=False)
