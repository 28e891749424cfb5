"""What the scripts share. Each starts in an empty folder, with the built program in $PROGRAM."""
import os
import shutil
import signal
import subprocess
import sys
import time

# Root ignores modes, so it gives up that power for the run, and is then refused as any owner is.
AS_OWNER = []
if os.geteuid() == 0 and shutil.which("setpriv"):
    AS_OWNER = ["setpriv", "--bounding-set=-dac_override,-dac_read_search,-fowner,-fsetid"]


def clean(*arguments, prefix=()):
    """Runs the cleaner on ./root, and returns its exit code and the lines that it printed."""
    command = [*prefix, *AS_OWNER, os.environ["PROGRAM"], "root", *arguments]
    done = subprocess.run(command, capture_output=True, text=True, timeout=240)
    assert done.stderr == "", done.stderr
    return done.returncode, done.stdout.splitlines()


def clean_with_pause(arguments, once_gone, meanwhile, prefix=AS_OWNER):
    """Runs the cleaner, and holds it still for `meanwhile` as soon as the path `once_gone` goes.

    Returns its exit code, the lines that it printed and its standard error.
    """
    command = [*prefix, os.environ["PROGRAM"], "root", *arguments]
    run = subprocess.Popen(command, stdout=subprocess.PIPE, stderr=subprocess.PIPE, text=True)
    try:
        while os.path.exists(once_gone) and run.poll() is None:
            pass
        run.send_signal(signal.SIGSTOP)
        os.waitid(os.P_PID, run.pid, os.WSTOPPED | os.WEXITED | os.WNOWAIT)
        meanwhile()
        run.send_signal(signal.SIGCONT)
        output, errors = run.communicate(timeout=240)
    finally:
        run.kill()
    return run.returncode, output.splitlines(), errors


def created(path):
    """In seconds since 1970, or 0 if the disk doesn't record it."""
    return int(subprocess.check_output(["stat", "--format=%W", path]))


def skip(reason):
    """Ends a script that can't run on this machine."""
    with open(os.environ["SKIP_FILE"], "w") as file:
        file.write(reason)
    sys.exit(0)


def total_bytes(lines):
    return int(lines[-1].split("(")[1].split()[0])


def write(path, size=1, dir_fd=None):
    file = os.open(path, os.O_WRONLY | os.O_CREAT, 0o644, dir_fd=dir_fd)
    os.write(file, os.urandom(size))
    os.close(file)


def make_job(name, day):
    """Makes a job with a lock file and 64 KiB of output, all dated that many days after 1970 began.

    A tree is no older than its top, so make the stalest first.
    """
    time.sleep(0.02)  # Creation times go by a coarse clock.
    os.makedirs(f"root/{name}")
    write(f"root/{name}/.lock", 0)
    write(f"root/{name}/output", 65536)
    set_day(name, day)


def set_day(name, day):
    for inner in ["", *os.listdir(f"root/{name}")]:
        os.utime(f"root/{name}/{inner}", (0, day * 86400), follow_symlinks=False)
