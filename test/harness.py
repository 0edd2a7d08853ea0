"""What the scripts in this folder share: the demo archive, and the built program's command line."""
import contextlib
import os
import pathlib
import sys
import threading

sys.path.insert(0, str(pathlib.Path(__file__).resolve().parent.parent / "demo"))
from archive import Archive, Handler, hills

# Each script starts in an empty folder, and its runs keep their turns there.
os.environ["HOME"] = os.getcwd()


def slope(x, y):
    return round(x)


def slope_job(north=320):
    """On the slope, the usual one takes 40 tiles, and prints 320 segments and no notes."""
    return f"--area 0 0 320 {north} --smallest-tile 20 --long-edge 3 101"


def summary(requests, segments=320):
    return f"contours: requests: {requests}, segments: {segments}, notes: 0\n"


@contextlib.contextmanager
def serving(ground=slope, requests=1000, window_ms=10, handler=Handler, port=0):
    """Serves an archive in a thread, and afterward checks that its limit held."""
    with Archive(port, ground, requests, window_ms) as archive:
        archive.RequestHandlerClass = handler
        threading.Thread(target=archive.serve_forever, daemon=True).start()
        try:
            yield archive
        finally:
            archive.shutdown()

    assert archive.refusals == 0, "the limit was exceeded"


def command_for(archive, job, path=""):
    """`path` follows the archive's port in its address."""
    return [os.environ["PROGRAM"], "--archive", f"http://127.0.0.1:{archive.server_port}{path}", *job.split()]
