# Runs a server, and keeps what it saved in an archive beside this file.
import contextlib, pathlib, sys, zipfile

HERE = pathlib.Path(__file__).parent
sys.path.append(str(HERE.parent / "test"))
from running_server import serving


# Leaves out the page's old scripts and the store's spare room, which hold no data.
@contextlib.contextmanager
def saving(name):
    with serving(name) as officer:
        yield officer
    with zipfile.ZipFile(HERE / f"{name}.zip", "w", zipfile.ZIP_DEFLATED) as archive:
        for file in sorted(pathlib.Path(name).glob("state.*")):
            if file.name != "state.room":
                archive.write(file, file.name)
