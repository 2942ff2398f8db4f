"""How the scripts run the program, which is $PROGRAM, and the browser."""
import html
import json
import os
import re
import shutil
import subprocess
import sys
from pathlib import Path

CHROMIUM = "chromium --headless --no-sandbox --disable-gpu --user-data-dir=profile"

# A sheet's own font, and others that a reader's computer might pick.
FONTS = ["", "sans-serif", "DejaVu Sans", "Verdana", "monospace"]


def skip_without_chromium():
    if not shutil.which("chromium"):
        Path(os.environ["SKIP_FILE"]).write_text("chromium isn't installed")
        sys.exit(0)


def seeds(usual_count):
    """A script's argument says how many to try."""
    return range(int(sys.argv[1]) if len(sys.argv) > 1 else usual_count)


def run_program(options, folder="menu", exit_code=0):
    """Returns what it prints, or its message if it's meant to fail."""
    command = [os.environ["PROGRAM"], folder, *options.split()]
    run = subprocess.run(command, capture_output=True, text=True)
    assert run.returncode == exit_code, f"{options} exits with {run.returncode}: {run.stderr}"
    return run.stdout if exit_code == 0 else run.stderr


def run_in_browser(page):
    """Returns the JSON that the page's script leaves in its body."""
    file = Path("page.html")
    file.write_text(page)
    command = [*CHROMIUM.split(), "--dump-dom", file.resolve().as_uri()]
    dom = subprocess.run(command, capture_output=True, text=True, check=True, timeout=120).stdout
    return json.loads(html.unescape(re.search(r"<body>(.*)</body>", dom, re.S)[1]))
