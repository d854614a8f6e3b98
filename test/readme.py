#!/usr/bin/env python3
# Checks README.md.
from pathlib import Path

readme = (Path(__file__).resolve().parent.parent / "README.md").read_text()


def the_section_on_caps_opens_with_its_paragraph():
    assert "\n## Caps\nTo limit a server's weight," in readme, "no section is headed just Caps"


the_section_on_caps_opens_with_its_paragraph()
