#!/usr/bin/env python3
# Checks README.md.
import re
from pathlib import Path

readme = (Path(__file__).resolve().parent.parent / "README.md").read_text()
prose = re.sub(r"(?ms)^```.*?^```$", "", readme)
headings = re.findall(r"(?m)^#+ (.*)$", prose)


# What a link to this heading has to say.
def anchor(heading):
    return "#" + re.sub(r"[^\w -]", "", heading.lower()).replace(" ", "-")


def every_link_reaches_its_section():
    links = re.findall(r"\]\((#[^)]*)\)", prose)
    assert links, "no links were found"
    anchors = [anchor(heading) for heading in headings]
    astray = [link for link in links if anchors.count(link) != 1]
    assert not astray, f"these links don't lead to exactly one section: {astray}"


# This covers the sections that nothing links to.
def every_heading_is_a_short_title():
    run_on = [heading for heading in headings if len(heading.split()) > 6]
    assert not run_on, f"these headings have run into their paragraphs: {run_on}"


def the_section_on_caps_opens_with_its_paragraph():
    assert "\n## Caps\nTo limit a server's weight," in readme, "no section is headed just Caps"


def a_change_of_readiness_is_said_to_print_no_line():
    promise = "A change of readiness alone prints no line."
    assert promise in " ".join(prose.split()), f"README.md doesn't say: {promise}"


every_link_reaches_its_section()
every_heading_is_a_short_title()
the_section_on_caps_opens_with_its_paragraph()
a_change_of_readiness_is_said_to_print_no_line()
