#!/usr/bin/env python3
# Checks README.md's links and headings, and what it says of a preview's rounds against $PROGRAM.
import itertools
import json
import os
import re
import subprocess
from pathlib import Path

from harness import server

readme = (Path(__file__).resolve().parent.parent / "README.md").read_text()
prose = re.sub(r"(?ms)^```.*?^```$", "", readme)
headings = re.findall(r"(?m)^#+ (.*)$", prose)


# What a link to this heading has to say.
def anchor(heading):
    return "#" + re.sub(r"[^\w -]", "", heading.lower()).replace(" ", "-")


def every_link_reaches_its_section():
    links = re.findall(r"\]\((#[^)]*)\)", prose)
    assert links, "no links were found"
    anchors = [anchor(heading) for heading in headings]
    astray = [link for link in links if anchors.count(link) != 1]
    assert not astray, f"these links don't lead to exactly one section: {astray}"


# This covers the sections that nothing links to.
def every_heading_is_a_short_title():
    run_on = [heading for heading in headings if len(heading.split()) > 6]
    assert not run_on, f"these headings have run into their paragraphs: {run_on}"


def the_section_on_caps_opens_with_its_paragraph():
    assert "\n## Caps\nTo limit a server's weight," in readme, "no section is headed just Caps"


# Previews the first four rounds. Yields what's new in each, and whether it got a line. What's new
# may be "weight", "readiness" or the round's word, which is always new in round 1.
def preview_rounds(pool, start, options):
    Path("pool.json").write_text(json.dumps(pool))
    Path("weights.json").write_text(json.dumps({"servers": start}))
    before, word_before = start, None
    for number in range(1, 5):
        command = [os.environ["PROGRAM"], "pool.json", ".", "--preview", "--rounds", str(number), *options]
        output = subprocess.run(command, capture_output=True, text=True, timeout=60).stdout
        last_printed, word = re.findall(r"(?m)^round (\d+) (\w+)", output)[-1]
        standing = re.findall(r"(?m)^(\w+) \w+ weight=(\d+) readiness=(\d+)", output)
        after = {name: {"weight": int(weight), "readiness": int(readiness)} for name, weight, readiness in standing}
        news = {key for name in start for key in start[name] if after[name][key] != before[name][key]}
        if word != word_before:
            news.add(word)
        yield news, int(last_printed) == number
        before, word_before = after, word


def a_round_gets_a_line_for_just_the_changes_that_are_named():
    [rule] = re.findall(r"[^.]*\blater\s+round\b[^.]*", prose)
    named = set(re.findall(r"\w+", rule))
    site = "http://server.example"
    seen = []
    for zone, readiness, drain, total, options in itertools.product(
        ["east", "west"], [30, 100], [False, True], [10, 20], [[], ["--down", "b"], ["--down-zone", "east"]]
    ):
        servers = {"a": {**server("east", site), "drain": drain}, "b": {**server(zone, site), "drain": drain}}
        pool = {"total": total, "local_zone": "east", "demand": 100, "servers": servers}
        start = {"a": {"weight": 10, "readiness": 100}, "b": {"weight": 0, "readiness": readiness}}
        for news, has_line in preview_rounds(pool, start, options):
            assert has_line == bool(news & named), f"README.md is wrong about a round with {sorted(news)}:{rule}"
            seen.append(news)

    for news in [{"readiness"}, {"readiness", "weight"}, {"trusted"}, {"distrusted"}, {"unwritten"}]:
        assert news in seen, f"no round had just {news}"


def a_change_of_readiness_is_said_to_print_no_line():
    promise = "A change of readiness alone prints no line."
    assert promise in " ".join(prose.split()), f"README.md doesn't say: {promise}"


every_link_reaches_its_section()
every_heading_is_a_short_title()
the_section_on_caps_opens_with_its_paragraph()
a_round_gets_a_line_for_just_the_changes_that_are_named()
a_change_of_readiness_is_said_to_print_no_line()
