"""Runs the built program and finds things in its posters, for the scripts in this folder."""
import os
import subprocess
import xml.etree.ElementTree as ElementTree

SVG = "{http://www.w3.org/2000/svg}"


def run(*arguments, log=""):
    """Returns the bytes that it prints, with the log on its standard input. It has to succeed."""
    command = [os.environ["PROGRAM"], *arguments]
    return subprocess.run(command, input=log.encode(), stdout=subprocess.PIPE, check=True).stdout


def run_on(mentions, *options):
    """Each mention is a date and a name."""
    return run("-", *options, log="".join(f"{day} {name}\n" for day, name in mentions))


def draw(mentions, *options):
    return ElementTree.fromstring(run_on(mentions, *options))


def groups(element, name):
    return [group for group in element.iter(SVG + "g") if group.get("class") == name]


def title(element):
    return element.find(SVG + "title").text
