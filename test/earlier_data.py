#!/usr/bin/env python3
"""Opens a data folder that was written by the last release in which answers were final.

In it, Bala logged 2 h on Q1 A, which Carol answered with B and he ticked off, and 3 h on Q2 A, which
she answered with "Neither".
"""
import pathlib
import tarfile

from serving import Person, is_serving, start_server, wait_for


def figures(person, project):
    totals = person.call("board/get", project_id=project)["totals"]
    return totals["safe"], totals["at_risk"], totals["rework"]


with tarfile.open(pathlib.Path(__file__).with_name("earlier_data.tar.xz")) as archive:
    pathlib.Path("data").mkdir(mode=0o700)
    for member in archive:
        pathlib.Path(member.name).write_bytes(archive.extractfile(member).read())
        pathlib.Path(member.name).chmod(0o600)

server = start_server()
try:
    wait_for(is_serving, "the server")
    bala, carol = Person("bala", has_account=True), Person("carol", has_account=True)
    portal = bala.call("projects/mine")[0]["id"]
    assert figures(bala, portal) == (0, 0, 5)
    rework = bala.call("rework/list", project_id=portal)
    assert (rework["redone"], rework["by_cause"]) == (2, {"wrong_guesses": 5, "changed_answers": 0}), rework

    details = {"summary": "More work", "day": "2020-01-07", "hours": 4}
    bala.call("work/log", project_id=portal, details=details, guesses=[{"question": 2, "option": 2}])
    assert figures(bala, portal) == (4, 0, 5)
    carol.change_answer(portal, 1, {"option": 0})
    assert figures(bala, portal) == (6, 0, 3)
finally:
    server.kill()
