#!/usr/bin/env python3
"""Opens data folders that were written by earlier releases."""
import pathlib
import shutil
import tarfile

from serving import Person, days_ago, is_serving, start_server, wait_for


def figures(person, project):
    totals = person.call("board/get", project_id=project)["totals"]
    return totals["safe"], totals["at_risk"], totals["rework"]


def entries(person, project):
    """The fewest hours come first."""
    query = {"search": "", "filter": "", "sort": "hours", "page": 1, "page_size": 25}
    return person.call("work_log/search", project_id=project, query=query)["page"]["rows"]


def added(person, project):
    return [[it["guess"]["question"] for it in entry["bases"] if "added_at" in it] for entry in entries(person, project)]


def from_before_changes(bala, carol, portal):
    """Answers couldn't be changed yet. Bala logged 2 h on Q1 A, which Carol answered with B and he
    ticked off, and 3 h on Q2 A, which she answered with "Neither".
    """
    assert figures(bala, portal) == (0, 0, 5)
    assert added(carol, portal) == [[], []]
    rework = bala.call("rework/list", project_id=portal)
    assert (rework["redone"], rework["by_cause"]) == (2, {"wrong_guesses": 5, "changed_answers": 0}), rework

    details = {"summary": "More work", "day": days_ago(0), "hours": 4}
    bala.call("work/log", project_id=portal, details=details, guesses=[{"question": 2, "option": 2}])
    assert figures(bala, portal) == (4, 0, 5)
    carol.change_answer(portal, 1, {"option": 0})
    assert figures(bala, portal) == (6, 0, 3)


def from_before_additions(bala, carol, portal):
    """Bala logged 1 h on Q1 A, 2 h on Q2 A and Q3 A, and 4 h on Q4 A. Carol confirmed Q1 and Q2, and
    changed Q2 to B. He then ticked off the 2 h, and logged 8 h on Q3 A.
    """
    assert figures(bala, portal) == (1, 12, 2)
    assert added(carol, portal) == [[], [], [], []]
    rework = bala.call("rework/list", project_id=portal)
    assert (rework["redone"], rework["by_cause"]) == (2, {"wrong_guesses": 0, "changed_answers": 2}), rework
    assert [entry["may_delete"] for entry in entries(bala, portal)] == [False, False, True, True]

    for entry, number in zip(entries(bala, portal)[1:], [1, 2, 1]):
        bala.call("work/add_guess", project_id=portal, id=entry["id"], guess={"question": number, "option": 0})
    assert figures(bala, portal) == (1, 8, 6)
    assert added(carol, portal) == [[], [1], [2], [1]]
    assert bala.call("rework/list", project_id=portal)["redone"] == 2
    assert [entry["may_delete"] for entry in entries(bala, portal)] == [False, False, False, True]


def from_before_day_limits(bala, carol, portal):
    """Bala logged three entries of 24 h on Q1 A, which is open, all for 2026-12-01. He did so at
    14:05 on 2027-01-09 in India.
    """
    def times():
        return [(row["Day"], row["Logged"]) for row in carol.sheet(portal)]

    assert figures(carol, portal) == (0, 72, 0)
    assert times() == [("2026-12-01", "2027-01-09 14:05")] * 3, times()

    def correct(**changes):
        entry = entries(bala, portal)[0]
        change = {"was": entry["details"], "now": {**entry["details"], **changes}}
        return bala.post("work/correct", project_id=portal, id=entry["id"], change=change)

    assert correct(summary="A shorter day")[0] == 200 and correct(hours=2)[0] == 200
    status, refusal = correct(hours=3)
    assert status == 400 and "You already have 50 h" in refusal, refusal
    assert figures(carol, portal) == (0, 50, 0)
    assert times() == [("2026-12-01", "2027-01-09 14:05")] * 3, times()


def open_data(name, check):
    with tarfile.open(pathlib.Path(__file__).with_name(name)) as archive:
        pathlib.Path("data").mkdir(mode=0o700)
        for member in archive:
            pathlib.Path(member.name).write_bytes(archive.extractfile(member).read())
            pathlib.Path(member.name).chmod(0o600)

    server = start_server()
    try:
        wait_for(is_serving, "the server")
        bala, carol = Person("bala", has_account=True), Person("carol", has_account=True)
        check(bala, carol, bala.call("projects/mine")[0]["id"])
    finally:
        server.kill()
        server.wait()
    shutil.rmtree("data")


open_data("data_before_changes.tar.xz", from_before_changes)
open_data("data_before_additions.tar.xz", from_before_additions)
open_data("data_before_day_limits.tar.xz", from_before_day_limits)
