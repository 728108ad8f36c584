#!/usr/bin/env python3
"""Starts the built server with no data, and fills a project with a busy year,
in which the client also changes some answers, and the team adds forgotten guesses.

It then kills the server, starts it again, checks the totals, the causes and the ranking against its
own sums, and prints how long each screen's query takes.
"""
import random
import time
from collections import Counter
from decimal import Decimal

from serving import Person, days_ago, is_serving, start_server, wait_for

QUESTIONS, STILL_OPEN, ENTRIES, CHANGES = 1000, 40, 5000, 200


def start_project(lead, client):
    settings = {"name": "Portal", "client": "Acme", "team_place": "india", "client_place": "chicago"}
    project = lead.call("projects/start", settings=settings)
    lead.call("invitations/send", project_id=project, email=client.address, part="client")
    client.call("invitations/accept", seen=client.call("invitations/mine")[0])
    return project


def fill(lead, client, project):
    """Returns the option that was chosen for each question, and each entry's hours and questions."""
    dice, answers, entries = random.Random(1), {}, []
    for number in range(1, QUESTIONS + 1):
        wording = {"title": f"Question {number}?", "context": "Detail. " * 50, "options": ["A", "B", "C"]}
        lead.call("questions/ask", project_id=project, wording=wording, guess=0, reason="")
        if number <= QUESTIONS - STILL_OPEN:
            answers[number] = dice.choice([0, 0, 0, 0, 1])
            seen = client.call("board/story", project_id=project, number=number)["question"]
            client.call("answers/give", project_id=project, seen=seen, choice={"option": answers[number]}, note="")

    # The entries are short, so that one person's fit in the days that may be logged.
    slowest = 0
    for position in range(ENTRIES):
        hours, numbers = Decimal(dice.randint(1, 32)) / 100, dice.sample(range(1, QUESTIONS + 1), dice.randint(1, 3))
        details = {"summary": f"Some work {position}", "day": days_ago(position % 80), "hours": hours}
        guesses = [{"question": number, "option": 0} for number in numbers]
        began = time.monotonic()
        lead.call("work/log", project_id=project, details=details, guesses=guesses)
        slowest = max(slowest, time.monotonic() - began)
        entries.append((hours, numbers))
    print(f"work/log: {slowest * 1000:.0f} ms at most")
    return answers, entries


def add_guesses(lead, project, entries):
    """Adds open questions to some entries that are at risk or rework, and every question to one."""
    dice, slowest = random.Random(3), 0
    rows = lead.call("board/story", project_id=project, number=QUESTIONS)["work"]
    rows += lead.call("rework/list", project_id=project)["entries"][:200]
    for i, row in enumerate(rows):
        numbers = entries[int(row["details"]["summary"].split()[-1])][1]
        wanted = range(1, QUESTIONS + 1) if i == 0 else [QUESTIONS - dice.randrange(STILL_OPEN)]
        for number in sorted(set(wanted) - set(numbers)):
            began = time.monotonic()
            lead.call("work/add_guess", project_id=project, id=row["id"], guess={"question": number, "option": 0})
            slowest = max(slowest, time.monotonic() - began)
            numbers.append(number)
    print(f"work/add_guess: {slowest * 1000:.0f} ms at most")


def change_answers(client, project, answers):
    """Changes some several times. Returns the guesses that are wrong, oldest first, with their causes."""
    dice = random.Random(2)
    wrong = {number: "wrong_guesses" for number, option in answers.items() if option != 0}
    confirmed = {number for number, option in answers.items() if option == 0}
    for _ in range(CHANGES):
        number = dice.randint(1, CHANGES // 2)
        answers[number] = (answers[number] + dice.randint(1, 2)) % 3
        client.change_answer(project, number, {"option": answers[number]})
        if answers[number] == 0:
            confirmed.add(number)
            del wrong[number]
        elif number not in wrong:
            wrong[number] = "changed_answers" if number in confirmed else "wrong_guesses"
    return wrong


def check_board(board, answers, entries, wrong):
    totals, stakes, causes = Counter(), Counter(), Counter()
    for hours, numbers in entries:
        waiting = [number for number in numbers if number not in answers]
        is_lost = any(answers.get(number, 0) != 0 for number in numbers)
        totals["rework" if is_lost else "at_risk" if waiting else "safe"] += hours
        stakes.update({number: hours for number in waiting if not is_lost})
        if is_lost:
            causes[next(cause for number, cause in wrong.items() if number in numbers)] += hours

    assert board["totals"] == totals, (board["totals"], totals)
    assert board["by_cause"] == causes, (board["by_cause"], causes)
    still_open = range(QUESTIONS - STILL_OPEN + 1, QUESTIONS + 1)
    ranking = [(it["question"]["number"], it["question"]["at_stake"]) for it in board["open"]]
    assert ranking == sorted(((number, stakes[number]) for number in still_open), key=lambda it: -it[1])


def time_queries(lead, project):
    search = {"query": {"search": "some", "filter": "", "sort": "hours", "page": 1, "page_size": 25}}
    for export, more in [
        ("board/get", {}), ("board/counts", {}), ("board/story", {"number": 1}), ("decisions/list", {}),
        ("rework/list", {}), ("work/candidates", {}), ("work_log/search", search),
    ]:
        began = time.monotonic()
        lead.call(export, project_id=project, **more)
        print(f"{export}: {(time.monotonic() - began) * 1000:.0f} ms")
    began = time.monotonic()
    assert len(lead.sheet(project)) == ENTRIES
    print(f"work.csv: {(time.monotonic() - began) * 1000:.0f} ms")


server = start_server()
try:
    wait_for(is_serving, "the server")
    asha, carol = Person("asha"), Person("carol")
    portal = start_project(asha, carol)
    answers, entries = fill(asha, carol, portal)
    add_guesses(asha, portal, entries)
    wrong = change_answers(carol, portal, answers)
    server.kill()
    server.wait()
    server = start_server()
    wait_for(is_serving, "the server")
    check_board(carol.call("board/get", project_id=portal), answers, entries, wrong)
    time_queries(asha, portal)
finally:
    server.kill()
