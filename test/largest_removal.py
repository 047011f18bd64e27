#!/usr/bin/env python3
"""Removes questions from the largest form on the built server, when every other answer skips to them."""
import time

from built_server import QUESTIONS, call, content, signed_in


def add(form_id, before, skip):
    """Its words are in four-byte letters, since nothing takes more room when it's saved."""
    new = content([], "𞤀")
    for answer in new["answers"]:
        answer["skip"] = skip
    added = call("questions/add", form_id=form_id, new={"before": before, "content": new})
    assert isinstance(added, str), added
    return added


def questions(form_id):
    return [item["question"] for item in call("forms/get", id=form_id)["items"]]


def remove(form_id, at, new_skip):
    before = questions(form_id)
    told = [{"question_id": one["id"], "to": new_skip} for one in before[:at]]
    started = time.monotonic()
    refusal = call("questions/remove", form_id=form_id, seen=before.pop(at), told=told)
    took = time.monotonic() - started
    assert not refusal, refusal
    print(f"Carrying the skips of {at} questions took {took:.2f} s.")
    assert took < 10

    for one in before[:at]:
        for answer in one["content"]["answers"]:
            answer["skip"] = new_skip
    assert [one["content"] for one in questions(form_id)] == [one["content"] for one in before]


def acts(form_id):
    """The newest is first."""
    cursor = ""
    while cursor is not None:
        part = call("history/list", form_id=form_id, cursor=cursor)
        yield from (entry["act"] for entry in part["entries"])
        cursor = part.get("earlier")


with signed_in():
    form_id = call("forms/create", details={"title": "The most skips"})
    target, last = (add(form_id, None, "next") for _ in range(2))
    skipping = QUESTIONS - 2
    for _ in range(skipping):
        add(form_id, target, {"to": target})

    remove(form_id, skipping, {"to": last})
    remove(form_id, skipping, "end")
    removal = ["Carried skips forward"] * skipping + ["Removed"]
    assert list(acts(form_id)) == removal * 2 + ["Added"] * QUESTIONS + ["Started the form"]
