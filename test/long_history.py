#!/usr/bin/env python3
"""Gives a form a very long history on the built server, and checks that its screens still load.

A release then has to look through all of it for someone else's change.
"""
from built_server import call, content, signed_in

MOVES = 15_000  # Their lines in the history take more memory than one request may use.


def fill_history():
    form_id = call("forms/create", details={"title": "The longest history"})
    first, second = (call("questions/add", form_id=form_id, new={"content": content([], "𞤀")}) for _ in range(2))
    for n in range(MOVES):
        refusal = call("questions/move", form_id=form_id, id=first, before=second if n % 2 else None)
        assert not refusal, refusal

    decided = call("history/last_decided", form_id=form_id)
    assert decided == [], decided
    history = call("history/list", form_id=form_id)
    assert "Moved" in str(history), history

    revision = call("forms/get", id=form_id)["revision"]
    refusal = call("releases/release", form_id=form_id, seen_revision=revision, untold=[{"after": ""}])
    assert not refusal, refusal


with signed_in():
    fill_history()
