#!/usr/bin/env python3
"""Gives a form a very long history on the built server, and checks that its screens still load."""
from built_server import call, content, signed_in

MOVES = 15_000  # Their lines in the history take more memory than one request may use.


def fill_history():
    form_id = call("forms/create", details={"title": "The longest history"})
    first, second = (call("questions/add", form_id=form_id, new={"content": content([], "𞤀")}) for _ in range(2))
    for n in range(MOVES):
        refusal = call("questions/move", form_id=form_id, id=first, before=second if n % 2 else None)
        assert not refusal, refusal

    decided = call("history/last_decided", form_id=form_id)
    assert decided == [], decided
    history = call("history/list", form_id=form_id)
    assert "Moved" in str(history), history


with signed_in():
    fill_history()
