#!/usr/bin/env python3
"""Fills a form to every limit on the built server, and checks its figures, release and download.

The form has more routes than could ever be listed, so this also shows that none of them is.
It then fills a form with sensitive questions that each name every consent, and checks its routes.
"""
import time
from xml.etree import ElementTree

from built_server import ANSWERS, QUESTIONS, SECONDS, call, content, signed_in

XFORMS = "{http://www.w3.org/2002/xforms}"


def download(form_id):
    """Python's own XML reader reads the file back."""
    started = time.monotonic()
    file = call("downloads/for_tablets", form_id=form_id)
    took = time.monotonic() - started
    assert isinstance(file, str), file
    print(f"Downloading {len(file.encode()) / 1e6:.1f} MB took {took:.2f} s.")
    assert took < 10
    return ElementTree.fromstring(file.encode())


def fill_and_release():
    """Its words are ampersands, since nothing takes more room in a download."""
    form_id = call("forms/create", details={"title": "The largest form"})
    ids = []  # from the last question to the first
    for _ in range(QUESTIONS):
        added = call("questions/add", form_id=form_id, new={"before": ids[-1] if ids else None, "content": content(ids, "&")})
        assert isinstance(added, str), added
        ids.append(added)

    refusal = call("questions/add", form_id=form_id, new={"content": content([])})
    assert refusal["message"] == "A form can't have more than 500 questions.", refusal

    revision = call("forms/get", id=form_id)["revision"]
    call("releases/release", form_id=form_id, seen_revision=revision)
    started = time.monotonic()
    [summary] = call("forms/list")
    print(f"Checking its routes took {time.monotonic() - started:.2f} s.")
    assert summary["is_released"] and summary["longest_seconds"] == QUESTIONS * SECONDS, summary
    labels = ["&" * 1000] + [str(n).ljust(120, "&") for n in range(ANSWERS)]
    assert [it.text for it in download(form_id).iter(f"{XFORMS}label")] == labels * QUESTIONS


def check_download(letters):
    """Each answer skips to a different place."""
    title = (letters * 120)[:120]
    form_id = call("forms/create", details={"title": title})
    names = [f"c{at}".ljust(32, "_") for at in range(QUESTIONS)]
    wording, labels = (letters * 1000)[:1000], [(f"{n}." + letters * 120)[:120] for n in range(ANSWERS)]
    ids = []  # of the questions after the one that's being added
    for name in reversed(names):
        new = {**content(ids[1:]), "wording": wording, "column": name}
        for answer, label in zip(new["answers"], labels):
            answer["label"] = label
        added = call("questions/add", form_id=form_id, new={"before": ids[0] if ids else None, "content": new})
        assert isinstance(added, str), added
        ids.insert(0, added)

    call("releases/release", form_id=form_id, seen_revision=QUESTIONS + 1)
    root = download(form_id)
    assert root.findtext(".//{http://www.w3.org/1999/xhtml}title") == title
    assert [it.get("ref") for it in root.iter(f"{XFORMS}select1")] == [f"/data/{name}" for name in names]
    assert [it.text for it in root.iter(f"{XFORMS}label")] == [wording, *labels] * QUESTIONS
    assert [int(it.text) for it in root.iter(f"{XFORMS}value")] == [*range(1, ANSWERS + 1)] * QUESTIONS
    conditions = {it.get("nodeset"): it.get("relevant") for it in root.iter(f"{XFORMS}bind")}
    for at, name in enumerate(names):  # The answer with the code n goes n questions on.
        ways_in = {f"/data/{names[at - code]} = '{code}'" for code in range(1, min(at, ANSWERS) + 1)}
        assert set(conditions[f"/data/{name}"].split(" or ")) == (ways_in or {"true()"}), name


def fill_consents():
    form_id = call("forms/create", details={"title": "The most consents"})
    answers = [{"id": n, "label": str(n), "gives_consent": n > 0, "skip": "next" if n else "end"} for n in range(ANSWERS)]

    def add(kind, consents):
        new = {"content": {"wording": "Well?", "team": "Health", "kind": kind, "answers": answers, "consents": consents}}
        added = call("questions/add", form_id=form_id, new=new)
        assert isinstance(added, str), added
        return added

    def refusal():
        return call("releases/release", form_id=form_id, seen_revision=call("forms/get", id=form_id)["revision"])["message"]

    consents = [add("consent", []) for _ in range(QUESTIONS // 2)]
    for _ in range(QUESTIONS // 2 - 1):
        add("sensitive", consents)
    assert refusal() == "A question still needs the officer's approval.", refusal()
    add("sensitive", [])
    assert refusal().endswith("Q500 names no consent."), refusal()


with signed_in():
    fill_and_release()
    check_download(' Is it < 5 km & "safe"? هل هو آمن؟ ]]> &amp;\t\r\n𞤀')
    fill_consents()
