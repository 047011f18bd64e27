import tasks
import test_tabs { becomes_true, css }
import server/scenarios { kill, start }
import ../share/question { Answer }
import ./helpers { go_to_remove, new_office, yes_or_no }
import ./main { play }
import ./account { id_of }

with scenarios

test "authors add questions where they choose, and edit and remove their own" {
  play(() => {
    office = new_office()
    water = office.add(office.ann, yes_or_no("Water?"))
    roof = office.add(office.bo, yes_or_no("Roof?"))
    _ = office.add(office.bo, yes_or_no("Food?"), before: roof)
    office.rewrite(office.ann, water, yes_or_no("Clean water?"))
    expect office.wordings() == ["Clean water?", "Food?", "Roof?"]
    office.remove(office.bo, roof)
    expect office.wordings() == ["Clean water?", "Food?"]
  })
}

test "nobody edits or removes someone else's question, whatever their role" {
  play(() => {
    office = new_office()
    water = office.question(office.add(office.ann, yes_or_no("Water?")))
    for other in [copy office.bo, copy office.omar, copy office.cora] {
      expect office.rewrite(other, water.id, yes_or_no("Mine?")) fails e
        and e.message == "Only its author can change a question."
      forged = Question { ..water, author_id: id_of(other) }
      expect other.send(Server.questions.remove(office.form_id, Seen.of(forged))) fails e
        and e.kind is :forbidden
    }

    expect office.questions() == [water]
  })
}

test "a skip has to go to a later question" {
  play(() => {
    office = new_office()
    first = office.add(office.ann, yes_or_no("First?"))
    second = office.add(office.ann, yes_or_no("Second?"))
    refusal = "“No” has to skip to a question that comes later in the form."
    for target in [copy first, copy second, "unknown"] {
      expect office.rewrite(office.ann, second, yes_or_no("Second?", no: :to(target))) fails e
        and e.message == refusal
    }

    skipping = yes_or_no("New?", no: :to(second))
    expect office.add(office.bo, skipping) fails e and e.message == refusal
    _ = office.add(office.bo, skipping, before: second)
  })
}

test "answers have to differ, and consent has to be possible to give and to refuse" {
  play(() => {
    office = new_office()
    var repeated = yes_or_no("Water?")
    repeated.answers[1].label = " yes"
    expect office.add(office.ann, repeated) fails e and e.message.contains("are the same")
    for gives_consent in [true, false] {
      var consent = yes_or_no("May we?", :consent)
      for edit answer in consent.answers { answer.gives_consent = gives_consent }
      expect office.add(office.ann, consent) fails e and e.message.contains("one that doesn't")
    }
  })
}

test "a screen that's out of date can't overwrite or remove a newer edit" {
  play(() => {
    office = new_office()
    seen = office.question(office.add(office.ann, yes_or_no("Water?")))
    office.rewrite(office.ann, seen.id, yes_or_no("Clean water?"))
    late_edit = Edit.of(seen.content, yes_or_no("Any water?"))
    expect office.ann.send(Server.questions.update(office.form_id, seen.id, late_edit)) fails e
      and e.code == "changed_elsewhere"
    expect office.ann.send(Server.questions.remove(office.form_id, Seen.of(seen))) fails e
      and e.code == "changed_elsewhere"
    expect office.add(office.bo, yes_or_no("Food?"), before: "gone") fails e
      and e.message.contains("Choose another place.")
  })
}

test "four people add questions at once, and none is lost" {
  play(() => {
    office = new_office()
    people = [copy office.ann, copy office.bo, copy office.omar, copy office.cora]
    simulate(only: [], () => {
      ids = tasks.map_index(people.size, i => office.add(people[i], yes_or_no("Mine?")))
      expect office.questions().map(one => copy one.id).sorted() == ids.sorted()
    })
  })
}

test "a question is added once, even if it's sent again after the server is killed" {
  play(() => {
    office = new_office()
    same_call = office.ann.with_header("idempotency-key", "k1")
    id = office.add(same_call, yes_or_no("Water?"))
    kill()
    start([])
    expect office.add(same_call, yes_or_no("Water?")) == id
    expect office.wordings() == ["Water?"]
  })
}

// ## Through the page

test "the list shows each question with its skips, and offers changes only to its author"
    with test_tabs {
  play(() => {
    office = new_office()
    roof = office.add(office.bo, yes_or_no("Roof?", seconds: 75, team: "Shelter"))
    _ = office.add(office.ann, yes_or_no("May we?", :consent, no: :end), before: roof)
    _ = office.add(office.ann, yes_or_no("Ill?", :sensitive, yes: :to(roof)), before: roof)
    tab = office.open(office.bo, "questions")
    expect tab.texts(css(".question h3")) == ["May we?", "Ill?", "Roof?"]
    expect tab.texts(css(".answers li"))
      == ["Yes ✓ Gives consent", "No → End the interview", "Yes → Go to Q3", "No", "Yes", "No"]
    expect tab.is_visible("Shelter · bo · 1 min 15 s") and tab.count(css(".badge.sensitive")) == 1
    expect tab.is_visible("Edit Q3") and not tab.is_visible("Edit Q1")

    tab.click("Only mine (1)")
    expect tab.texts(css(".question-number")) == ["Q3"]
  })
}

test "someone who has no questions is told so when they ask for only theirs" with test_tabs {
  play(() => {
    office = new_office()
    _ = office.add(office.ann, yes_or_no("Roof?", no: :end))
    _ = office.add(office.ann, yes_or_no("Water?"))
    tab = office.open(office.bo, "questions")
    tab.click("Only mine (0)")
    expect tab.count(css(".question")) == 0 and tab.is_visible("None of these questions is yours.")
  })
}

test "an author is warned of skips to a question that they remove, and others see them break"
    with test_tabs {
  play(() => {
    office = new_office()
    roof = office.add(office.bo, yes_or_no("Roof?"))
    _ = office.add(office.ann, yes_or_no("Water?", yes: :to(roof)), before: roof)
    (anns, bos) = (office.open(office.ann, "questions"), office.open(office.bo, "questions"))
    expect go_to_remove(bos, "Q2").contains("There are skips to it from Q1,")
    bos.click("Remove question")
    expect becomes_true(15s, () => anns.is_visible("Yes → Skips to a removed question"))
  })
}

test "answers are the same however their accents were typed" {
  play(() => {
    office = new_office()
    var consent = yes_or_no("¿Podemos?", :consent)
    consent.answers[0].label = "S\u{ed}"
    consent.answers[1].label = "Si\u{301}"
    expect office.add(office.ann, consent) fails e and e.message.contains("are the same")
  })
}

test "the last two of thirty answers can't be the same" {
  play(() => {
    office = new_office()
    var districts = yes_or_no("Which district?")
    for id in 3..=30 { districts.answers.push(Answer { id, label: "District" }) }
    for edit answer in districts.answers { answer.label = "District {answer.id}" }
    districts.answers[28].label = "Gao"
    _ = office.add(office.ann, districts)
    districts.answers[29].label = "gao"
    expect office.add(office.ann, districts) fails e
      and e.message == "Two of the answers are the same."
  })
}
