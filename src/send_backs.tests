// What an author writes in a draft after an officer has sent back one of their questions there.
import tasks
import test_tabs { css }
import server/scenarios { kill, start }
import ./forms
import ./helpers { new_office, yes_or_no }
import ./history
import ./main { play }

with scenarios

test "a question that's sent back, removed and written again unmarked isn't released unapproved" {
  play(() => {
    office = new_office()
    water = office.add(office.ann, yes_or_no("Water?"))
    _ = office.add(office.ann, yes_or_no("Food?"))
    religion = yes_or_no("What is your religion?")
    refused = office.add(office.ann, religion)
    office.send_back(refused, "Don't ask this.")
    office.remove(office.ann, refused)
    _ = office.add(office.ann, religion)
    expect office.release() fails e and e.message.contains("the officer's approval")
    expect office.waiting() == ["What is your religion?"]

    office.rewrite(office.ann, water, yes_or_no("Water?"))
    expect office.waiting() == ["What is your religion?"]
    office.rewrite(office.ann, water, yes_or_no("Clean water?"))
    _ = office.add(office.bo, yes_or_no("Roof?"))
    expect office.waiting() == ["Clean water?", "What is your religion?"]

    other = office.another_form()
    _ = other.add(other.ann, yes_or_no("Soap?"))
    other.release()
  })
}

type Action = add | reword | remove | send_back | approve

// `pick` chooses the author of a new question, or else the question to act on.
data Move { action: Action, pick: u8 }

test "a draft waits for just what's been sent back, or written since its author was" (
  moves: [Move; 12],
) {
  set_time_limit(2m)
  play(() => {
    office = new_office()
    authors = [copy office.ann, copy office.bo]
    var written = List<(Text, Int)>(), were_sent_back = Set<Int>(), unapproved = Set<Text>()
    for n, move in moves {
      content = yes_or_no("Question {n}?")
      if move.action is :add or written.is_empty() {
        by = Int(move.pick % 2)
        id = office.add(authors[by], content)
        written.push((id, by))
        if were_sent_back.has(by) { unapproved.add(id) }
      } else {
        at = move.pick % written.size
        (id, by) = copy written[at]
        match move.action {
          :reword => {
            office.rewrite(authors[by], id, content)
            if were_sent_back.has(by) { unapproved.add(id) }
          }
          :remove => {
            office.remove(authors[by], id)
            _ = written.remove(at)
            unapproved.swap_remove(id)
          }
          :send_back if office.question(id).review is not :sent_back(_) => {
            office.send_back(id, "Don't ask this.")
            were_sent_back.add(by)
            unapproved.add(id)
          }
          :approve if unapproved.has(id) => {
            office.approve(id)
            unapproved.swap_remove(id)
          }
          else => {}
        }
      }

      for one in office.questions() {
        expect (one.review is :waiting | :sent_back(_)) == unapproved.has(one.id)
      }
    }

    expect office.cora.send(Server.forms.list())[0].is_ready
      == (unapproved.is_empty() and not written.is_empty())
  })
}

test "a send-back outlasts an approval and a restart, but doesn't reach the next version" {
  play(() => {
    office = new_office()
    water = office.add(office.ann, yes_or_no("Water?"))
    office.send_back(water, "Why?")
    office.approve(water)
    kill()
    start([])
    food = office.add(office.ann, yes_or_no("Food?"))
    expect office.waiting() == ["Food?"]
    office.approve(food)
    office.release()

    next = office.next_version()
    expect next.question(next.add(next.ann, yes_or_no("Soap?"))).review is :not_needed
  })
}

test "a question that races with a send-back waits just if it was saved after it" {
  play(() => {
    office = new_office()
    refused = office.add(office.ann, yes_or_no("Religion?"))
    simulate(only: [], () => {
      _ = tasks.map_index(2, i => if i == 0 {
        office.send_back(refused, "Don't ask this.")
      } else {
        _ = office.add(office.ann, yes_or_no("Faith?"))
      })

      latest = copy office.ann.send(Server.history.list(office.form_id)).entries[0]
      expect office.waiting().has("Faith?") == (latest.act == "Added")
    })
  })
}

test "the editor tells an author who has been sent back why, and tells nobody else" with test_tabs {
  play(() => {
    office = new_office()
    water = office.add(office.ann, yes_or_no("Water?"))
    why = "An officer has sent back one of your questions in this draft"
    expect not office.open(office.ann, "new").has_text(css("form"), why)
    office.send_back(office.add(office.ann, yes_or_no("Religion?")), "Don't ask this.")
    for screen in ["new", "questions/{water}"] {
      expect office.open(office.ann, screen).has_text(css("form"), why)
    }

    expect not office.open(office.bo, "new").has_text(css("form"), why)
  })
}
