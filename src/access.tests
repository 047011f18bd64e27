import calls { Edit, Seen }
import server/access_test { Customer }
import server/request_search
import server/scenarios { anonymous }
import server/two_worlds
import ../share/form_details { Details, Title }
import ../share/removal { Carry }
import ./account { id_of, signed_in }
import ./forms
import ./helpers { new_office, Office, yes_or_no }
import ./main { play }
import ./people { invited }
import ./questions
import ./reviews
import ./sign_offs { Span }

// Everyone works on the same forms, so this tests only that a role can't use another's exports, and
// that a visitor or someone who has left can't use any. It finds each export by itself.
test "each route is kept to the roles that may use it" with scenarios {
  set_time_limit(5m)
  access_test.run(play, set_up_users, [:shared("/*")])
}

// This plays a scene twice, changing only an address, and fails if any route then sends an outsider
// something different.
test "only a coordinator can tell what someone's email address is" with scenarios {
  set_time_limit(5m)
  two_worlds.run(play, worlds => {
    office = new_office()
    seen = office.question(office.add(office.ann, yes_or_no("Ill?", :sensitive)))
    outsiders = [copy office.ann, copy office.omar, anonymous()]
    _ = worlds.secretly_either(
      owner: office.cora,
      outsiders: outsiders,
      () => office.cora.post_call(Server.people.invite("Cy", "cy@example.com", :author)),
      () => office.cora.post_call(Server.people.invite("Cy", "si@example.com", :author)),
    )

    // The test can't make up a question, so the outsiders send the calls that take one.
    for outsider in outsiders {
      _ = outsider.post_call(
        Server.questions.update(office.form_id, seen.id, Edit.of(seen.content, seen.content))
      )
      for call in [
        Server.reviews.approve(office.form_id, Seen.of(seen)),
        Server.reviews.send_back(office.form_id, Seen.of(seen), "Why?"),
        Server.questions.hand_over(office.form_id, Seen.of(seen), seen.author_id),
        Server.questions.remove(office.form_id, Seen.of(seen)),
      ] {
        _ = outsider.post_call(call)
      }
    }
  })
}

// This sends generated calls, moves the clock and restarts the server. It fails on a panic, or on a
// call that only `State.rules` stops, since the person would then get no explanation.
test "no call gets as far as breaking a rule" (seed: request_search.Seed) with scenarios {
  set_time_limit(10m)
  request_search.run(play, seed, set_up_users)
}

// What a role may use comes after `except`, so that a route that's added later is refused too.
const not_for_authors = """
  /_calls/* except /_calls/account/* /_calls/reset/* /_calls/session /_calls/sign_out
  /_calls/forms/list /_calls/forms/get /_calls/history/* /_calls/downloads/for_tablets
  /_calls/questions/add /_calls/questions/update /_calls/questions/remove /_calls/questions/move
  """

const not_for_officers = "{not_for_authors} /_calls/reviews/*"

fn set_up_users(name: Str) -> Customer {
  coordinator = signed_in("admin")
  ((author, _), (officer, _)) = (invited(name), invited("officer-{name}", :officer))
  (leaver, leaver_id) = invited("left-{name}", :coordinator)

  // The test copies these calls, which it couldn't make up.
  form_id = coordinator.send(Server.forms.create(Details { title: "Survey for {name}" }))
  office = Office { cora: coordinator, omar: officer, ann: author, bo: author, form_id }
  last = office.add(author, yes_or_no("Ill, {name}?", :sensitive))
  _ = office.add(
    author,
    yes_or_no("May we, {name}?", :consent, no: :end, seconds: 30),
    before: last,
  )
  untold: List<Span> = [Span { after: "", through: "" }, Span { after: office.shown().last_line }]
  officer.send(Server.reviews.approve(form_id, Seen.of(office.question(last)), untold))
  office.send_back(last, "Why, {name}?")
  office.rewrite(author, last, yes_or_no("Unwell, {name}?", :sensitive))
  office.remove(author, office.add(author, yes_or_no("Soap, {name}?")))
  target = office.question(office.add(author, yes_or_no("Fuel, {name}?")))
  skipping = office.add(author, yes_or_no("Stove, {name}?", no: :to(target.id)), before: target.id)
  told: List<Carry> = [Carry { question_id: skipping, to: :end }]
  author.send(Server.questions.remove(form_id, Seen.of(target), told))

  orphan = office.add(leaver, yes_or_no("Food, {name}?"))
  coordinator.send(Server.people.set_disabled(leaver_id, true))
  office.hand_over(coordinator, orphan, id_of(author))

  coordinator.send(Server.people.invite("Cy", "cy-{name}@example.com", :author))
  unanswered = coordinator.send(Server.people.list()).filter(person => person.is_invited)
  coordinator.send(Server.people.withdraw(unanswered[0].id))

  finished = office.another_form(Title("Finished for {name}"))
  _ = finished.add(author, yes_or_no("Roof, {name}?"))
  _ = finished.release_and_go_on()

  office.another_form(Title("Spare for {name}")).discard()
  Customer {
    people: [copy author, copy officer],
    staff: [copy coordinator],
    staff_only: ["/_calls/people/*"],
    refused: [
      (author, not_for_authors),
      (officer, not_for_officers),
      (coordinator, "/_calls/reviews/*"),
      (
        leaver,
        "/_calls/* except /_calls/account/sign_in /_calls/reset/* /_calls/session /_calls/sign_out",
      ),
    ],
  }
}
