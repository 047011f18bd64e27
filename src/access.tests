import server/access_test { Customer }
import server/scenarios { anonymous }
import server/two_worlds
import ./account { signed_in }
import ./main { play }
import ./people { invited }

// Everyone works on the same forms, so this tests only that a role can't use another's exports, and
// that a visitor or someone who has left can't use any. It finds each export by itself.
test "each route is kept to the roles that may use it" with scenarios {
  set_time_limit(5m)
  access_test.run(play, set_up_users, [:shared("/*")])
}

// This plays a scene twice, changing only an address, and fails if any route then sends an outsider
// something different.
test "only a coordinator can tell what someone's email address is" with scenarios {
  set_time_limit(5m)
  two_worlds.run(play, worlds => {
    (admin, (bo, _)) = (signed_in("admin"), invited("bo"))
    _ = worlds.secretly_either(
      owner: admin,
      outsiders: [bo, anonymous()],
      () => admin.post_call(Server.people.invite("Ann", "ann@example.com", :author)),
      () => admin.post_call(Server.people.invite("Ann", "amy@example.com", :author)),
    )
  })
}

// What a role may use comes after `except`, so that a route that's added later is refused too.
const not_for_authors = """
  /_calls/* except /_calls/account/* /_calls/reset/* /_calls/session /_calls/sign_out
  /_calls/forms/list /_calls/forms/get /_calls/questions/*
  """

fn set_up_users(name: Str) -> Customer {
  coordinator = signed_in("admin")
  ((author, _), (officer, _)) = (invited(name), invited("officer-{name}", :officer))
  (leaver, leaver_id) = invited("left-{name}", :coordinator)
  coordinator.send(Server.people.set_disabled(leaver_id, true))
  Customer {
    people: [copy author, copy officer],
    staff: [coordinator],
    staff_only: ["/_calls/people/*"],
    refused: [
      (author, not_for_authors),
      (officer, not_for_authors),
      (leaver, "/_calls/forms/* /_calls/people/* /_calls/questions/*"),
    ],
  }
}
