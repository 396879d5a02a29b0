import calls { Edit }
import server/access_test { Customer }
import server/scenarios { TestClient, anonymous }
import server/two_worlds
import ./account { joined, signed_in }
import ./answers
import ./candidates
import ./head_to_head
import ./main { play }
import ./people { id_of, invited }
import ./positions
import ./races
import ./statements
import ./town { Town, agree, agree_double, mayor, wording_on }

// This fails if a user can see or change what's another's, or use what's only for moderators. It
// finds each export by itself. What the app is meant to share is listed here.
test "each route keeps users apart" with scenarios {
  set_time_limit(5m)
  access_test.run(play, set_up_users, [
    :shared("/_calls/account/join"),
    :shared("/_calls/reset/*"),
    :shared("/_calls/ballot/*"),
  ])
}

// The test above lets a `:shared` route send anything. This one plays a scene twice, changing only
// a secret, and fails if any route then sends an outsider something different.
test "only moderators can tell what a voter's email address is" with scenarios {
  set_time_limit(5m)
  two_worlds.run(play, worlds => {
    (admin, (bo, _)) = (signed_in("admin"), invited("bo"))
    _ = worlds.secretly_either(
      owner: admin,
      outsiders: [bo, anonymous()],
      () => admin.post_call(Server.people.invite("Ann", "ann@example.com", :voter)),
      () => admin.post_call(Server.people.invite("Ann", "amy@example.com", :voter)),
    )
  })
}

test "nobody else can tell what a voter answered, or whether she did" with scenarios {
  set_time_limit(5m)
  two_worlds.run(play, worlds => {
    town = Town()
    (buses, homes) = (town.statement("Buses"), town.statement("Homes"))
    outsiders = [copy town.ann, copy town.moderator, signed_in("admin"), joined("val"), anonymous()]
    _ = worlds.secretly(owner: town.vera, outsiders: outsiders, () => {
      town.vera.send(Server.answers.respond(town.race, buses, :skipped))
      town.vera.post_call(Server.answers.respond(town.race, homes, agree_double))
    })

    ids = ["ann", "bo", "vera"].map(name => id_of(town.moderator, name))
    for outsider in outsiders {
      for (first, second) in [(0, 1), (0, 2), (2, 0)] {
        _ = outsider.post_call(Server.head_to_head.rounds(town.race, ids[first], ids[second]))
      }
    }
  })
}

// List what a lower role may use after `except`, so that a route that's added later is refused too.
const only_for_admins = """
  /_calls/people/* except /_calls/people/list /_calls/people/invite /_calls/people/withdraw
  /_calls/people/set_disabled
  """

// This is called for each of two users, on one server. If the test can't make an export work, it
// prints a line to add here, and a release waits for that.
fn set_up_users(name: Str) -> Customer {
  (user, signed_out, admin) = (joined(name), joined("old-{name}"), signed_in("admin"))
  expect signed_out.post("/_calls/sign_out", "").status() == 204
  ((clerk, _), (leaver, leaver_id)) =
    (invited("clerk-{name}", :moderator), invited("left-{name}", :moderator))
  admin.send(Server.people.invite("new-{name}", "new-{name}@example.com", :voter))
  take_part(admin, user, name)
  Customer {
    people: [user],
    staff: [copy admin, copy clerk],  // They may see every user's data.
    staff_only: [
      "/_calls/people/*", "/_calls/races/*", "/_calls/statements/*", "/_calls/candidates/*",
    ],
    refused: [(signed_out, "/_calls/account/my_name"), (clerk, only_for_admins)],
    leavers: [(leaver, admin.new_call(Server.people.set_disabled(leaver_id, true)))],
  }
}

// Gives the user a race to run in, and an answer in it.
fn take_part(admin: TestClient, user: TestClient, name: Str) {
  race_id = admin.send(Server.races.add(mayor))
  admin.send(Server.statements.add(race_id, wording_on("Parks")))
  admin.send(Server.candidates.add(race_id, name, "{name}@example.com"))
  parks = admin.send(Server.statements.list(race_id))[0].id
  user.send(Server.positions.mark(race_id, parks, :disagree))
  user.send(Server.positions.mark(race_id, parks, :agree))
  user.send(Server.answers.respond(race_id, parks, :skipped))
  user.send(Server.answers.undo(race_id, parks))
  user.send(Server.answers.respond(race_id, parks, agree))
  _ = user.send(Server.head_to_head.rounds(race_id, id_of(admin, name), id_of(admin, name)))
  _ = user.send(
    Server.positions.explain(race_id, parks, :agree, Edit.of("", "{name} likes shade."))
  )
}
