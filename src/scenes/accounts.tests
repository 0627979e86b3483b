// Accounts and their tokens, and setting up an event.
import /src/access { Role }
import /src/main { with_server }
import /src/samples { city_marathon }
import ./helpers/caller { Caller, add_event, admin, hire, stranger, with_token }
import ./helpers/replies { refusal_of }

with main

test "only an admin hands out tokens, and a new token ends the last one" {
  with_server(() => {
    crew = hire("cy", :crew)
    expect stranger().issue_token(2).status() == 401
    expect crew.issue_token(2).status() == 403
    expect admin().issue_token(2).status() == 201
    expect crew.issue_token(2).status() == 401
  })
}

test "the first admin's token is a setting, so the route refuses to issue one" {
  with_server(() => {
    for client in [admin(), hire("ada", :admin)] {
      expect refusal_of(client.issue_token(1)) == "token_is_setting"
    }

    expect admin().post_event(city_marathon).status() == 201
  })
}

// Account 1, and then one of each role.
type AccountId = Int where 1 <= it <= 5

test "whoever's token is replaced, each account has just one that works" (asked: [AccountId; 6]) {
  with_server(() => {
    _ = add_event(city_marathon)
    var latest = [admin()] + Role.all.map(role => hire(role.name, role))
    var ended = List<Caller>()
    for id in asked {
      reply = latest[0].issue_token(id)
      if reply.status() == 201 {
        ended.push(replace(edit latest[id - 1], with_token("{id}", reply.text_at("token"))))
      } else {
        expect id == 1 and reply.status() == 409
      }

      expect latest.all(client => client.send([]).status() == 200)
      expect ended.all(client => client.send([]).status() == 401)
    }
  })
}

test "an event that makes no sense is refused" {
  with_server(() => {
    for (right, wrong) in [
      (`"meters": 0`, `"meters": 5`),
      (`"meters": 30000`, `"meters": 10000`),
      (`"30k"`, `"10k"`),
      (`"30k"`, `"30 k"`),
      (`"half"`, `"marathon"`),
      ("[30, 40]", "[40, 30]"),
      (`"team_size": 2`, `"team_size": 0`),
    ] {
      expect admin().post_event(city_marathon.replace(right, wrong)).status() == 400
    }

    expect admin().post_event(city_marathon).int_at("id") == 1
  })
}
