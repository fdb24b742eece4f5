import json
import tasks
import server/saved_state
import server/scenarios { Reply, TestClient }
import ./main
import ./scenes { varsity_limits, with_server }

const limits_path = "/levels/varsity/limits/2027-01-01"

test "only the chief appoints and dismisses officials" with scenarios {
  with_server(() => {
    chief = scenes.log_in("chief")
    (ann, ann_id) = scenes.join("ann")
    (_, bo_id) = scenes.join("bo")
    expect ann.put("/officials/{ann_id}", "").status() == 403
    expect chief.put("/officials/nobody", "").status() == 404

    expect chief.put("/officials/{ann_id}", "").status() == 204
    expect ann.put(limits_path, varsity_limits).status() == 200
    expect ann.put("/officials/{bo_id}", "").status() == 403

    expect chief.delete("/officials/{ann_id}").status() == 204
    expect ann.put(limits_path, varsity_limits).status() == 403
  })
}

test "the chief can't be dismissed" with scenarios {
  with_server(() => {
    (chief, id) = scenes.log_in_with_id("chief")
    expect chief.delete("/officials/{id}").status() == 403
  })
}

test "logging out ends just that token, even after a kill" with scenarios {
  with_server(() => {
    first = scenes.league_on_6_april_2026().oak_scorer
    second = scenes.log_in("oak-scorer")
    expect first.post("/logout", "").status() == 204
    expect first.get("/squads").status() == 401 and second.get("/squads").status() == 200

    scenarios.kill()
    scenarios.start([])
    expect first.get("/squads").status() == 401 and second.get("/squads").status() == 200
  })
}

fn try_login(name: Str, password: Str) -> Reply {
  scenarios.anonymous()
    .post("/login", json.object().put("name", name).put("password", password).finish())
}

fn try_join(name: Str, password: Str) -> Reply {
  scenarios.anonymous()
    .post("/join", json.object().put("name", name).put("password", password).finish())
}

fn change_password(client: TestClient, password: Str, new_password: Str) -> Reply {
  client.post(
    "/password",
    json.object().put("password", password).put("new_password", new_password).finish(),
  )
}

test "a new password shuts out the old one, and the account's other tokens" with scenarios {
  with_server(() => {
    first = scenes.league_on_1_march_2027().oak_scorer
    second = scenes.log_in("oak-scorer")
    (old_password, new_password) = ("oak-scorer password", "a fresh start")
    expect change_password(first, "a wrong guess", new_password).status() == 403
    for weak in ["", "short", "password", "x".repeat(5000)] {
      refusal = scenarios.anonymous().post("/join", "name=ann&password={weak}", :form)
      expect refusal.status() == 400
      expect change_password(first, old_password, weak).status() == 400
    }

    expect first.get("/squads").status() == 200 and second.get("/squads").status() == 200
    expect try_login("oak-scorer", old_password).status() == 200

    expect change_password(first, old_password, new_password).status() == 204
    if each(false, true) { scenarios.start([]) }
    expect second.get("/squads").status() == 401
    expect try_login("oak-scorer", old_password).status() == 401
    third = scenarios.as_user("third").with_login(try_login("oak-scorer", new_password))
    for scorer in [first, third] {
      expect scorer.put("/games/opener/batters/top-1-1-1/reports/home", scenes.threw("al", 4))
          .status()
        == 200
    }
  })
}

test "a new password is refused just where /join would refuse it" with scenarios {
  with_server(() => {
    name = "Émile Zola"
    password = each(
      "Émile Zola",
      "émile zola",
      "E\u{301}MILE ZOLA",
      " Émile Zola\t",
      "Émile  Zola",
      "Émile Ｚola",
      "ÉmileZola",
      "Emile Zola",
      "Émile Zola!",
      "Émile",
      "iloveyou",
      "        ",
    )

    joined = try_join(name, password)
    (reply, old_password) = if joined.status() == 200 {
      (copy joined, password)
    } else {
      (try_join(name, "a first password"), "a first password")
    }

    changed = change_password(scenarios.as_user("emile").with_login(reply), old_password, password)
    expect changed.status() == if joined.status() == 200 { 204 } else { 400 }
    expect try_login(name, old_password).status() == 200
  })
}

test "a thief who uses the old password while it's being changed doesn't share the account"
    with scenarios {
  with_server(() => {
    (owner, thief) = (scenes.sign_up("ann"), scenes.log_in("ann"))
    (change, rival_change, login) = simulate(
      only: [],
      () => tasks.all(
        () => change_password(owner, "ann password", "the owner's choice"),
        () => change_password(thief, "ann password", "the thief's choice"),
        () => try_login("ann", "ann password"),
      ),
    )

    is_kept = change.status() == 204
    expect (rival_change.status() == 204) == not is_kept
    expect owner.get("/squads").status() == if is_kept { 200 } else { 401 }
    expect thief.get("/squads").status() == if is_kept { 401 } else { 200 }
    expect try_login("ann", "the thief's choice").status() == if is_kept { 401 } else { 200 }
    if login.status() == 200 {
      expect scenarios.as_user("late").with_login(login).get("/squads").status() == 401
    }
  })
}

// Restarts the server with that ADMIN_NAME, and the password that `scenes.log_in` gives.
fn start_with_admin(name: Str) {
  scenarios.start(["ADMIN_NAME={name}", "ADMIN_PASSWORD={name} password"])
}

test "a new chief replaces the old one, and can dismiss whom he appointed" with scenarios {
  with_server(() => {
    it = scenes.league_on_1_march_2027()
    (bea, bea_id) = scenes.join("bea")
    expect it.chief.put("/officials/{bea_id}", "").status() == 204
    for at, official in [it.chief, bea] {
      version = it.home("top-1-1-{at + 1}", scenes.threw("al", 9)).text_at("version")
      expect scenes.rule_on(official, "top-1-1-{at + 1}", version, scenes.threw("al", 5)).status()
        == 200
    }

    start_with_admin("second")
    expect it.chief.get("/disputes").status() == 401
    expect scenes.log_in("chief").get("/disputes").status() == 403

    second = scenes.log_in("second")
    listed = second.get("/officials")
    expect listed.int_at("officials.size") == 2 and listed.text_at("officials.1.name") == "second"
    expect listed.json_at("officials.0")
      == json.object().put("id", bea_id).put("name", "bea").finish()
    expect bea.get("/officials").status() == 403
    expect second.delete("/officials/{bea_id}").status() == 204
    expect bea.get("/disputes").status() == 403
    expect it.al_on(scenes.march_1) == "cleared 10"

    start_with_admin("chief")
    expect scenes.log_in("chief").get("/disputes").status() == 403
    listed_again = second.get("/officials")
    expect listed_again.int_at("officials.size") == 1
      and listed_again.text_at("officials.0.name") == "second"
  })
}

fn add_extra_chief() {
  with saved_state.Store = database.open() {
    members.add_admin_from_env("EXTRA_CHIEF", "ADMIN_PASSWORD", database, chief_role)
  }
}

// An earlier release added a chief and deposed nobody. With EXTRA_CHIEF, this does so before it
// starts.
fn main_with_extra_chief() -> u8 {
  add_extra_chief() catch _ { return 1 }
  main.main()
}

test "of two chiefs, the one who is named remains, and both do if neither is" with scenarios {
  scenarios.run(
    main_with_extra_chief,
    settings: ["ADMIN_NAME=chief", "ADMIN_PASSWORD=chief password"],
    () => {
      first = scenes.log_in("chief")
      _ = scenes.sign_up("ann")
      scenarios.start(["ADMIN_NAME=", "EXTRA_CHIEF=second", "ADMIN_PASSWORD=second password"])
      second = scenes.log_in("second")

      (name, statuses) =
        each(("chief", (200, 401)), ("second", (401, 200)), ("ann", (200, 200)), ("", (200, 200)))
      scenarios.start(["ADMIN_NAME={name}", "ADMIN_PASSWORD="])
      expect (first.get("/officials").status(), second.get("/officials").status()) == statuses
      expect scenes.log_in("ann").get("/disputes").status() == 403
    },
  )
}

// ## Any order of starts, appointments and new passwords, against a plain model

// The operator may spell a name in capitals, and it may be an address.
table Person | login: Str          | setting: Str {
  chief      | "chief"             | "chief"
  second     | "second"            | "Second"
  third      | "third@example.com" | "third@example.com"
}

type Rank = member | official | chief

// A `bad_start` has a password that's too short, and so can't make a new account.
type Event =
  | start(Person?)
  | bad_start(Person)
  | log_in(Person)
  | appoint(Person)
  | new_password(Person)

type Events = List<Event> where it.size <= 8

data Known { id: Text, password: Text, rank: Rank }
data Token { owner: Person, client: TestClient, is_ended: Bool = false }
data Federation { known: Map<Person, Known> = Map(), tokens: List<Token> = [] }

const first_password = "chief password"

// Logs in, and returns the new token's client. Someone who has no account joins as a member.
fn Federation.log_in(edit self, person: Person) -> TestClient {
  password = copy @known.get(person)?.password else first_password
  reply = if @known.has(person) {
    try_login(person.login, password)
  } else {
    try_join(person.login, password)
  }

  edit known = @known.get_or_insert(person, Known { id: "", password, rank: :member })
  known.id = reply.text_at("id")
  client = scenarios.as_user(person.name).with_login(reply)
  @tokens.push(Token { owner: person, client })
  client
}

fn Federation.end_tokens(edit self, person: Person) {
  for edit token in @tokens {
    if token.owner == person { token.is_ended = true }
  }
}

fn Federation.add_chief(edit self, person: Person) {
  @known[person] = Known { id: "", password: first_password, rank: :chief }
  _ = @log_in(person)
}

fn Federation.start(edit self, named: Person?, password: Str) {
  scenarios.start(["ADMIN_NAME={named?.setting else ""}", "ADMIN_PASSWORD={password}"])
  person = named else return
  if @known.has(person) or password != first_password { return }
  for other in Person.all {
    if edit @known.get(other) is some(known) and known.rank is :chief {
      known.rank = :member
      @end_tokens(other)
    }
  }

  @add_chief(person)
}

fn Federation.chief(self) -> Person {
  Person.all.first_where(person => @known.get(person)?.rank == :chief)
    else panic("there's always one")
}

fn Federation.play(edit self, event: Event) {
  match event {
    :start(named) => @start(named, first_password)
    :bad_start(named) => @start(named, "short")
    :log_in(person) => _ = @log_in(person)
    :appoint(person) => {
      chief = @log_in(@chief())
      edit known = @known.get(person) else return
      if known.rank is :chief { return }
      expect chief.put("/officials/{known.id}", "").status() == 204
      known.rank = :official
    }
    :new_password(person) => {
      @end_tokens(person)
      client = @log_in(person)
      edit known = @known.get(person) else panic("he has just logged in")
      expect change_password(client, known.password, "{known.password}!").status() == 204
      expect try_login(person.login, known.password).status() == 401
      known.password += "!"
    }
  }
}

// What a route for officials and a route for the chief reply, when there's nobody to appoint.
table replies_for(rank: Rank) -> (Int, Int) {
  :member   => (403, 403)
  :official => (200, 403)
  :chief    => (200, 404)
}

test "there's always just one chief, and no token outlasts its password or its chief" (
  events: Events,
) with scenarios {
  set_time_limit(120s)
  with_server(() => {
    var federation = Federation {}
    federation.add_chief(:chief)
    for event in events {
      federation.play(event)
      for token in federation.tokens {
        known = federation.known.get(token.owner) else panic("accounts are never removed")
        expect (
          token.client.get("/disputes").status(),
          token.client.put("/officials/nobody", "").status(),
        ) == if token.is_ended { (401, 401) } else { replies_for(known.rank) }
      }
    }

    chief = federation.log_in(federation.chief())
    listed =
      json.parse(chief.get("/officials").body).at("officials").items().map(it => it.at("id").text())
    expect listed.sorted()
      == federation.known.values().filter(it => it.rank is not :member).map(it => it.id).sorted()
  })
}

test "whatever fails while a new chief is made, the next start has just the chief that it names"
    with scenarios {
  set_time_limit(120s)
  with_server(() => {
    old_chief = scenes.log_in("chief")
    simulate(() => start_with_admin("second"))
    scenarios.power_loss()
    start_with_admin("second")
    expect old_chief.get("/disputes").status() == 401
    expect scenes.log_in("chief").get("/disputes").status() == 403
    expect scenes.log_in("second").get("/officials").int_at("officials.size") == 1
  })
}
