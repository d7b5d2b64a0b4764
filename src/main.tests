// The whole server against a plain model, which follows README.md and shares no code with it.
import server/scenarios { close, kill, start, wait }
import ./scenes { answer_to, ask, call, events_in, hello, news, secret, watch, with_server }

with scenarios

type Who = ann | bo

// A device's answer is prepared in one action and sent in another, so it may be fresh, stale or a
// replay by then.
type Action = register(Who) | remove(Who) | prepare(Who) | deliver(Who) | pass(Pauses) | crash
type Pauses = u8 where 1 <= it <= 5
type Actions = List<Action> where it.size <= 16

// The model's time, in seconds, moves only in pauses. Every deadline then falls 20 seconds from the
// nearest action, and an action takes under a second, so all of them together can't cross one.
const interval = 120
const pause = 40
const stages = ["ok", "overdue", "warning", "emergency"]

data Expected { due: Int, issued: Int? = none, missed: Int = 0, has_answer: Bool = false }
data Model { now: Int = 0, climbers: Map<Who, Expected> = Map(), news: List<Text> = [] }

fn Model.catch_up(edit self) {
  for who, edit climber in @climbers {
    while climber.missed < 3 and @now >= climber.due + interval / 2 + interval * climber.missed {
      climber.missed += 1
      @news.push("{who.name} {stages[climber.missed]}")
    }

    next_check = climber.issued.map(issued => issued + interval) else climber.due
    if @now >= next_check {
      climber.issued = @now
      climber.has_answer = false
    }
  }
}

fn Model.apply(edit self, action: Action) {
  match action {
    :register(who) => if not @climbers.has(who) {
      @climbers[who] = Expected { due: @now }
      @news.push("{who.name} registered")
    }
    :remove(who) => if @climbers.swap_remove(who) is not none { @news.push("{who.name} removed") }
    :prepare(who) => if edit @climbers.get(who) is some(climber) {
      climber.has_answer = climber.issued is not none
    }
    :deliver(who) => if @climbers.get(who) is some(climber) and climber.has_answer {
      if climber.missed > 0 { @news.push("{who.name} recovered") }
      @climbers[who] = Expected { due: (climber.issued else panic("it was answered")) + interval }
    }
    :pass(pauses) => for _ in 0..pauses {
      @now += pause
      @catch_up()
    }
    :crash => for _, edit climber in @climbers { climber = Expected { due: climber.due } }
  }

  @catch_up()
}

// Two climbers' steps may be due together, and then either may come first.
fn by_climber(events: [Text]) -> List<Text> { events.sorted_by(event => event[0]) }

// Each call comes from a new address, so that a challenge that's sent again isn't taken for a
// reply.
fn check_against_model(actions: [Action]) {
  var model = Model {}, answers = Map<Who, List<u8>>()
  _ = watch("desk")
  for at, action in actions {
    var heard = List<Text>()
    model.apply(action)
    match action {
      :register(who) => expect ask("register {who.name} {interval} {secret}") == "ok\n"
      :remove(who) => _ = ask("remove {who.name}")
      :prepare(who) => {
        challenge = call("device-{at}", hello(who.name))
        expect (challenge is none) == (model.climbers.get(who)?.issued is none)
        if challenge is some(sent) { answers[who] = answer_to(sent) }
      }
      :deliver(who) => if answers.get(who) is some(answer) { _ = call("device-{at}", answer) }
      :pass(pauses) => wait(1s * (pause * pauses))
      :crash => {
        kill()
        close("desk")
        start([])
        _ = watch("desk")
        heard = events_in(ask("history"))
      }
    }

    expect by_climber(heard + news("desk")) == by_climber(replace(edit model.news, []))
    listed = ask("status").lines().map(line => line.words().list().first_items(3).join(" "))
    expected = model.climbers.map((who, climber) => "climber {who.name} {stages[climber.missed]}")
    expect listed == expected.sorted() + ["ok"]
  }
}

test "the server announces and lists just what the model does" (actions: Actions) {
  set_time_limit(120s)

  // Starting with an answer in hand lets a short list reach a replay.
  opening: List<Action> = [:register(:ann), :prepare(:ann)]
  with_server(() => check_against_model(opening + actions))
}

test "a long day: replays, a recovery, a crash in an emergency and a name that's used again" {
  with_server(() => check_against_model([
    :register(:ann),
    :register(:bo),
    :prepare(:ann),
    :deliver(:ann),
    :pass(5),
    :deliver(:ann),
    :prepare(:bo),
    :deliver(:bo),
    :deliver(:bo),
    :pass(5),
    :pass(1),
    :prepare(:ann),
    :crash,
    :deliver(:ann),
    :prepare(:ann),
    :remove(:ann),
    :register(:ann),
    :deliver(:ann),
    :pass(2),
  ]))
}

test "the slowest actions, as many as are generated, stay in step with the model" {
  opening: List<Action> = [:register(:ann), :pass(4)]
  with_server(() => check_against_model(opening + List.filled(16, Action.crash)))
}
