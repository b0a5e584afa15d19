// An operator asks the whole broker to close and to reopen, and the controllers are warned and
// reply.
import tasks
import server/scenarios { close }
import ./clients {
  ann_down, ann_up, bob_down, bob_up, current_tick, exchange, publish, receive, request_closing,
  send, sign_in, sign_in_line, sign_in_operator, with_all_clear, with_everyone, with_server,
}

with scenarios

test "everyone is warned, and those in the way get their own deadlines" {
  with_everyone(() => {
    _ = publish(ann_up)
    _ = publish(bob_down)
    asked = current_tick()
    id = request_closing()
    expect receive("ann") == "closing {id}\npark {id} {asked + 21}\n"
    expect receive("bob") == "closing {id}\n"
    expect publish(bob_up) == "park {id} {asked + 46}\n"
  })
}

test "a controller that signs in during a closing is warned before its first tick" {
  with_server(() => {
    _ = sign_in_operator()
    asked = current_tick()
    id = request_closing()
    greeting = exchange("bob", sign_in_line("bob"))
    expect greeting == "welcome bob\nclosing {id}\npark {id} {asked + 46}\ntick {asked}\n"
  })
}

test "a reply is accepted only from a telescope that's out of the way, and lapses if it moves" {
  with_everyone(() => {
    asked = current_tick()
    id = request_closing()
    _ = receive("ann")
    expect send("ann", "parked {id}\n") == "refused {id} stale\n"
    _ = publish(ann_up)
    expect send("ann", "parked {id}\n") == "refused {id} in-path\n"
    _ = publish(ann_down)
    expect send("desk", "status\n") == "status ann:unconfirmed bob:stale\n"
    expect send("ann", "parked {id}\n") == "accepted {id}\n"
    expect publish(ann_up) == "park {id} {asked + 21}\n"
  })
}

test "everyone hears that the roof has reopened, even a controller that was away" {
  with_everyone(() => {
    id = request_closing()
    _ = receive("ann")
    close("bob")
    expect send("desk", "reopen {id}\n") == "reopened {id}\n"
    expect receive("ann") == "reopened {id}\n"
    expect sign_in("bob") == "welcome bob\nreopened {id}\n"
  })
}

test "a closing carries on without its operator, and another may end it" {
  with_all_clear(id => {
    close("desk")
    expect sign_in_operator("relief") == "welcome operator\nclosing {id}\nclear {id}\n"
    expect send("relief", "reopen {id}\n") == "reopened {id}\n"
  })
}

test "a request doesn't repeat the tick, so an operator can ask at every tick" {
  with_everyone(() => {
    id = request_closing()
    expect exchange("desk", "close\n") == "closing {id}\n"
  })
}

test "operators that ask at once share one closing" {
  with_everyone(() => {
    desks = ["north", "south", "weather"]
    for desk in desks { _ = sign_in_operator(desk) }
    _ = simulate(only: [], () => tasks.map(desks, desk => send(desk, "close\n")))
    heard = receive("desk")
    expect heard.lines().size == 1
    for desk in desks { _ = receive(desk) }
    for desk in desks { expect send(desk, "close\n") == heard }
    expect receive("ann").count("closing") == 1
  })
}
