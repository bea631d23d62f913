// The health check, and what callers are told while the database is down.
import tasks
import server/scenarios { anonymous, set_peer, wait }
import ../main { with_server }
import ./api { organizer, set_score, with_token }
import ./leagues { League, line_up, new_league }

with scenarios

test "while the database is down a captain is told to try again, and not that their token is bad" {
  with_server(() => {
    League { aces, kings, .. } = new_league()
    id = line_up("2027-03-01", aces, [], kings, [])
    set_peer("sql", :down)
    expect set_score(aces.captain, id, 2, 0).status() == 503
    set_peer("sql", :ok)
    wait(1m)
    expect set_score(aces.captain, id, 0, 2).status() == 200
  })
}

test "the health check says when the database is cut off, and when it's back" {
  with_server(() => {
    expect anonymous().get("/healthz").status() == 200
    set_peer("sql", :down)
    wait(5s)
    expect anonymous().get("/healthz").status() == 503
    set_peer("sql", :ok)
    wait(1s)
    expect anonymous().get("/healthz").status() == 200
  })
}

// Several monitors ask at once, and each gives up after five seconds.
fn expect_health(status: Int, token: Str? = none) {
  monitor = if token is some(sent) { with_token("monitor", sent) } else { anonymous() }
  replies = tasks.map_index(3, _ => monitor.with_timeout(5s).get("/healthz"))
  expect replies.all(reply => reply.end == :status(status))
}

test "however the database fails, the health check agrees with a request that needs it" {
  set_time_limit(120s)
  fault: scenarios.PeerResponse = each(:down, :stall, :drop, :slow(1m))
  (lasting, token) = (each(1s, 10m), each(none, "a token that was never issued"))
  with_server(() => {
    for _ in 0..2 {
      expect_health(200, token)
      expect organizer().get("/rules").status() == 200

      set_peer("sql", fault)
      wait(lasting)
      expect_health(503, token)
      expect organizer().with_timeout(5s).get("/rules").end != :status(200)
      expect_health(503, token)

      set_peer("sql", :ok)
      wait(1s)
    }

    expect_health(200, token)
  })
}
