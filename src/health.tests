import server/scenarios { anonymous, set_peer, wait }
import ./scenes

with scenarios

// The reply has to come within 5 s.
fn health() -> Int { anonymous().with_timeout(5s).get("/healthz").status() }

test "a copy isn't healthy while its database refuses it or is silent" {
  scenes.with_server(() => {
    expect health() == 200
    set_peer("sql", each(:down, :stall))
    wait(6s)
    expect health() == 503

    set_peer("sql", :ok)
    wait(6s)
    expect health() == 200
  })
}
