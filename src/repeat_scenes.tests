// These tests of repeated writes run the real server on a simulated network, disk and clock.
import server/scenarios { day, kill, start, wait }
import ./main
import ./scenes {
  add_pipe, first_administrator, last_change, log_in, record, recorded, records_json,
  set_up_network,
}

with scenarios

fn with_server(scenario: fn()) {
  scenarios.run(main.main, settings: first_administrator, scenario)
}

test "a batch that's repeated weeks later gets its first reply, and leaves newer records alone" {
  with_server(() => {
    sam = set_up_network(log_in("ada"))
    b = add_pipe(sam, "B", 5_000)
    retrying = sam.with_header("idempotency-key", "k")
    first = record(retrying, b, "material 0-5000 iron")
    _ = record(sam, b, "material 1000-2000 plastic")
    for (time, restarts) in [(25h, false), (day * 29 - 25h, true)] {
      wait(time)
      if restarts {
        kill()
        start([])
      }

      again = record(retrying, b, "material 0-5000 iron")
      expect again.status() == 200 and again.body == first.body and last_change(sam) == 3
      expect recorded(sam, b)
        == records_json("material 0-1000 iron, material 1000-2000 plastic, material 2000-5000 iron")
    }
  })
}
