// How time passes.
import server/scenarios { kill, start, wait }
import ../main { with_server }
import ./client { join }

with scenarios

test "a year passes every five seconds, and brings a harvest" {
  with_server(() => {
    ann = join("Ann")
    founded = ann.year()
    wait(50s)
    expect ann.year() == founded + 10
    expect ann.send("status").contains("50 {ann.star.good.name}")
  })
}

test "time stands still while the server is down" {
  with_server(() => {
    ann = join("Ann")
    wait(20s)
    stopped = ann.year()
    kill()
    wait(5m)
    start([])
    expect ann.resume().0.year() == stopped + 1  // The year that was due begins at once.
  })
}
