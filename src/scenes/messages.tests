// Each message arrives once, in its year.
import server/scenarios { close, wait }
import ../main { with_server }
import ../stars { distance, max_distance }
import ./client { between, join }

with scenarios

fn wait_for_light() { wait(5s * (max_distance + 1)) }

test "a greeting is pushed in its year, once to each of its recipient's connections" {
  with_server(() => {
    (ann, bo) = (join("Ann"), join("Bo"))
    (bo_again, _) = bo.resume()
    left = ann.year()
    due = left + distance(ann.star, bo.star)
    expect ann.send("greet {bo.star.name} Hello")
      == "#1 year {left}, to {bo.star.title()} (due {due}): \"Hello\"\nok, year {left}\n"

    wait(5s * (due - left - 1))
    expect bo.send("") == "ok, year {due - 1}\n"
    wait(5s)
    pushed = "#1 year {due}, from {ann.star.title()} (sent {left}): Ann says \"Hello\"\n"
    expect bo.listen() == pushed and bo_again.listen() == pushed
    wait(1m)
    expect bo.listen() == "" and ann.listen() == ""
  })
}

test "what arrives while I'm away is shown when I return, and only that once" {
  with_server(() => {
    (ann, bo) = (join("Ann"), join("Bo"))
    close(bo.connection)
    _ = ann.send("broadcast Hello")
    wait_for_light()

    (returned, welcome) = bo.resume()
    expect welcome.count("Ann says") == 1
    expect returned.resume().1.count("Ann says") == 0
  })
}

test "whatever fails, a confirmed greeting arrives exactly once and on time" {
  set_time_limit(120s)
  with_server(() => {
    (ann, bo) = (join("Ann"), join("Bo"))
    reply = simulate(() => {
      sent = ann.send("greet {bo.star.name} Hello")
      wait(5s)
      sent
    })

    wait_for_light()
    sent = ann.resume().0.send("journal")
    received = bo.resume().0.send("journal")
    expect received.count("Hello") == sent.count("Hello")
    expect sent.count("Hello") == 1 or (sent.count("Hello") == 0 and not reply.contains("ok, "))
    if sent.contains("Hello") {
      expect received.starts_with("#1 year {between(sent, "(due ", ")")},")
    }
  })
}
