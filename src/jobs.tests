fn queue_of(ids: [Str]) -> Queue {
  var queue = Queue.new()
  place = Place { drive: 0, folder: "/raid/" }
  for turn, id in ids {
    queue.add(Job { id, kind: :verify, card: "A001", folder: "/raid", place, turn })
  }

  queue
}

fn Queue.order(self) -> Text { @jobs.map(job => copy job.id).join(" ") }

test "jobs wait in order, and one that's queued again goes to the back" {
  expect queue_of(["a", "b", "c", "a"]).order() == "b c a"
}

test "a job that starts goes behind those that are running, and one that ends is gone" {
  var queue = queue_of(["a", "b", "c"])
  expect queue.start("c") == 0 and queue.start("b") == 0 and queue.order() == "c b a"
  expect queue.start("c") is none and queue.start("x") is none
  queue.end("c")
  expect queue.order() == "b a"
}

test "moving jobs up leaves the running ones first, and the rest in order" {
  var queue = queue_of(["a", "b", "c", "d", "e"])
  _ = queue.start("b")
  queue.move_up(["e", "gone", "d", "b"])
  expect queue.order() == "b e d a c"
}
