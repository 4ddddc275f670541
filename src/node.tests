// Service 0 calls service 1.
fn caller() -> Node { Node(Agent(0, callers: [], callees: [1])) }
fn callee() -> Node { Node(Agent(1, callers: [0], callees: [])) }

// What a node sends to its one neighbor at this tick.
fn Node.sends(edit self, now: Tick) -> Message? {
  for packet in @tick(now) {
    if packet is :to_agent(_, message) { return message }
  }

  none
}

fn Node.labels(edit self, now: Tick) -> Message { @sends(now) else panic("nothing was sent") }

fn Node.reply(edit self, message: Message) -> Message {
  some(:to_agent(_, receipt)) = @receive(message) else panic("there was no reply")
  receipt
}

test "labels are sent again until they're confirmed, and reports go on" {
  var a = caller(), b = callee()
  _lost = a.labels(0)
  expect a.tick(retry_interval - 1).is_empty()
  expect a.receive(b.reply(a.labels(retry_interval))) is none
  expect a.tick(2 * retry_interval) is [:to_collector(_)]
}

test "news goes out at once, and a repeat isn't news" {
  var a = caller(), b = callee()
  _ = a.tick(0)
  from_b = b.labels(0)
  _ = a.reply(from_b)
  expect a.labels(1) is :labels(snapshot) and snapshot.knowledge.wave() == 2
  _ = a.reply(from_b)
  expect a.tick(2).is_empty()
}

test "a receipt for older labels doesn't stop the retries" {
  var a = caller(), b = callee()
  late_receipt = b.reply(a.labels(0))
  _ = a.reply(b.labels(0))
  _lost = a.labels(1)
  _ = a.receive(late_receipt)
  expect a.sends(1 + retry_interval) is not none
}

test "a restarted node sends what it had confirmed but not yet passed on" {
  var a = caller(), b = callee()
  _ = a.receive(b.reply(a.labels(0)))
  _ = a.reply(b.labels(0))
  a = Node(a.saved())
  expect a.labels(1) is :labels(snapshot) and snapshot.knowledge.wave() == 2
}

test "a stranger's labels teach it nothing" {
  var a = caller(), stranger = Node(Agent(2, callers: [0], callees: []))
  _ = a.tick(0)
  _ = a.receive(stranger.labels(0))
  expect a.tick(1).is_empty()
}
