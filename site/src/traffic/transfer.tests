// Joins the two ends by a line that takes 10 ms each way, and loses the packets that it's told to.
data Pair {
  sender: Sender = Sender(),
  receiver: Receiver = Receiver(),
  line: Deque<(Int, Contents)> = Deque(),
  packets: Int = 0,
  ms: Int = 0,
}

fn Pair.post(edit self, contents: Contents, lost: [u8]) {
  if not lost.any(n => Int(n) == @packets) { @line.push_back((@ms + 10, contents)) }
  @packets += 1
}

fn Pair.run(edit self, ms: Int, is_endless: Bool, cap: Int? = none, lost: [u8] = []) {
  for _ in 0..ms {
    @ms += 1
    @sender.tick(cap)
    while @sender.next_piece(@ms, is_endless) is some(piece) { @post(piece, lost) }
    if @receiver.next_receipt(@ms) is some(receipt) { @post(receipt, lost) }
    while @line.first()?.0 == @ms {
      match @line.pop_front()?.1 {
        some(:piece(number, sent_ms)) => @receiver.hear(number, sent_ms)
        some(:receipt(receipt)) => @sender.hear(receipt, @ms)
        else => panic("only pieces and receipts are sent")
      }
    }
  }
}

test "all that's asked for arrives, whichever packets are lost, and then both ends fall silent" (
  lost: List<u8>,
) {
  var pair = Pair {}
  pair.receiver.ask_for(60)
  pair.run(1100 * (min(lost.size, 60) + 2), false, lost: lost)
  expect not pair.receiver.is_waiting()
  expect pair.receiver.receipt.received <= 60 + lost.size
  expect pair.sender.unanswered() == 0 and pair.line.is_empty()
}

test "a transfer speeds up until it meets loss, and backs off once for a run of losses" {
  var pair = Pair {}
  while pair.sender.window.is_doubling() {
    before = pair.sender.window.size
    pair.run(1, true, lost: [200, 201, 205, 230])
    expect pair.sender.window.size == before * 0.7 or pair.sender.window.size >= before
  }

  backed_off = pair.sender.window.size
  expect backed_off > 80.0
  pair.run(100, true, lost: [200, 201, 205, 230])
  expect pair.sender.window.size >= backed_off
}

test "a capped transfer sends at its cap" {
  var pair = Pair {}
  pair.run(10_000, true, cap: 300)
  expect 1990 <= pair.sender.next_number <= 2000
}
