import system { FakeLog, FakeStdout }

test "the demo shows the last three hits of a service that's still running" {
  var stdout = FakeStdout.new()
  code = with Console = edit stdout, Log = FakeLog.new() { main() }
  expect code == 0
  expect stdout.out.utf8_lossy().trim_end() == """
    The service is running, and has passed the point 43 times.
    A hit takes up to 9 reads and 66 bytes.

    Hit 41: 4 reads, 26 bytes
      score = 0
      payment->card->account->risk = 0
      first(payment->card->account->history, 3).amount = []
      ? score - payment->card->account->risk = 0
      ? payment->amount = <unavailable: memory at 0x1120>

    Hit 42: 8 reads, 58 bytes
      score = 300
      payment->card->account->risk = 280
      first(payment->card->account->history, 3).amount = [50, 80, <loops back>]
      ? score - payment->card->account->risk = 20
      ? payment->amount = <unavailable: memory at 0x1138>

    Hit 43: 9 reads, 66 bytes
      score = 455
      payment->card->account->risk = 425
      first(payment->card->account->history, 3).amount = [20, 35, 15]
      ? score - payment->card->account->risk = 30
      ? payment->amount = <unavailable: memory at 0x1108>
    """
}
