import system { FakeLog, FakeStdout }

test "the plan is uploaded again after it's edited during its upload" {
  var stdout = FakeStdout.new()
  code = with Console = edit stdout, Log = FakeLog.new() { main() }
  expect code == 0
  expect stdout.out.utf8_lossy() == """
    Before the server has said anything:
      unknown: notes/ideas, notes/plan, notes/todo
    After a listing of notes/:
      missing: notes/todo
      surplus: notes/old
      different: notes/plan
      settled: notes/ideas
    > upload notes/plan (draft 2)
    After the plan was edited during its upload:
      missing: notes/todo
      surplus: notes/old
      different: notes/plan
      settled: notes/ideas
    > delete notes/old
    > upload notes/plan (draft 3)
    > upload notes/todo (buy milk)
    After the rest of the work:
      settled: notes/ideas, notes/plan, notes/todo

    """
}
