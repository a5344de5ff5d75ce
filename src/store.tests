import system { FakeDisk }
import tasks
import ./samples { SampleRule, english, rules_of }

with Fs, Disk, FileInfo, FileControl = FakeDisk.new()

fn put(text: Str) {
  change("s", (edit opened) => opened.seal(segment.build([english("a", text)], rules_of([]), 1)))
}

test "every version of the rules reads back" (
  first: List<SampleRule>,
  later: List<List<SampleRule>>,
) {
  create("s", rules_of(first))
  for lines in later {
    change("s", (edit opened) => opened.publish(rules_of(lines)))
  }

  view(
    "s",
    opened => for at, lines in [first] + later { expect opened.rules(at + 1) == rules_of(lines) },
  )
}

test "a reader keeps its files while a writer goes ahead" {
  create("s", rules_of([]))
  put("first")
  view("s", opened => {
    put("second")
    expect opened.documents(["a"])["a"].text == "first"
  })

  put("third")
  expect io.list_names("s/segments") == ["3"]
}

test "a waiting writer gets in between another's steps" {
  create("s", rules_of([]))
  start = Clock.monotonic()
  step_counts: List<Int> = [10, 1]
  finish_times = tasks.map(step_counts, steps => {
    for _ in 0..steps { _ = change("s", (edit _) => tasks.sleep(1s)) }
    Clock.monotonic() - start
  })

  expect finish_times[1] < 3s and finish_times[0] >= 11s
}
