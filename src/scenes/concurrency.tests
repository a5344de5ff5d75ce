// Commands that run at the same time on one store.
import tasks
import server/scenarios { check_concurrent, write_file }
import ./helpers { food, found, sift, with_files, with_store }

table Concurrent | arguments: Str {
  add            | "add s guidance"
  remove         | "remove s food rent"
  publish        | "publish s v1"
  reindex        | "reindex s --steps 1"
  search         | "search s forms"
  show           | "show s food"
}

test "two commands at once act as if one ran after the other" (
  first: Concurrent,
  second: Concurrent,
) with scenarios {
  with_store(() => {
    _ = sift("publish s v2")
    check_concurrent(first.arguments, second.arguments, reads: ["list s", "status s"])
  })
}

test "of two inits at once, one is refused and the other's rules are kept" with scenarios {
  with_files(() => check_concurrent("init s v1", "init s v2", reads: ["rules s"]))
}

// Searches again and again while a command waits for a slow disk.
fn expect_quick_searches_during(command: Str) {
  sync_time = 1s
  scenarios.main_host().set_disk_fault(:slow(sync_time))
  writer = scenarios.start_command(command)
  while writer.wait_for_exit(sync_time / 4) is none {
    start = Clock.monotonic()
    expect found("renta") == "renta"
    expect Clock.monotonic() - start < sync_time / 4
  }

  expect writer.exit_code() == 0
}

test "a search never waits for a writer's disk" with scenarios {
  command = each("compact s", "add s guidance", "remove s food", "publish s v2", "reindex s")
  with_store(() => {
    if command == "reindex s" { _ = sift("publish s v2") }  // This gives it work to do.
    write_file("s/segments/9", "from an interrupted change")
    expect_quick_searches_during(command)
  })
}

// Each merge is a change of its own, so the segments that are left depend on the order. The answers
// mustn't.
test "a command beside compact does what it would have done alone" with scenarios {
  command = each(
    "add STORE revised",
    "remove STORE food rent",
    "publish STORE v1",
    "reindex STORE",
    "compact STORE",
    "search STORE forms",
    "verify STORE",
  )

  with_files(() => {
    write_file("revised", food.replace("No forms", "Families"))
    for step in [
      "init STORE v1",
      "add STORE guidance",
      "add STORE food",
      "publish STORE v2",
      "reindex STORE --batch 1 --steps 1",
    ] {
      _ = in_both_stores(step)
    }

    alone = sift(command.replace("STORE", "t"))
    racing: List<Text> = ["compact s", command.replace("STORE", "s")]
    printed = simulate(only: [], () => tasks.map(racing, arguments => sift(arguments)))

    // The others print the numbers of segments, or how many there are.
    if command.cut(' ').0 is "add" | "remove" | "search" | "verify" { expect printed[1] == alone }

    _ = in_both_stores("reindex STORE")
    for reading in ["verify STORE", "list STORE", "search STORE family forms renta --any"] {
      (raced, unraced) = in_both_stores(reading)
      expect raced == unraced
    }
  })
}

fn in_both_stores(command: Str) -> (Text, Text) {
  (sift(command.replace("STORE", "s")), sift(command.replace("STORE", "t")))
}
