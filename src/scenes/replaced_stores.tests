// Stores that are swapped for another, or copied over, while a command runs.
import file_details
import io
import sim
import system
import server/scenarios { read_file_bytes, run_command }
import ./helpers {
  add_text, copy_store, failed, files_in, food, found, on_disk, sift, with_files, with_store,
}

const replaced = failed(3, "the store was replaced while this command ran")

fn move(from: Str, to: Str) {
  on_disk(() => io.rename("./{from}", "./{to}", durable: false))
}

test "a store that's restored while an add waits for input keeps its documents" with scenarios {
  with_files(() => {
    _ = sift("init s v1")
    for id in ["a", "b", "c"] { add_text(id, "rent") }
    copy_store("s", "backup")
    _ = sift("remove s b c")

    adding = scenarios.start_command("add s -")
    expect adding.wait_for_exit(1s) is none
    move("s", "mistaken")
    move("backup", "s")
    adding.type_text(food)
    adding.close_input()

    code = adding.wait_for_exit(1s)
    expect found("rent") == "a b c"
    expect code == replaced.exit_code and adding.stderr() == replaced.stderr
  })
}

// Every command that changes a store. The reindex takes three steps.
table Changing | arguments: Str {
  add          | "add STORE guidance"
  remove       | "remove STORE renta"
  publish      | "publish STORE v1"
  reindex      | "reindex STORE --batch 1"
  compact      | "compact STORE"
}

// Every command has work to do in s, and `other` has files of each name that they write or remove.
fn with_two_stores(scene: fn()) {
  with_store(() => {
    add_text("new", "rent")
    for command in ["publish s v2", "init other v2", "publish other v1"] { _ = sift(command) }
    for at in 0..7 { _ = sift("add other -", food.replace("food", "other{at}")) }
    _ = sift("publish other v2")
    scene()
  })
}

type Swap = moved | deleted_first | link_switched

// Puts a copy of `source` at `folder`, and a copy of `other` beside it.
fn Swap.prepare(self, source: Str, folder: Str) {
  for (from, to) in [("{source}", "{folder}"), ("other", "{folder}.next")] {
    if self is :link_switched {
      copy_store(from, "{to}.real")
      on_disk(() => file_details.make_symlink(system.any_path("{to}.real"), "./{to}"))
    } else {
      copy_store(from, to)
    }
  }
}

fn Swap.carry_out(self, folder: Str) {
  match self {
    :moved => move(folder, "{folder}.old")
    :deleted_first => on_disk(() => io.remove_tree("./{folder}", durable: false))
    :link_switched => {}
  }

  move("{folder}.next", folder)
}

// Swaps the store before each of the command's file operations in turn.
fn expect_swap_is_harmless(arguments: Str, source: Str, swap: Swap) {
  copy_store(source, "alone")
  undisturbed = sift(arguments.replace("STORE", "alone"))
  (before, newcomer) = (files_in(source), files_in("other"))

  folder = "live"
  real_folder = if swap is :link_switched { "live.real" } else { folder }
  var has_found_store = false, operation = 0
  loop {
    operation += 1
    for name in on_disk(() => io.list_names(".")) {
      if name.starts_with(folder) { on_disk(() => io.remove_tree("./{name}", durable: false)) }
    }

    swap.prepare(source, folder)
    (outcome, swapped) = sim.pause_at_file_operation(
      operation,
      1m,
      () => run_command(arguments.replace("STORE", folder)),
      _ => {
        had_begun = has_found_store or files_in(folder) != before
        had_finished = read_file_bytes("{real_folder}/catalog") == read_file_bytes("alone/catalog")
        swap.carry_out(folder)
        (had_begun, had_finished)
      },
    )

    (had_begun, had_finished) = swapped else break

    // Until it has opened a folder, the newcomer is its own store.
    has_found_store = had_begun or outcome == replaced
    if not has_found_store { continue }

    expect files_in(folder) == newcomer
    if outcome.exit_code == 0 {
      expect outcome.stdout == undisturbed
      expect had_finished
    } else {
      expect (outcome.exit_code, outcome.stderr) == (replaced.exit_code, replaced.stderr)
    }
  }

  expect has_found_store
}

test "whenever a store is swapped for another, the command leaves the newcomer alone"
    with scenarios {
  with_two_stores(() => expect_swap_is_harmless(each(Changing.all).arguments, "s", each(Swap.all)))
}

test "init leaves alone a store that takes the place of its empty folder" with scenarios {
  with_two_stores(() => {
    on_disk(() => io.make_folders("empty"))
    expect_swap_is_harmless("init STORE v1", "empty", each(Swap.all))
  })
}

test "a store that's copied into the folder while a command waits for the disk is left alone"
    with scenarios {
  command = each(Changing.all)
  with_two_stores(() => {
    newcomer = files_in("other")
    scenarios.main_host().set_disk_fault(:slow(1s))
    var syncs = 0
    loop {
      folder = "live{syncs}"
      copy_store("s", folder)
      writer = scenarios.start_command(command.arguments.replace("STORE", folder))
      if writer.wait_for_exit(1s * syncs + 500ms) is not none { break }

      copy_store("other", folder)
      code = writer.wait_for_exit(1m)
      after = files_in(folder)
      expect newcomer.all((name, contents) => after.get(name) == contents)
      expect code == 0 or (code == replaced.exit_code and writer.stderr() == replaced.stderr)
      syncs += 1
    }

    expect syncs >= 2
  })
}

test "writers that wait for input or for their turn don't go on in the newcomer" with scenarios {
  swap = each(Swap.all)
  with_two_stores(() => {
    swap.prepare("s", "live")
    waiting: List<Text> = ["add live -"]
    writers = (
      waiting + Changing.all.map(command => command.arguments.replace("STORE", "live"))
    ).map(arguments => {
      writer = scenarios.start_command(arguments)
      expect writer.wait_for_exit(500ms) is none
      writer
    })

    swap.carry_out("live")
    writers[0].close_input()
    for writer in writers {
      expect writer.wait_for_exit(1s) == replaced.exit_code and writer.stderr() == replaced.stderr
    }

    expect files_in("live") == files_in("other")
  })
}
