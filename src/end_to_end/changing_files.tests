// A capture that changes while it's being read.
import sim
import server/scenarios { CommandResult, run_command, write_file }
import ../crowd { crowd }
import ./tool { refused, with_tool }

fn refused_as_changed() -> CommandResult { refused(2, "capture: it has changed since it was read") }

// Two processes that share their only page, with a comment of this size between them.
fn sharing(address: Str, gap: Size) -> Text {
  page = "region 0 1000 heap\nram 0 {address} 4K"
  "process 1 game\n{page}\n#{" ".repeat(gap)}\nprocess 2 ads\n{page}\nend\n"
}

type Meddling = overwrite | overwrite_same_size | cut_short | add_to

// Changes the file "capture", which holds `was`. `other` is a different capture.
fn meddle(meddling: Meddling, was: Str, other: Str) {
  match meddling {
    :overwrite => write_file("capture", other)
    :overwrite_same_size => write_file("capture", was.replace("1000 4K", "2000 4K"))
    :cut_short => write_file("capture", was[..was.size / 2])
    :add_to => write_file("capture", was + other)
  }
}

test "a shared page isn't released because the capture was rewritten meanwhile" with scenarios {
  with_tool(() => {
    // A small file is read in order, and a large one in chunks.
    gap = each(5000, 300_000)
    write_file("capture", sharing("1000", gap))
    operation = each(1..=16)
    (result, rewrite) = sim.pause_at_file_operation(
      operation,
      1m,
      () => run_command("close capture game"),
      _ => write_file("capture", sharing("2000", gap)),
    )

    if operation == 16 { expect rewrite is none }  // So no operation was left out.
    expect result.stdout.starts_with("Closing 1 game would release 0 bytes")
      or result == refused_as_changed()
  })
}

test "however a file changes during a run, any answer is for one version of it" with scenarios {
  with_tool(() => {
    command = each("regions capture", "growth capture menu", "growth menu capture")
    (meddling, comment) = (each(Meddling.all), "#{" ".repeat(each(0, 70_000))}\n")
    was = crowd(1).replace("process", "{comment}process")
    other = crowd(1, 1).replace("process", "{comment}process")
    write_file("capture", was)
    earlier = run_command(command)
    expect earlier.exit_code == 0

    var operation = 1
    loop {
      (result, meddled) = sim.pause_at_file_operation(
        operation,
        1m,
        () => run_command(command),
        _ => meddle(meddling, was, other),
      )

      expect [earlier, run_command(command), refused_as_changed()].has(result)
      if meddled is none { break }
      write_file("capture", was)
      operation += 1
    }
  })
}
