// Helpers for the tests that run the real main on a simulated machine.
import server/scenarios { CommandResult, write_file }
import ../main

pub const menu: [u8] = embed "../../examples/menu.capture"
const video_ad: [u8] = embed "../../examples/video-ad.capture"

// This has aliases in RAM and in swap, a shared part of a large page, a process with no memory, and
// one whose name is another's pid.
const tangled = """
  process 523 web
   region 10000000 11000000 heap
    swap 10000000 10000 4K 2
    swap 10002000 10000 4K 1
   region 20000000 21000000 jit code
    ram 20000000 300000 4K 4
   region 30000000 31000000 jit writable
    ram 30000000 300000 4K 4
   region 70000000 71000000 libc.so
    ram 70000000 101000 4K 1
  process 410 game
   region 10000000 11000000 heap
    ram 10000000 400000 2048K 1
    swap 10200000 10000 4K 1
   region 70000000 71000000 libc.so
    ram 70000000 101000 4K 1
  process 522 410
   region 10000000 11000000 banner
    ram 10000000 407000 4K 1
    ram 10001000 303000 4K 1
   region 70000000 71000000 libc.so
    ram 70000000 101000 4K 1
  process 9 idle
  end
  """

// The machine starts with the files "menu", "video-ad" and "tangled".
pub fn with_tool(scene: fn()) {
  scenarios.run(main.main, autostart: false, () => {
    write_file("menu", menu)
    write_file("video-ad", video_ad)
    write_file("tangled", tangled)
    scene()
  })
}

pub fn printed(text: Str) -> CommandResult { CommandResult { stdout: "{text}\n" } }

pub fn refused(exit_code: u8, message: Str) -> CommandResult {
  CommandResult { exit_code, stderr: "whoowns: {message}\n" }
}

// Each mapping is a line without its virtual address.
pub fn process_of(label: Str, mappings: [Str]) -> Text {
  var text = "process {label}\nregion 10000000 40000000 heap\n"
  for index, mapping in mappings {
    (store, some(rest)) = mapping.cut(' ') else panic("a mapping has several words")
    text.add("{store} {(0x1000_0000 + index * 0x200_0000).hex(1)} {rest}\n")
  }

  text
}

pub fn phone(processes: [Text]) -> Text { processes.join("") + "end\n" }
