// Helpers for the tests that run the real main on a simulated machine.
import server/scenarios { CommandResult, write_file }
import ../main

pub const menu: [u8] = embed "../../examples/menu.capture"
const video_ad: [u8] = embed "../../examples/video-ad.capture"

// The machine starts with the two examples, as the files "menu" and "video-ad".
pub fn with_tool(scene: fn()) {
  scenarios.run(main.main, autostart: false, () => {
    write_file("menu", menu)
    write_file("video-ad", video_ad)
    scene()
  })
}

pub fn printed(text: Str) -> CommandResult { CommandResult { stdout: "{text}\n" } }

pub fn refused(exit_code: u8, message: Str) -> CommandResult {
  CommandResult { exit_code, stderr: "whoowns: {message}\n" }
}

// Each mapping is a line without its virtual address.
pub fn process_of(label: Str, mappings: [Str]) -> Text {
  var text = "process {label}\nregion 10000000 40000000 heap\n"
  for index, mapping in mappings {
    (store, some(rest)) = mapping.cut(' ') else panic("a mapping has several words")
    text.add("{store} {(0x1000_0000 + index * 0x200_0000).hex(1)} {rest}\n")
  }

  text
}

pub fn phone(processes: [Text]) -> Text { processes.join("") + "end\n" }
