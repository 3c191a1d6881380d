// Names that have marks of text direction or refused characters, or are very long.
import random
import server/scenarios { run_command, write_file }
import ./tool { phone, printed, process_of, refused, with_tool }

// Puts up to two marks of text direction in place of each ~.
fn with_marks(text: Str, edit rng: random.Rng) -> Text {
  var marked = ""
  for c in text.chars {
    if c == '~' {
      for _ in 0..rng.below(3) {
        marked.add(["\u{200e}", "\u{200f}", "\u{61c}"][rng.below(3)])
      }
    } else {
      marked.push_char(c)
    }
  }

  marked
}

const markable = """
  process 7 ~ ~ga~me~\t~
   region 10000 20000 ~he~ap~ ~
    ram 10000 0 4K 2
   region 20000 30000 ~שלב~ ~1~
    ram 20000 8000 4K 3
  process 18 ~إع~لان~
   region 20000 30000 ~שלב~ ~1~
    ram 20000 8000 4K 1
  process 9 ~game~
   region 20000 30000 ~heap~
    ram 20000 20000 4K 1
  end
  """

test "a mark of text direction in a name doesn't refuse the capture" with scenarios {
  with_tool(() => {
    write_file(
      "phone",
      """
        process 7 \u{200f}game
         region 10000 20000 heap
          ram 10000 0 4K 2
         region 20000 30000 level \u{200e}1.pak\u{61c}
          ram 20000 8000 4K 3
        process 8 ads
         region 20000 30000 level 1.pak
          ram 20000 8000 4K 1
        process 9 web
         region 20000 30000 level 1.pak
          ram 20000 20000 4K 1
        end
        """,
    )
    expect run_command("regions phone game ads\u{200f} --region 'level 1.pak'") == printed("""
      PROCESS  REGION       ADDRESSES          RESIDENT  PRIVATE  PROPORTIONAL  ALIASED  SWAPPED  SWAP SHARE
      7 game   level 1.pak  00020000-00030000    12,288    8,192        10,240        0        0           0
      8 ads    level 1.pak  00020000-00030000     4,096        0         2,048        0        0           0
      total                                      16,384    8,192        12,288        0        0           0
      """)
  })
}

test "marks in names change nothing that any command prints" with scenarios {
  with_tool(() => {
    command = each(
      "processes one",
      "regions one ~g~ame~ --region '~של~ב ~1~'",
      "close one ~إعل~ان~ ~7~ --region ~h~eap~ --region=~hea~p~",
      "free one 24K ~1~8~ ~gam~e~",
      "growth one other",
      "close one ~ga~m~",
      "close one game --region ~hea~",
      "regions one '~~'",
      "regions one --region '~~'",
      "processes nameless",
    )

    files = [
      ("one", "{markable}"),
      ("other", markable.replace("4K 1", "4K 2")),
      ("nameless", "process 1 a\nregion 0 1000 ~ ~\nend"),
    ]

    for (name, text) in files { write_file(name, text.replace("~", "")) }
    unmarked = run_command(command.replace("~", ""))
    var rng = random.new(1)
    for _ in 0..10 {
      for (name, text) in files { write_file(name, with_marks(text, edit rng)) }
      expect run_command(with_marks(command, edit rng)) == unmarked
    }
  })
}

test "the error for a name gives the first character that's refused" with scenarios {
  with_tool(() => {
    text = "process 7 game\nregion 10000 20000 le\u{200f}vel\u{202e}1\u{2028}.pak\nend\n"
    expect run_command("processes -", input: text) == refused(
      1,
      "-: line 2: expected a name in UTF-8, with no control characters, but it has U+202E",
    )
  })
}

test "a region's long name puts only its own row out of line" with scenarios {
  with_tool(() => {
    write_file(
      "phone",
      """
        process 410 game
         region 10000 20000 heap
          ram 10000 0 4K 2
         region 20000 30000 /data/app/com.studio.game-1/split_config.arm64_v8a.apk!/lib/arm64-v8a/libil2cpp.so
          ram 20000 8000 4K 3
         region 30000 40000 frame buffers
          ram 30000 20000 4K 1
        end
        """,
    )
    expect run_command("regions phone") == printed("""
      PROCESS   REGION         ADDRESSES          RESIDENT  PRIVATE  PROPORTIONAL  ALIASED  SWAPPED  SWAP SHARE
      410 game  heap           00010000-00020000     8,192    8,192         8,192        0        0           0
      410 game  /data/app/com.studio.game-1/split_config.arm64_v8a.apk!/lib/arm64-v8a/libil2cpp.so  00020000-00030000    12,288   12,288        12,288        0        0           0
      410 game  frame buffers  00030000-00040000     4,096    4,096         4,096        0        0           0
      total                                         24,576   24,576        24,576        0        0           0
      """)
  })
}

test "a process's cell widens its column up to 60 terminal columns, with its pid" with scenarios {
  with_tool(() => {
    write_file("phone", phone([
      process_of("1 é{"a".repeat(57)}", ["ram 1000 4K 3"]),
      process_of("2 {"b".repeat(59)}", ["ram 8000 4K 2"]),
      process_of("3 ads", ["ram 10000 4K 1"]),
    ]))
    closed = run_command("close phone 1 2 3").stdout
    expect run_command("free phone 24K 1 2 3") == printed("""
      {closed}
      PROCESS                                                       LESS IF IT STAYS
      1 éaaaaaaaaaaaaaaaaaaaaaaaaaaaaaaaaaaaaaaaaaaaaaaaaaaaaaaaaa            12,288
      2 bbbbbbbbbbbbbbbbbbbbbbbbbbbbbbbbbbbbbbbbbbbbbbbbbbbbbbbbbbb             8,192
      3 ads                                                                    4,096
      """)
  })
}
