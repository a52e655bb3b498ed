// The names that `save` accepts, from the bytes that are typed to the file on the disk.
import system
import server/scenarios { main_host, run_command }
import ../main { with_tool }

// The name of each file on the disk, byte for byte.
fn file_names() -> List<List<u8>> {
  main_host().edit_disk(disk => disk.files.keys()).filter_map(name => system.encode_file_name(name))
}

// Either a file gets exactly this name, or the player is told why not, and there's no file.
fn check_save(name: [u8]) {
  printed = run_command("--deal 3", input: concat(["save ", name, " \n"])).stdout
  answer = printed.lines().last_items(3)[0]
  text = name.utf8() else "\u{fffd}"
  if text.char_list().any(char => Int(char) is 0..=0x1f | 0x7f..=0x9f | 0xfffd) {
    expect answer == "Can't save under that name." and file_names().is_empty()
  } else if text.contains("/") or text is "." | ".." {
    expect answer == "Can't save to {text}." and file_names().is_empty()
  } else {
    expect answer == "Saving to {text}." and file_names() == [copy name]
  }
}

fn is_one_word(name: [u8]) -> Bool { not name.any(byte => byte is ' ' | '\t' | '\n') }

// In a Path, the characters from U+10FE80 to U+10FEFF stand for single bytes.
type NamePart = byte(u8) | char(Char) | near_escapes(u8)
type NameParts = List<NamePart> where 1 <= it.size <= 4

fn NamePart.spell(self) -> List<u8> {
  match self {
    :byte(byte) => [byte]
    :char(char) => concat(["{char}"])
    :near_escapes(low) => concat([[0xf4, 0x8f, 0xb8 + low / 64, 0x80 + low % 64]])
  }
}

test "save refuses a name in Latin-1, or one with an arrow key in it" with scenarios {
  with_tool(() => {
    name = each(concat(["caf", [0xe9]]), concat(["mi\u{1b}[Dne"]))
    printed = run_command("--deal 3", input: concat(["save ", name, "\n"])).stdout
    expect printed.lines().last_items(3)[0] == "Can't save under that name."
    expect file_names().is_empty()
  })
}

test "any name is either refused or becomes the file's, byte for byte" (parts: NameParts)
    with scenarios {
  name = parts.flat_map(part => part.spell())
  if is_one_word(name) { with_tool(() => check_save(name)) }
}

test "each of the first 256 characters is judged wherever it stands in a name" with scenarios {
  char = Char(u8(each(0..256)))
  name = each("{char}a", "a{char}b", "a{char}")
  if is_one_word(name) { with_tool(() => check_save(name)) }
}
