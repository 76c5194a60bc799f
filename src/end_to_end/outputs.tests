// Reads back what the command printed and saved.
import server/scenarios { CommandResult, main_host, read_file_bytes }
import ../png/plain_decode { Indexed, decode }

pub fn refusal(exit_code: Int, message: Str) -> CommandResult {
  CommandResult { exit_code, stderr: "linocut: {message}\n" }
}

pub fn png_at(path: Str) -> Indexed {
  decode(read_file_bytes(path) else panic("{path} is missing"))
}

// Returns every file below a folder, by its name there.
pub fn files_in(path: Str) -> Map<Text, List<u8>> {
  var found = Map<Text, List<u8>>()
  for name, bytes in main_host().edit_disk(disk => disk.files) {
    if name.strip_prefix("{path}/") is some(below) { found[below] = bytes }
  }

  found
}
