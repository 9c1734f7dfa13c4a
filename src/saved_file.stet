// Reads a file of the folder that may not have been saved yet. Any other failure to read one is
// passed on. Sign-offs are read another way, since one must never be taken for missing by mistake.
import io
import json { Json }

pub fn read(file: Path) -> List<u8>? {
  io.read(file) catch io.Error { reason: :missing, .. } { return none }
}

// A damaged file counts as missing, so this is only for what the service can send again.
pub fn load<T: Json + Owned>(file: Path) -> T? {
  contents = try read(file)
  json.try_decode<T>(try contents.utf8())
}
