// Reads and writes property lists by Python's plistlib. plists.py answers the port, in a sandbox
// that holds only the granted folder. It judges nothing: all checks of a value are made in Stet.
import glue
import grants

pub type Value =
  | text(Text)
  | integer(Int)
  | real(F64)
  | array(List<Value>)
  | dict(List<Entry>)  // in the file's order, and with any key that's repeated
  | other(Text)        // a description of something that no kerning file holds, such as "a date"

pub data Entry { key: Value, value: Value }

// Each `name` is a path inside the folder.
pub port Plists {
  // Reads two levels of arrays and dictionaries. A deeper one comes back as `other`.
  read(folder: grants.Readable, name: Str) readonly -> Value fails glue.LibraryError

  // Writes a new file, as XML. It fails if the name is taken.
  write(folder: grants.Writable, name: Str, value: Value) fails glue.LibraryError
}
