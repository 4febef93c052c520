// Reads and writes property lists by Python's plistlib. plists.py answers the port, in a sandbox
// that holds only the granted folder. It judges nothing: all checks of a value are made in Stet.
import glue
import grants

pub type Value =
  | text(Text)
  | integer(Int)
  | real(F64)
  | array(List<Value>)
  | dict(List<Entry>)  // in the file's order, and with any key that's repeated
  | other(Text)        // a description of something that no kerning file holds, such as "a date"

pub data Entry { key: Value, value: Value }

// Each `name` is a path inside the folder.
pub port Plists {
  // Reads two levels of arrays and dictionaries. A deeper one comes back as `other`.
  read(folder: grants.Readable, name: Str) readonly within forever
    -> ok(Value) | failed(glue.LibraryError)

  // Writes a new file, as XML. It fails if the name is taken.
  write(folder: grants.Writable, name: Str, value: Value) within forever
    -> ok | failed(glue.LibraryError)
}

pub data FileError { name: Text, message: Text }

const no_answer = "Python didn't answer"

pub fn read(folder: grants.Readable, name: Str) -> Value {
  match Plists.read(folder, name) {
    :ok(value) => value
    :failed(error) => fail FileError { name, message: error.message }
    :timed_out | :canceled | :malformed => fail FileError { name, message: no_answer }
  }
}

pub fn write(folder: grants.Writable, name: Str, value: Value) {
  match Plists.write(folder, name, value) {
    :ok => {}
    :failed(error) => fail FileError { name, message: error.message }
    :timed_out | :canceled | :malformed => fail FileError { name, message: no_answer }
  }
}
