// Reads and writes property lists by Python's plistlib. plists.py answers the port, in a sandbox
// that can only read the granted folder. It only judges a file's syntax: all checks of a value are
// made in Stet.
import glue
import grants

pub type Value =
  | text(Text)
  | integer(Int)
  | real(F64)
  | array(List<Value>)
  | dict(List<Entry>)  // in the file's order, and with any key that's repeated
  | other(Text)        // a description of something that no kerning file holds, such as "a date"

pub data Entry { key: Value, value: Value }

// Tells a file from any other that has had its name, and from itself before a change.
pub data Version { stamp: Text }

pub port Plists {
  // Reads two levels of arrays and dictionaries. A deeper one comes back as `other`. The name is a
  // path inside the folder.
  read(folder: grants.Readable, name: Str) readonly within forever
    -> ok((Value, Version)) | failed(glue.LibraryError)

  // The version that `read` would find now.
  version(folder: grants.Readable, name: Str) readonly within forever
    -> ok(Version) | failed(glue.LibraryError)

  // Returns the contents of an XML file, for the caller to save. A grant for writing would have to
  // cover the whole folder, and so the designer's own files.
  to_xml(value: Value) readonly within forever -> ok(List<u8>) | failed(glue.LibraryError)
}

pub data FileError { name: Text, message: Text }

const no_answer = "Python didn't answer"
const changed = "it changed while it was being read, so run this again"

pub fn read(folder: grants.Readable, name: Str) -> Value { read_with_version(folder, name).0 }

pub fn read_with_version(folder: grants.Readable, name: Str) -> (Value, Version) {
  match Plists.read(folder, name) {
    :ok(found) => found
    :failed(error) => fail FileError { name, message: error.message }
    :timed_out | :canceled | :malformed => fail FileError { name, message: no_answer }
  }
}

pub fn confirm_version(folder: grants.Readable, name: Str, version: Version) {
  match Plists.version(folder, name) {
    :ok(found) => if found != version { fail FileError { name, message: changed } }
    :failed(error) => fail FileError { name, message: error.message }
    :timed_out | :canceled | :malformed => fail FileError { name, message: no_answer }
  }
}

// The name is only for a failure's message.
pub fn to_xml(name: Str, value: Value) -> List<u8> {
  match Plists.to_xml(value) {
    :ok(contents) => contents
    :failed(error) => fail FileError { name, message: error.message }
    :timed_out | :canceled | :malformed => fail FileError { name, message: no_answer }
  }
}
