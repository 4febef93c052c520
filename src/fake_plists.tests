// Stands in for Python, which can't see a simulated disk. It keeps values in Stet's own encoding.
import bytes { Bytes }
import glue
import grants
import sim
import ./plists { Plists, Value, Version }

data Stored { value: Value }

Stored is Bytes

pub fn encoded(value: Value) -> List<u8> {
  var contents = List<u8>()
  bytes.encode_deep_to(Stored { value }, edit contents) catch _ {
    panic("tests use shallow values")
  }

  contents
}

// Like plistlib, it passes over a comment at the end.
pub fn decoded(contents: [u8]) -> Value? {
  bytes.try_decode<Stored>(contents.cut_bytes("<!--").0)?.value
}

pub data FakePlists {}

pub FakePlists is Plists {
  fn read(self, folder: grants.Readable, name: Str) -> Plists.read {
    if sim.should_fail("read fails") { return :failed(glue.LibraryError { message: "failed" }) }
    contents = folder.read(name) catch e { return :failed(glue.LibraryError { message: "{e}" }) }
    value = decoded(contents) else return :failed(glue.LibraryError { message: "Invalid file" })
    :ok((value, Version { stamp: name }))
  }

  fn version(self, _folder: grants.Readable, name: Str) -> Plists.version {
    if sim.should_fail("stat fails") { return :failed(glue.LibraryError { message: "failed" }) }
    :ok(Version { stamp: name })
  }

  fn to_xml(self, value: Value) -> Plists.to_xml {
    if sim.should_fail("plistlib fails") { return :failed(glue.LibraryError { message: "failed" }) }
    :ok(encoded(value))
  }
}
