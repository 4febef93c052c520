// The comment that ends each file of a result. It shows which result the file was written for, and
// that no byte of it has changed since.
must only panic explicitly

import codec
import sha256 { sha256 }

const opening = "<!-- kernclass result "

// Two results with the same kerning share an id. A file from each is then an exact copy of the one
// that the groups came from.
pub fn result_id(kerning_xml: [u8]) -> Text { codec.hex(sha256(kerning_xml)) }

pub fn marked(file_name: Str, xml: [u8], id: Str) -> List<u8> {
  checksum = codec.hex(sha256(concat(["{file_name} {id}\n", xml])))
  concat([xml, "{opening}{id} checksum {checksum} -->\n"])
}

// Returns the result's id, or none unless the contents are just what `marked` gives for that name.
pub fn id_if_unchanged(file_name: Str, contents: [u8]) -> Text? {
  xml = try contents.slice(0, try contents.find_last('<'))
  (word, _) = (try contents.strip_prefix(concat([xml, opening]))).cut(' ')
  id = try word.utf8()
  if contents == marked(file_name, xml, id) { id } else { none }
}

test "any contents are unchanged once they're marked, under that name alone" (xml: List<u8>) {
  id = result_id(xml)
  contents = marked("groups.plist", xml, id)
  expect id_if_unchanged("groups.plist", contents) == id
  expect id_if_unchanged("kerning.plist", contents) is none
  expect id_if_unchanged("groups.plist", xml) is none
}
