// The names of the files and folders that a run makes in the font's folder.
must only panic explicitly

// A result's two files have the names that UFO 3 gives them. Claims and tests spell these out, so
// that they'd catch a mistake here.
pub const groups_plist = "groups.plist"
pub const kerning_plist = "kerning.plist"
pub const file_names: List<Text> = [groups_plist, kerning_plist]

pub fn inside(folder: Path, name: Str) -> Path { "{folder}/{name}" }

// The hidden folder beside --out that a result passes through. The new result is drafted in it. If
// that's swapped with an earlier result, the earlier one is here until it's discarded or put back.
pub data Staging { id: Text }

pub fn Staging.random() -> Staging { Staging { id: Random.below(1 << 62).hex(16) } }

pub fn Staging.name(self) -> Text { ".draft-{@id}" }

// If the folder has to be kept, it gets this name, which isn't hidden.
pub fn Staging.kept_name(self) -> Text { "kept-{@id}" }

pub fn Staging.path_in(self, folder: Path) -> Path { inside(folder, @name()) }
