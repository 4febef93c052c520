// The command line. The comments on Options and its fields are the text of --help.
import cli
import ./layout { groups_plist, kerning_plist }

// Condenses the kerning in FOLDER into classes and exceptions, keeping every pair's spacing.
pub data Options {
  folder: cli.File,  // the only folder that is read or written
  kerning: InnerPath = kerning_plist,  // the kerning pairs, inside FOLDER
  glyphs: InnerPath = "glyphs.plist",  // the glyph list, inside FOLDER
  groups: InnerPath?,  // the groups, inside FOLDER (default: groups.plist, if there is one)
  out: FolderName = "classes",  // the folder for the result, inside FOLDER
  replace: Bool,  // replace the earlier result in --out, if there is one
  regroup: Bool,  // use the font's classes only to learn the spacing
  dry_run: Bool,  // report, but write nothing
}

Options is cli.Cli {
  folder as "--folder FOLDER",
  kerning as "--kerning FILE",
  glyphs as "--glyphs FILE",
  groups as "--groups FILE",
  out as "--out NAME"
}

pub fn Options.groups_name(self) -> Str { @groups else groups_plist }

pub fn Options.inputs(self) -> List<Text> { [@kerning, @glyphs, @groups_name()] }

pub type InnerPath = Text
  where not it.is_empty() and not it.starts_with("/") and not it.split('/').has(".."),
    "must be a path inside FOLDER"

pub type FolderName = Text
  where not it.is_empty() and not it.has('/') and it != "." and it != "..",
    "must be a name, and not a path"
