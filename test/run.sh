#!/bin/sh
# Runs the built program, $PROGRAM, with the real plistlib. It starts in an empty folder.
set -eu

mkdir font
echo '<plist><array><string>A</string><string>V</string></array></plist>' > font/glyphs.plist
echo '<plist><dict><key>A</key><dict><key>V</key><real>-80.5</real></dict></dict></plist>' > font/kerning.plist
"$PROGRAM" --folder font
grep -qF '<real>-80.5</real>' font/classes/kerning.plist
