<?xml version="1.0" encoding="UTF-8"?>
<plist version="1.0">
<dict>
  <key>V</key><integer>-80</integer>
  <key>V</key><integer>-8</integer>
</dict>
</plist>
