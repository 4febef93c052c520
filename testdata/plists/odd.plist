<?xml version="1.0" encoding="UTF-8"?>
<plist version="1.0">
<array>
  <true/>
  <integer>9223372036854775808</integer>
  <date>2020-01-01T00:00:00Z</date>
  <data>AA==</data>
  <array><array/><dict/></array>
</array>
</plist>
