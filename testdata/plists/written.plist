<?xml version="1.0" encoding="UTF-8"?>
<!DOCTYPE plist PUBLIC "-//Apple//DTD PLIST 1.0//EN" "http://www.apple.com/DTDs/PropertyList-1.0.dtd">
<plist version="1.0">
<dict>
	<key>Z</key>
	<dict>
		<key>V</key>
		<integer>-9223372036854775808</integer>
		<key>&lt;é&amp;&gt;</key>
		<real>-0.1</real>
	</dict>
	<key>A</key>
	<array>
		<string> a </string>
	</array>
</dict>
</plist>
