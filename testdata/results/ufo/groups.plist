<?xml version="1.0" encoding="UTF-8"?>
<!DOCTYPE plist PUBLIC "-//Apple//DTD PLIST 1.0//EN" "http://www.apple.com/DTDs/PropertyList-1.0.dtd">
<plist version="1.0">
<dict>
	<key>public.kern1.A</key>
	<array>
		<string>A</string>
		<string>Aacute</string>
		<string>Agrave</string>
	</array>
	<key>public.kern2.V</key>
	<array>
		<string>V</string>
		<string>W</string>
		<string>Y</string>
	</array>
</dict>
</plist>
<!-- kernclass result 75b7089cddbc200a71ddc5e46011e18cb27f2e93d9875225fdb5bd5a80c6ecef checksum 1a5db575c70c2c5d5e01b25c1818a7592264f98a5a2303e53df5da886ee9d472 -->
