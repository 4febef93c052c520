<?xml version="1.0" encoding="UTF-8"?>
<!DOCTYPE plist PUBLIC "-//Apple//DTD PLIST 1.0//EN" "http://www.apple.com/DTDs/PropertyList-1.0.dtd">
<plist version="1.0">
<dict>
	<key>public.kern1.A</key>
	<array>
		<string>A</string>
		<string>Aacute</string>
	</array>
</dict>
</plist>
<!-- kernclass result 0bd5e26dfc3254cde4ec6453cbf3e7f97ab6a6dedc3c368159a0c5c3fb637edc checksum 46a35dd5ab5b1185a5c5c146c0a92352de3970e53140361b7374072331fd6b61 -->
