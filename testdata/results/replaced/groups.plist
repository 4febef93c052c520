<?xml version="1.0" encoding="UTF-8"?>
<!DOCTYPE plist PUBLIC "-//Apple//DTD PLIST 1.0//EN" "http://www.apple.com/DTDs/PropertyList-1.0.dtd">
<plist version="1.0">
<dict>
	<key>public.kern1.A</key>
	<array>
		<string>A</string>
		<string>Aacute</string>
		<string>Agrave</string>
	</array>
</dict>
</plist>
<!-- kernclass result c7eaafa9852a1bc5db74054c035aeb2c6dc674fec320dadc60eefe4d8bd89b47 checksum 33c292b7dcb32f38fae2cbae52e9fa8710a6fa86064da152d45a6c3d488c001d -->
