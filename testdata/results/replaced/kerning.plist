<?xml version="1.0" encoding="UTF-8"?>
<!DOCTYPE plist PUBLIC "-//Apple//DTD PLIST 1.0//EN" "http://www.apple.com/DTDs/PropertyList-1.0.dtd">
<plist version="1.0">
<dict>
	<key>public.kern1.A</key>
	<dict>
		<key>V</key>
		<integer>-70</integer>
	</dict>
</dict>
</plist>
<!-- kernclass result c7eaafa9852a1bc5db74054c035aeb2c6dc674fec320dadc60eefe4d8bd89b47 checksum c76694928a8dc75dda08ba1b9a27b2e08b97ec32c859fc3a4b5dbfcaa924bb4f -->
