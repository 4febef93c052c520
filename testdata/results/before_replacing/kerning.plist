<?xml version="1.0" encoding="UTF-8"?>
<!DOCTYPE plist PUBLIC "-//Apple//DTD PLIST 1.0//EN" "http://www.apple.com/DTDs/PropertyList-1.0.dtd">
<plist version="1.0">
<dict>
	<key>public.kern1.A</key>
	<dict>
		<key>V</key>
		<integer>-80</integer>
	</dict>
</dict>
</plist>
<!-- kernclass result 0bd5e26dfc3254cde4ec6453cbf3e7f97ab6a6dedc3c368159a0c5c3fb637edc checksum ecace92f1fae1578df474d554907403e33eaa2201e831fbe1560ede852ccdfba -->
