<?xml version="1.0" encoding="UTF-8"?>
<!DOCTYPE plist PUBLIC "-//Apple//DTD PLIST 1.0//EN" "http://www.apple.com/DTDs/PropertyList-1.0.dtd">
<plist version="1.0">
<dict>
	<key>Aacute</key>
	<dict>
		<key>W</key>
		<integer>-8</integer>
	</dict>
	<key>public.kern1.A</key>
	<dict>
		<key>public.kern2.V</key>
		<integer>-80</integer>
	</dict>
</dict>
</plist>
<!-- kernclass result 75b7089cddbc200a71ddc5e46011e18cb27f2e93d9875225fdb5bd5a80c6ecef checksum 653e2fb54d326262dee5a7651e4cd17a3b918150003ec9e1c8eba6b59bdf779e -->
