<?xml version="1.0" encoding="UTF-8"?>
<!DOCTYPE plist PUBLIC "-//Apple//DTD PLIST 1.0//EN" "http://www.apple.com/DTDs/PropertyList-1.0.dtd">
<plist version="1.0">
<dict>
	<key>Agrave</key>
	<dict>
		<key>W</key>
		<real>-20.25</real>
	</dict>
	<key>public.kern1.A</key>
	<dict>
		<key>V</key>
		<integer>-80</integer>
		<key>W</key>
		<real>-20.5</real>
	</dict>
</dict>
</plist>
<!-- kernclass result fdee40705b41e421511f27c09b3e06bf47e99faeef36908e5eb5582f937a89c1 checksum 21e3947ec4da09a00fb4fd4f1fd004bebc73d10b60b62fd0b5714c7b1eb33a09 -->
