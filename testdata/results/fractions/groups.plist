<?xml version="1.0" encoding="UTF-8"?>
<!DOCTYPE plist PUBLIC "-//Apple//DTD PLIST 1.0//EN" "http://www.apple.com/DTDs/PropertyList-1.0.dtd">
<plist version="1.0">
<dict>
	<key>public.kern1.A</key>
	<array>
		<string>A</string>
		<string>Aacute</string>
		<string>Agrave</string>
	</array>
</dict>
</plist>
<!-- kernclass result fdee40705b41e421511f27c09b3e06bf47e99faeef36908e5eb5582f937a89c1 checksum da25932c489ee7e3b9bb8c88a494c6ca1d88c08e1932a46fb28141d7906b2dd6 -->
