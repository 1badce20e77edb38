<?xml version="1.0" encoding="UTF-8"?>
<!DOCTYPE plist PUBLIC "-//Apple//DTD PLIST 1.0//EN" "http://www.apple.com/DTDs/PropertyList-1.0.dtd">
<plist version="1.0">
<dict>
	<key>apps</key>
	<array>
		<dict>
			<key>id</key>
			<string>Mail</string>
		</dict>
		<dict>
			<key>id</key>
			<string>Notes</string>
			<key>last used</key>
			<integer>1</integer>
			<key>badge</key>
			<false/>
		</dict>
	</array>
	<key>languages</key>
	<array>
		<string>en</string>
	</array>
</dict>
</plist>
