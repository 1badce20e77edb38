<?xml version="1.0" encoding="UTF-8"?>
<!DOCTYPE plist PUBLIC "-//Apple//DTD PLIST 1.0//EN" "http://www.apple.com/DTDs/PropertyList-1.0.dtd">
<plist version="1.0">
<dict>
	<key>apps</key>
	<array>
		<dict>
			<key>id</key>
			<string>Notes</string>
			<key>last used</key>
			<integer>3</integer>
			<key>badge</key>
			<true/>
		</dict>
		<dict>
			<key>id</key>
			<string>Music</string>
		</dict>
	</array>
	<key>languages</key>
	<array>
		<string>de</string>
		<string>en</string>
	</array>
</dict>
</plist>
