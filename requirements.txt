# Nothing to install: plistlib comes with Python.
