# Signed In Devices

An HTTP service that keeps people signed in on their devices. SPEC.md says what it's for.
