# Shift Role Mailboxes
A TCP server that addresses duties to hospital roles. SPEC.md says what it's to do.
