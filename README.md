# A Chat Room for Practice
A library, written in Stet and called from Go, that simulates a livestream's audience for a trainee
moderator. SPEC.md is the brief, and NOTES.md has the rules.
