# vram
A collector for graphics memory. SPEC.md says what it's for, and NOTES.md has its rules.
