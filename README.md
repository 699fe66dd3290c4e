# timeline

Compiles a satellite pass procedure's timing constraints to a dispatch table, and replays actual
step times against it. SPEC.md has the brief, and NOTES.md the rules.
