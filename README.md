# Bracketed blank drift server

A TCP server that holds each spectrometer sample until a later blank brackets it, and then corrects
it for the lamp's drift. It's being built: NOTES.md has the rules that it will keep.
