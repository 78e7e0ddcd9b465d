# Turns on a Pixel Quilt

An HTTP service that books artists' turns on the tiles of a shared picture. SPEC.md describes it,
and NOTES.md lists its rules.
