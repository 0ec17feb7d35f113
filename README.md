# manga

A library for C++ drawing programs that lays out the pages of a manga. SPEC.md says what it's for.
