#!/bin/sh
# Builds the library for C++, and runs the C++ tests, the demo and README.md's example. It runs in
# the package's folder.
set -eu

stet build --lib c manga.stet -o dist/c

compile() {
  c++ -std=c++17 -O1 -pthread -Wall -Wextra -Werror -Idist/c -Ihosts/cpp "$1" dist/c/libmanga.a \
    -o "dist/$(basename "$1" .cpp)"
}

compile hosts/cpp/tests.cpp
dist/tests

compile hosts/cpp/demo.cpp
dist/demo > dist/demo.svg 2> dist/demo.log
diff - dist/demo.log <<'END'
The slide pushed 1 balloon(s).
Refused: that would squeeze a panel away.
After a new first page: 1 balloon(s) near the binding, 1 split picture(s).
END
[ "$(grep -c '<polygon' dist/demo.svg)" = 17 ]

# README.md's example has to print just what's shown under it.
readme_block() { sed -n "/^\`\`\`$1\$/,/^\`\`\`\$/p" README.md | sed '1d;$d'; }
readme_block cpp > dist/example.cpp
compile dist/example.cpp
dist/example > dist/example.log
readme_block text | diff - dist/example.log
