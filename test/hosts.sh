#!/bin/sh
# Builds the library for C++, and runs the C++ tests and the demo. It runs in the package's folder.
set -eu

stet build --lib c manga.stet -o dist/c

compile() {
  c++ -std=c++17 -O1 -pthread -Wall -Wextra -Werror -Idist/c "hosts/cpp/$1.cpp" dist/c/libmanga.a -o "dist/$1"
}

compile tests
dist/tests

compile demo
dist/demo > dist/demo.svg 2> dist/demo.log
diff - dist/demo.log <<'END'
The slide pushed 1 balloon(s).
Refused: that would squeeze a panel away.
After a new first page: 1 balloon(s) near the binding, 1 split picture(s).
END
[ "$(grep -c '<polygon' dist/demo.svg)" = 17 ]
