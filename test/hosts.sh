#!/bin/sh
# Builds the library for C++, and runs the C++ tests. It runs in the package's folder.
set -eu

stet build --lib c manga.stet -o dist/c

compile() {
  c++ -std=c++17 -O1 -Wall -Wextra -Werror -Idist/c "hosts/cpp/$1.cpp" dist/c/libmanga.a -o "dist/$1"
}

compile tests
dist/tests
