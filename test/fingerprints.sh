#!/bin/sh
# The other tests make the puzzles natively, but a player's are made by the page's JavaScript.
exec stet test --js site/src/rules/puzzle.tests
