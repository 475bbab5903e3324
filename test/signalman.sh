#!/bin/sh
# A player's signalman is the page's JavaScript, so his hardest games are timed there too.
exec stet test --js site/src/rules/next_watch.tests
