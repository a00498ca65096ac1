#!/bin/sh
# Proves a project that imports the package and makes all of its calls. Run it from the project's top.
exec sh test/importer.sh whole
