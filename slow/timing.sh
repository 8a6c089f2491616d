#!/bin/sh
# Times every mix of shape, order and settings. Run it from the top of the project.
exec test/timing.sh --all
