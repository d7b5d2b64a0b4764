# Climber Check Call Monitor

A server that checks on climbers, and tells a coordinator when one goes quiet.
