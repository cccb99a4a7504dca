# Shared scan controller server

A TCP server where many test clients queue jobs on one simulated scan controller.

    stet build
    tmp/main --listen 127.0.0.1:9000

A client sends a line `job START MODES INPUTS` for each job, and gets a line back.
